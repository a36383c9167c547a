// Makes the calls that are timed. Every part of each step or block goes into a checksum, so that
// the compiler drops none of the work.
import reorder { Block, BlockLimit, Step }

inline fn step_sum(step: Step) -> u64 {
  match step {
    :remove(id, at) | :insert(id, at) => id ^ u64(at)
    :move(id, from, to) => (id +% u64(from)) ^ u64(to)
  }
}

inline fn block_sum(block: Block) -> u64 {
  match block {
    :remove(count, row) => u64.wrap(count ^ row)
    :insert(count, row, after) => u64.wrap(count ^ row) +% (after else 1)
    :move(count, old_row, new_row, from, to, after) =>
      u64.wrap(count ^ old_row ^ new_row ^ from ^ to) +% (after else 1)
  }
}

// Plans one pair of lists after another in the same workspace, and adds up what they give.
pub type Planner { workspace: List<u32>, pub readonly checksum: u64 = 0 }

pub fn Planner.new(rows: reorder.RowCount) -> Planner {
  Planner { workspace: List.filled(reorder.workspace_size(rows), u32(0)) }
}

pub fn Planner.bytes(self) -> Int { 4 * @workspace.size }

pub fn Planner.each_step(edit self, old_ids: [u64], new_ids: [u64], dragged: u64? = none) {
  var sum = u64(0)
  reorder.each_step(old_ids, new_ids, edit @workspace, step => sum = sum +% step_sum(step), dragged)
  @checksum = @checksum +% sum
}

pub fn Planner.each_block(edit self, old_ids: [u64], new_ids: [u64], limit: BlockLimit?) {
  var sum = u64(0)
  reorder.each_block(
    old_ids,
    new_ids,
    edit @workspace,
    block => sum = sum +% block_sum(block),
    limit,
  )
  @checksum = @checksum +% sum
}

pub fn Planner.list_steps(edit self, old_ids: [u64], new_ids: [u64]) -> List<Step> {
  steps = reorder.list_steps(old_ids, new_ids, edit @workspace)
  @checksum = @checksum +% (steps.last().map(step_sum) else 0)
  steps
}

pub fn Planner.list_blocks(
  edit self,
  old_ids: [u64],
  new_ids: [u64],
  limit: BlockLimit?,
) -> List<Block> {
  blocks = reorder.list_blocks(old_ids, new_ids, edit @workspace, limit)
  @checksum = @checksum +% (blocks.last().map(block_sum) else 0)
  blocks
}
