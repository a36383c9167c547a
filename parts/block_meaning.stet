// The words that the claims about blocks are written in. They're never compiled, and use none of
// the code that they describe.
import ./block_log { Block }
import ./meaning { Step }

// What's promised of the blocks that group these steps. The limit is claimed in reorder.stet.
pub spec fn keep_rules(old_ids: [u64], blocks: [Block], steps: [Step], new_ids: [u64]) -> Bool {
  opaque

  are_inside(old_ids, blocks, new_ids)
    and cover(old_ids, blocks, steps, new_ids)
    and none_join(blocks)
    and by_position(old_ids, blocks, new_ids) == new_ids
    and by_identifier(old_ids, blocks, new_ids) == new_ids
    and others_fill_in(old_ids, blocks, new_ids)
}

// Whether a block has at least one row, and each is in the lists that it says. A move's rows have
// to be the same in both.
pub spec fn is_inside(old_ids: [u64], block: Block, new_ids: [u64]) -> Bool {
  block.count() > 0 and match block {
    :remove(count, old_row) => 0 <= old_row <= old_ids.size - count
    :insert(count, new_row, _) => 0 <= new_row <= new_ids.size - count
    :move(count, old_row, new_row, _, _, _) => 0 <= old_row <= old_ids.size - count
      and 0 <= new_row <= new_ids.size - count
      and old_ids[old_row..old_row + count] == new_ids[new_row..new_row + count]
  }
}

pub spec fn are_inside(old_ids: [u64], blocks: [Block], new_ids: [u64]) -> Bool {
  every block in blocks { is_inside(old_ids, block, new_ids) }
}

// A block's identifiers, as its caller reads them.
pub spec fn rows_of(old_ids: [u64], block: Block, new_ids: [u64]) -> [u64] {
  if not is_inside(old_ids, block, new_ids) { return [] }
  match block {
    :remove(count, row) | :move(count, row, _, _, _, _) => old_ids[row..row + count]
    :insert(count, row, _) => new_ids[row..row + count]
  }
}

// Whether the blocks' rows, one after another, are just those of the steps, and change in the same
// way. A removal's rows are taken backward, as its steps are.
pub spec fn cover(old_ids: [u64], blocks: [Block], steps: [Step], new_ids: [u64]) -> Bool {
  decreases blocks.size

  block = blocks.last() else return steps.size == 0
  rows = rows_of(old_ids, block, new_ids)
  start = steps.size - rows.size
  0 <= start
    and cover(old_ids, blocks[..blocks.size - 1], steps[..start], new_ids)
    and every index in start..steps.size {
      match steps[index] {
        :remove(id, _) => block is :remove(..) and id == rows[steps.size - 1 - index]
        :move(id, _, _) => block is :move(..) and id == rows[index - start]
        :insert(id, _) => block is :insert(..) and id == rows[index - start]
      }
    }
}

// Whether no block's rows come just after those of another of its kind, in each list that has them.
pub spec fn none_join(blocks: [Block]) -> Bool {
  every first in blocks {
    every second in blocks { not are_neighbors(first, second) }
  }
}

pub spec fn are_neighbors(first: Block, second: Block) -> Bool {
  match first {
    :remove(count, old_row) => second is :remove(_, row) and row == old_row + count
    :insert(count, new_row, _) => second is :insert(_, row, _) and row == new_row + count
    :move(count, old_row, new_row, _, _, _) => second is :move(_, source, row, _, _, _)
      and source == old_row + count
      and row == new_row + count
  }
}

// The list once the blocks have been applied in order by position, or none if one doesn't fit.
pub spec fn by_position(old_ids: [u64], blocks: [Block], new_ids: [u64]) -> [u64]? {
  decreases blocks.size

  block = blocks.last() else return old_ids
  ids = try by_position(old_ids, blocks[..blocks.size - 1], new_ids)
  at_position(ids, block, rows_of(old_ids, block, new_ids))
}

pub spec fn at_position(ids: [u64], block: Block, rows: [u64]) -> [u64]? {
  match block {
    :remove(_, old_row) => taken_out(ids, old_row, rows)
    :move(_, _, _, from, to, after) => put_in(try taken_out(ids, from, rows), to, rows, after)
    :insert(_, new_row, after) => put_in(ids, new_row, rows, after)
  }
}

// These have to be the rows at that position.
pub spec fn taken_out(ids: [u64], at: Int, rows: [u64]) -> [u64]? {
  end = at + rows.size
  if 0 <= at and end <= ids.size and ids[at..end] == rows { ids[..at] + ids[end..] } else { none }
}

// `after` has to be what's just ahead of that position.
pub spec fn put_in(ids: [u64], at: Int, rows: [u64], after: u64?) -> [u64]? {
  if 0 <= at <= ids.size and ids.get(at - 1) == after { ids[..at] + rows + ids[at..] } else { none }
}

// The same by identifier, with no use of any position.
pub spec fn by_identifier(old_ids: [u64], blocks: [Block], new_ids: [u64]) -> [u64]? {
  decreases blocks.size

  block = blocks.last() else return old_ids
  ids = try by_identifier(old_ids, blocks[..blocks.size - 1], new_ids)
  at_identifier(ids, block, rows_of(old_ids, block, new_ids))
}

pub spec fn at_identifier(ids: [u64], block: Block, rows: [u64]) -> [u64]? {
  match block {
    :remove(..) => dropped(ids, rows)
    :move(_, _, _, _, _, after) => put_behind(dropped(ids, rows), rows, after)
    :insert(_, _, after) => put_behind(ids, rows, after)
  }
}

pub spec fn dropped(ids: [u64], rows: [u64]) -> [u64] { ids.filter(id => not rows.has(id)) }

pub spec fn put_behind(ids: [u64], rows: [u64], after: u64?) -> [u64]? {
  at = if after is some(id) { 1 + try ids.find(id) } else { 0 }
  ids[..at] + rows + ids[at..]
}

// Whether the old rows that are in no block, in their old order, are just what the new list has in
// the places that no block takes. With `are_inside`, that makes applying them all at once right.
pub spec fn others_fill_in(old_ids: [u64], blocks: [Block], new_ids: [u64]) -> Bool {
  other_rows(old_ids, blocks, :old_list, old_ids.size)
    == other_rows(new_ids, blocks, :new_list, new_ids.size)
}

pub type Side = old_list | new_list

// Those of a list's first `done` rows that are in no block.
pub spec fn other_rows(ids: [u64], blocks: [Block], side: Side, done: Int) -> [u64] {
  decreases max(done, 0)

  id = ids.get(done - 1) else return []
  earlier = other_rows(ids, blocks, side, done - 1)
  if is_in_block(blocks, side, done - 1) { earlier } else { earlier + [id] }
}

pub spec fn is_in_block(blocks: [Block], side: Side, row: Int) -> Bool {
  any block in blocks { has_row(block, side, row) }
}

pub spec fn has_row(block: Block, side: Side, row: Int) -> Bool {
  match side {
    :old_list => block is :remove(count, first) | :move(count, first, _, _, _, _)
      and first <= row < first + count
    :new_list => block is :insert(count, first, _) | :move(count, _, first, _, _, _)
      and first <= row < first + count
  }
}
