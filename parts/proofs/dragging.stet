// Why one count can follow the piles both with the dragged row and without it.
part of patience

// A Shifted in exact arithmetic.
spec data Shift { first: Int, end: Int, spare: Int }

spec fn Shifted.is_after(self, sources: [u32], dragged: Int, done: Int) -> Bool {
  Shift { first: @first, end: @end, spare: @spare } == shift_after(sources, dragged, done)
}

// The shift once `done` rows have been dealt.
spec fn shift_after(sources: [u32], dragged: Int, done: Int) -> Shift {
  opaque

  claim 0 <= result.first <= result.end <= max(done, 0), result.spare <= absent
  claim result.first == result.end or dragged < done
  decreases max(done, 0)

  row = done - 1
  source = sources.get(row) else return Shift { first: 0, end: 0, spare: absent }
  shift = shift_after(sources, dragged, row)
  pile = pile_of(sources, row)
  top = model.top(sources, row, pile)
  if source == absent { return shift }
  if row == dragged { return Shift { first: pile, end: pile + 1, spare: top } }
  if shift.first == shift.end { return shift }
  if pile == shift.first { return Shift { ..shift, first: pile + 1 } }
  if pile == shift.end and source <= shift.spare {
    return Shift { ..shift, end: pile + 1, spare: top }
  }

  shift
}

// What a pile's top would be without the dragged row.
spec fn Shift.top(self, sources: [u32], done: Int, pile: Int) -> Int {
  if not (@first <= pile < @end) { return model.top(sources, done, pile) }
  if pile == @end - 1 { @spare } else { model.top(sources, done, pile + 1) }
}

spec fn Shift.has_spare_in_order(self, sources: [u32], done: Int) -> Bool {
  last_top = model.top(sources, done, @end - 1)
  @first == @end or last_top < absent and last_top <= @spare <= model.top(sources, done, @end)
}

proof fn spare_is_in_order(sources: [u32], dragged: Int, done: Int) {
  require 0 <= done <= sources.size
  claim shift_after(sources, dragged, done).has_spare_in_order(sources, done)
  decreases done

  if done > 0 {
    spare_is_in_order(sources, dragged, done - 1)
    end = shift_after(sources, dragged, done).end
    model.row_is_dealt(sources, done - 1, end)
    model.tops_rise(sources, done - 1, end - 1, end)
  }
}

// The shifted tops take each row as any tops would, and skip the dragged one.
proof fn shifted_top_is_dealt(sources: [u32], dragged: Int, row: Int, pile: Int) {
  require 0 <= row < sources.size

  spec shift = shift_after(sources, dragged, row)
  spec source = Int(if row == dragged { absent } else { sources[row] })
  spec top = shift.top(sources, row, pile)
  claim shift_after(sources, dragged, row + 1).top(sources, row + 1, pile)
    == if shift.top(sources, row, pile - 1) < source <= top { source } else { top }

  spare_is_in_order(sources, dragged, row)
  model.row_is_dealt(sources, row, shift.end)
  model.row_is_dealt(sources, row, pile - 1)
  model.row_is_dealt(sources, row, pile)
}

proof fn tops_are_shifted(sources: [u32], dragged: Int, done: Int, pile: Int) {
  require 0 <= dragged < sources.size, 0 <= done <= sources.size

  spec others = sources.with_item_at(dragged, absent)
  claim model.top(others, done, pile)
    == shift_after(sources, dragged, done).top(sources, done, pile)

  decreases done

  if done > 0 and pile >= 0 {
    tops_are_shifted(sources, dragged, done - 1, pile - 1)
    tops_are_shifted(sources, dragged, done - 1, pile)
    shifted_top_is_dealt(sources, dragged, done - 1, pile)
  }
}

// There's a pile fewer without the row just when the last of the shifted ones would be empty.
proof fn shift_ends(sources: [u32], dragged: Int) {
  require 0 <= dragged < sources.size

  spec others = sources.with_item_at(dragged, absent)
  spec shift = shift_after(sources, dragged, sources.size)
  spec piles = pile_count(sources, sources.size)
  claim (pile_count(others, sources.size) == piles)
    == (shift.first == shift.end or shift.spare != absent)

  spare_is_in_order(sources, dragged, sources.size)
  tops_are_shifted(sources, dragged, sources.size, shift.end - 1)
  tops_are_shifted(sources, dragged, sources.size, piles - 1)
  tops_are_shifted(sources, dragged, sources.size, piles)
  model.top_is_below(sources, sources.size, absent, shift.end - 1)
  model.top_is_below(others, sources.size, absent, shift.end - 1)
  model.top_is_below(others, sources.size, absent, piles - 1)
  model.top_is_below(others, sources.size, absent, piles)
}
