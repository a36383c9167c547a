// The one plan that two lists and a name get, however they're planned and whatever the workspace
// held. A limit relies on this, since the blocks are counted in one planning and given in another.
import ../bits
import ../matching { SharedEnds, is_matching, is_taken }
import ../radix { absent }
import ./piles
import ./plan as model { Plan }

pub spec fn plan_between(old_ids: [u64], new_ids: [u64], dragged: u64?) -> Plan {
  opaque

  sources = new_ids.map(id => source_of(old_ids, id))
  kept = range_list(0, bits.words_for(old_ids.size)).map(word => kept_bits(sources, word, 32))
  front = matching.shared_front(old_ids, new_ids, 0)
  back = matching.shared_back(old_ids, new_ids, front, 0)
  stays = piles.choice(candidates(new_ids, sources, front, back, dragged))
  model.whole_plan(sources, kept, front, stays)
}

// The sources between the shared ends, from which the rows that stay are chosen.
pub spec fn candidates(
  new_ids: [u64],
  sources: [u32],
  front: Int,
  back: Int,
  dragged: u64?,
) -> [u32] {
  require 0 <= front, 0 <= back, front + back <= sources.size, new_ids.size == sources.size

  middle = sources[front..sources.size - back]
  id = dragged else return middle
  row = new_ids[front..new_ids.size - back].find(id) else return middle
  piles.without_if_spare(middle, row)
}

spec fn source_of(old_ids: [u64], id: u64) -> u32 {
  opaque

  claim if old_ids.size <= absent { matching.is_source(old_ids, id, result) }

  if old_ids.find(id) is some(row) and row < absent { u32(row) } else { absent }
}

// The first `count` bits of a word of the set of sources.
spec fn kept_bits(sources: [u32], word: Int, count: Int) -> u32 {
  opaque

  require 0 <= count <= 32
  claim every bit in 0..32 {
    has_bit32(result, bit) == (bit < count and is_taken(sources, sources.size, 32 * word + bit))
  }

  decreases count

  if count == 0 { return 0 }

  earlier = kept_bits(sources, word, count - 1)
  if is_taken(sources, sources.size, 32 * word + count - 1) {
    earlier | (u32(1) << (count - 1))
  } else {
    earlier
  }
}

proof fn word_is_kept(sources: [u32], kept: [u32], word: Int) {
  require matching.is_kept(sources, sources.size, kept), 0 <= word < kept.size
  claim kept[word] == kept_bits(sources, word, 32)

  prove every bit in 0..32 {
    has_bit32(kept[word], bit) == is_taken(sources, sources.size, 32 * word + bit)
  } by {
    prove bits.holds(kept, 32 * word + bit) == has_bit32(kept[word], bit)
  }
}

pub proof fn plan_is_chosen(
  old_ids: [u64],
  new_ids: [u64],
  sources: [u32],
  kept: [u32],
  ends: SharedEnds,
  dragged: u64?,
) {
  require is_matching(old_ids, new_ids, sources, kept), ends.are_in(old_ids, new_ids)

  spec stays = piles.choice(candidates(new_ids, sources, ends.front, ends.back, dragged))
  claim plan_between(old_ids, new_ids, dragged)
    == model.whole_plan(sources, kept, ends.front, stays)

  prove sources == new_ids.map(id => source_of(old_ids, id))
  prove every word in 0..kept.size { kept[word] == kept_bits(sources, word, 32) } by {
    word_is_kept(sources, kept, word)
  }
}
