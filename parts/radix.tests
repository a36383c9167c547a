import random

fn expect_sorts(ids: [u64]) {
  var entries = List.filled(entry_words * ids.size, u32.max_value())
  var scratch = List.filled(scratch_size(u32(ids.size)), u32.max_value())
  sort(ids, edit entries, edit scratch)

  found = List.filled_by(ids.size, index => (id_at(entries, index), row_at(entries, index)))
  expect found == List.filled_by(ids.size, row => (ids[row], u32(row))).sorted()
}

test "it agrees with a plain sort" (ids: List<u64>) { expect_sorts(ids) }

test "identifiers of every width are sorted, at the sizes where the method changes" {
  var rng = random.new(1)
  for width in 1..=64 {
    for size in [2, small_bucket, small_bucket + 1, 300] {
      expect_sorts(List.filled_by(size, _ => rng.next() >> (64 - width)))
    }
  }
}

test "a list with more entries than buckets is sorted" {
  var rng = random.new(2)
  expect_sorts(List.filled_by(60_000, _ => rng.next()))
}

// Each pass splits off only the few largest of these, so the recursion goes as deep as it can.
test "identifiers that crowd into one bucket at every level are sorted" {
  crowd = each(0, small_bucket, small_bucket + 1, 3000)
  powers = List.filled_by(64, bit => u64(1) << (63 - bit))
  ids = powers + List.filled_by(crowd, index => u64(index % 7))
  expect_sorts(ids)
  expect_sorts(ids.map(id => ~id))
}
