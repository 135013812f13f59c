// Why the counting sort puts each position in its group.
part of groups

spec fn count_equal(keys: [u32], key: Int) -> Int { keys.count(other => other == key) }
spec fn count_below(keys: [u32], key: Int) -> Int { keys.count(other => other < key) }

// Where the sort puts a key that's at this position.
spec fn place(keys: [u32], key: Int, position: Int) -> Int {
  count_below(keys, key) + count_equal(keys[..position.clamp(0, keys.size)], key)
}

spec fn is_sorted_by_key(bounds: [u32], positions: [u32], keys: [u32]) -> Bool {
  opaque
  positions.size == keys.size
    and (every key, bound in bounds { bound == count_below(keys, key) })
    and every position, key in keys { positions.get(place(keys, key, position)) == position }
}

proof fn counts_add_up(keys: [u32], key: Int) {
  claim count_below(keys, key + 1) == count_below(keys, key) + count_equal(keys, key)
}

proof fn places_differ(keys: [u32], first: Int, second: Int) {
  require 0 <= first < second < keys.size
  claim place(keys, keys[first], first) != place(keys, keys[second], second)

  counts_add_up(keys, keys[first])
  counts_add_up(keys, keys[second])
}

// The position of a key's occurrence, counting from 0.
spec fn occurrence(keys: [u32], key: Int, n: Int) -> Int {
  claim if 0 <= n < count_equal(keys, key) {
    0 <= result < keys.size and keys[result] == key and count_equal(keys[..result], key) == n
  }

  if keys.is_empty() { return 0 }
  earlier = keys[..keys.size - 1]
  if n < count_equal(earlier, key) { occurrence(earlier, key, n) } else { earlier.size }
}

proof fn group_is_right(bounds: [u32], positions: [u32], keys: [u32], key: Int) {
  require is_sorted_by_key(bounds, positions, keys)
  claim if 0 <= key < bounds.size - 1 {
    bounds[key] <= bounds[key + 1] <= positions.size
      and are_positions_of(positions[bounds[key]..bounds[key + 1]], keys, key)
  }

  if not 0 <= key < bounds.size - 1 { return }
  counts_add_up(keys, key)
  group = positions[bounds[key]..bounds[key + 1]]
  prove every n in 0..group.size { group[n] == occurrence(keys, key, n) } by {
    prove place(keys, key, occurrence(keys, key, n)) == bounds[key] + n
  }

  prove every position, other in keys {
    if other == key {
      any each in group { each == position }
    }
  } by {
    prove group.get(count_equal(keys[..position], key)) == position
  }
}
