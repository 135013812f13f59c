// Finds where each key occurs in a list. It's a counting sort, so it takes two flat lists however
// many keys there are.
part proofs/groups

// The positions of key k are positions[bounds[k]..bounds[k + 1]].
pub type Groups { bounds: List<u32>, positions: List<u32>, pub readonly keys: ProofOnly<List<u32>> }
  claim is_sorted_by_key(@bounds, @positions, @keys)

pub fn Groups.new(keys: [u32], key_count: Size) -> Groups {
  require keys.all(key => key < key_count)
  claim result.keys == keys

  var bounds = List.filled(key_count + 1, u32(0))
  for key in keys { bounds[key] += 1 }

  for key in 0..key_count {
    invariant every k in 0..key + 1 { bounds[k] == count_below(keys, k + 1) }
    invariant every k in key + 1..bounds.size { bounds[k] == count_equal(keys, k) }

    bounds[key + 1] += bounds[key]
  }

  // Each bound is now its group's end, and moves back to the start as the group is filled.
  var positions = List.filled(keys.size, u32(0))
  for position, key in reverse keys {
    invariant every k in 0..bounds.size { bounds[k] == place(keys, k, position) }
    invariant every p in position..keys.size { positions.get(place(keys, keys[p], p)) == p }

    prove every k in 0..bounds.size {
      place(keys, k, position + 1) == place(keys, k, position) + Int(key == k)
    }

    prove every p in position + 1..keys.size {
      place(keys, keys[p], p) != place(keys, key, position)
    } by {
      places_differ(keys, position, p)
    }

    bounds[key] -= 1
    positions[bounds[key]] = u32(position)
  }

  Groups { bounds, positions, keys: proof_only(keys) }
}

pub fn Groups.positions_of(self, key: Int) -> [u32] {
  claim are_positions_of(result, @keys, key)

  proof group_is_right(@bounds, @positions, @keys, key)
  @positions[@bounds[key]..@bounds[key + 1]]
}

// Whether these are all the positions that have this key, in rising order.
pub spec fn are_positions_of(found: [u32], keys: [u32], key: Int) -> Bool {
  (every position in found { keys.get(position) == key })
    and (every position, other in keys {
      if other == key {
        any each in found { each == position }
      }
    })
    and every j in 0..found.size {
      every i in 0..j { found[i] < found[j] }
    }
}

test "agrees with a search for each key" (numbers: List<u8>) {
  keys = numbers.map(number => u32(number % 5))
  groups = Groups(keys, 5)
  for key in 0..5 {
    var expected = List<u32>()
    for position in 0..keys.size {
      if keys[position] == key { expected.push(u32(position)) }
    }

    expect groups.positions_of(key) == expected
  }
}
