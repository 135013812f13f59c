// Finds where each key occurs in a list. It's a counting sort, so it takes two flat lists however
// many keys there are.

// The positions of key k are positions[bounds[k]..bounds[k + 1]].
pub type Groups { bounds: List<u32>, positions: List<u32> }

// Every key has to be below key_count.
pub fn Groups.new(keys: [u32], key_count: Size) -> Groups {
  var bounds = List.filled(key_count + 1, u32(0))
  for key in keys { bounds[key] += 1 }
  for key in 0..key_count { bounds[key + 1] += bounds[key] }

  // Each bound is now its group's end, and moves back to the start as the group is filled.
  var positions = List.filled(keys.size, u32(0))
  for position, key in reverse keys {
    bounds[key] -= 1
    positions[bounds[key]] = u32(position)
  }

  Groups { bounds, positions }
}

// The positions are in rising order.
pub fn Groups.positions_of(self, key: Int) -> [u32] { @positions[@bounds[key]..@bounds[key + 1]] }

test "agrees with a search for each key" (numbers: List<u8>) {
  keys = numbers.map(number => u32(number % 5))
  groups = Groups(keys, 5)
  for key in 0..5 {
    var expected = List<u32>()
    for position in 0..keys.size {
      if keys[position] == key { expected.push(u32(position)) }
    }

    expect groups.positions_of(key) == expected
  }
}
