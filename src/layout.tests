import ./catalog { parse_sizes }

test "copies lie end to end, in whole sectors" {
  layout = Layout(parse_sizes("2049 a\n0 b\n2048 c"), [1, 0, 2, 1])
  expect layout.starts == [0, 1, 3, 4, 5]
  expect layout.slots_of(1) == [0, 3]
  expect layout.sectors() == 5
}

test "the nearest copy is opened, and a tie goes to the one ahead" {
  // The copies of b start at sectors 2, 8 and 9.
  layout = Layout(parse_sizes("4096 a\n1 b\n10240 c"), [0, 1, 2, 1, 1])
  expect List.filled_by(12, head => layout.nearest(1, head)) == [1, 1, 1, 1, 1, 3, 3, 3, 3, 4, 4, 4]
  expect layout.nearest(0, each(0, 99)) == 0
}
