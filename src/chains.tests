import ./model { Sample, asset_count }

fn order_for(levels: List<List<u32>>, count: Size) -> List<u32> {
  var traces = Traces()
  for level in levels { traces.add("level", level) }
  chained_order(traces, count)
}

test "one level is laid out as it's read, and unread assets go last" {
  expect order_for([[3, 0, 2]], 5) == [3, 0, 2, 1, 4]
  expect order_for([], 2) == [0, 1]
}

test "the stronger link wins, and then the earlier one" {
  expect order_for([[0, 1], [0, 2], [0, 2]], 3) == [0, 2, 1]
  expect order_for([[0, 2], [0, 1]], 3) == [0, 2, 1]
  expect order_for([[0, 2], [1, 2], [1, 2]], 3) == [0, 1, 2]
}

test "a ring is cut at its weakest link" {
  expect order_for([[0, 1, 2, 0], [1, 2, 0]], 3) == [1, 2, 0]
  expect order_for([[1, 1, 1, 0]], 2) == [1, 0]
}

test "the end of one level isn't linked to the start of the next" {
  expect order_for([[0], [1], [2], [0], [2], [0], [2]], 3) == [0, 1, 2]
}

test "every asset is placed once" (sample: Sample) {
  expect chained_order(sample.game().traces, asset_count).sorted() == [0, 1, 2, 3, 4, 5]
}
