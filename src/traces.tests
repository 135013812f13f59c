import ./catalog { parse_sizes }

test "a trace keeps its order and its repeats" {
  expect parse_trace("b\r\n\na\nb", parse_sizes("1 a\n1 b")) == [1, 0, 1]
}

test "an unknown asset is refused, with its line" {
  expect parse_trace("a\n\nA\n", parse_sizes("1 a")) fails UnknownAsset { line: 3, name: "A" }
}

test "each level knows which reads are its own" {
  var traces = Traces()
  traces.add("one", [4, 5])
  traces.add("empty", [])
  traces.add("two", [6])
  expect traces.reads == [4, 5, 6]
  expect traces.levels.map(level => (level.start, level.end)) == [(0, 2), (2, 2), (2, 3)]
}
