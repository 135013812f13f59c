import ./catalog { parse_sizes }

test "a drive that's too slow to add up is refused" {
  var traces = Traces()
  traces.add("level", [0, 0])
  (seek, travel, transfer) = each((1 << 60, 0, 0), (0, Int.max_value(), 0), (0, 0, 1 << 60))
  disc = Disc { sectors: 100, seek, travel, transfer }
  expect Game(parse_sizes("1 a"), traces, disc) fails TooSlow {}
}
