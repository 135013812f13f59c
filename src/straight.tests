import ./model { Sample }

// Asset 1 takes three sectors, and the others one. A seek takes 10 ns.
fn order_for(seek_time: Int) -> List<u32> {
  levels: List<List<model.Pick>> = [[5, 4], [0, 1, 2, 0, 3, 1]]
  game = Sample { sizes: [1, 5000, 1, 1, 1, 1], levels, seek: 10, travel: 0 }.game()
  straight_order(game, [Allowance { level: game.traces.levels[1], seek_time }])
}

test "a level with no time to seek gets a copy for every read, ahead of the chains" {
  expect order_for(each(-1, 0, 19)) == [0, 1, 2, 0, 3, 1, 5, 4]
}

test "with time for a detour, it does without its largest duplicate" {
  expect order_for(20) == [0, 1, 2, 0, 3, 5, 4]
  expect order_for(each(40, 1000)) == [0, 1, 2, 3, 5, 4]
}
