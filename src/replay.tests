import ./catalog { parse_sizes }
import ./model { Pick, Sample, complete_order, model_time }

test "a level, worked by hand" {
  // a is at sectors 0 to 2, b at 3, and c at 4 and 5.
  layout = Layout(parse_sizes("6000 a\n1 b\n4096 c"), [0, 1, 2])
  expect load_level(layout, [0, 1, 2]) == Tally { sectors_read: 6 }
  expect load_level(layout, [2, 1, 1]) == Tally { seeks: 3, sectors_crossed: 8, sectors_read: 4 }
  expect load_level(layout, []) == Tally {}
}

test "load times agree with the model" (sample: Sample, picks: List<Pick>) {
  game = sample.game()
  order = complete_order(picks)
  expect load_time(game, Layout(game.catalog, order)) == model_time(game, order)
}

test "a route has each read's move, and the slots that seeks pass over" {
  game = Sample { sizes: [1; 6], levels: [[2, 3, 1], [], [0]], seek: 1, travel: 1 }.game()
  route = Route(game, Layout(game.catalog, complete_order([])))
  expect route
    == Route { heads: [0, 3, 4, 0], slots: [2, 3, 1, 0], crossings: [1, 2, 1, 1, 0, 0, 0] }
  expect List.filled_by(5, read => route.goes_on_to(read)) == [false, true, true, false, false]
}
