import random
import ./model { Pick, Sample, asset_count, busy_sample, complete_order, model_time }
import ./worth { order_without }

// Returns how many copies were idle.
fn check_idle(game: Game, order: [u32]) -> Int {
  layout = Layout(game.catalog, order)
  idle = idle_copies(game, layout)
  rest = order_without(layout, idle)
  for asset in order { expect rest.has(asset) }
  expect model_time(game, rest) <= model_time(game, order)

  renumbered = Route(game, layout).slots.map(slot => u32(slot - idle.count(gone => gone < slot)))
  expect Route(game, Layout(game.catalog, rest)).slots == renumbered
  idle.size
}

test "without the idle copies, each read opens the same one" (sample: Sample, picks: List<Pick>) {
  _ = check_idle(sample.game(), complete_order(picks))
}

test "that holds on crowded discs too" {
  var idle = 0
  for seed in 0..300 {
    var rng = random.new(seed)
    game = busy_sample(edit rng).game()
    picks: List<Pick> = List.filled_by(rng.below(60), _ => u32(rng.below(asset_count)))
    idle += check_idle(game, complete_order(picks))
  }

  expect idle > 3000
}

test "copies that could each go alone don't all go, if that would bring a rival too near" {
  // After asset 1, the level goes back two sectors for asset 0, whose other copy is four ahead.
  game = Sample { sizes: [1; 6], levels: [[0, 1, 0], [2, 0]], seek: 1, travel: 1 }.game()
  layout = Layout(game.catalog, [0, 1, 1, 1, 1, 1, 0, 2, 3, 4, 5])
  expect idle_copies(game, layout) == [2]
}
