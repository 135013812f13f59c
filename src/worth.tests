import random
import ./model { Pick, Sample, asset_count, busy_sample, complete_order, model_worth }

fn check_worth(game: Game, order: [u32]) {
  expected = List.filled_by(order.size, slot => model_worth(game, order, slot))
  expect worth_of_copies(game, Layout(game.catalog, order)) == expected
}

test "each copy's worth agrees with the model" (sample: Sample, picks: List<Pick>) {
  check_worth(sample.game(), complete_order(picks))
}

// Generated lists are seldom long enough for a closed gap to change which copy is the nearest.
test "it agrees on crowded discs too" {
  for seed in 0..300 {
    var rng = random.new(seed)
    game = busy_sample(edit rng).game()
    check_worth(
      game,
      complete_order(List.filled_by(rng.below(25), _ => u32(rng.below(asset_count)))),
    )
  }
}

test "an asset that nothing reads keeps one of its copies" {
  game = Sample { sizes: [1; 6], levels: [], seek: 1, travel: 1 }.game()
  layout = Layout(game.catalog, [0, 1, 2, 3, 4, 5, 0, 1, 1])
  expect order_without(layout, useless_copies(game, layout)) == [2, 3, 4, 5, 0, 1]
}
