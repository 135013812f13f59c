import random
import ./model {
  Pick, Sample, asset_count, busy_sample, complete_order, model_packs, model_time, wide_game,
}
import ./worth { order_without, useless_copies }

// Returns how many copies went. By the model, none may lengthen the total as it goes.
fn check_sweep(game: Game, layout: Layout, candidates: [Int]) -> Int {
  swept = sweep_copies(game, layout, candidates)
  var time = model_time(game, layout.order)
  for done, slot in swept {
    expect candidates.has(slot)
    later_time = model_time(game, order_without(layout, swept[..done + 1]))
    expect later_time <= time
    time = later_time
  }

  swept.size
}

// Any duplicate may be a candidate, so these are all but one copy of each asset.
fn check_any_copies(game: Game, order: [u32], kept: Size) -> Int {
  layout = Layout(game.catalog, order)
  candidates = List.filled_by(order.size, slot => slot).filter(slot => {
    copies = layout.slots_of(order[slot])
    slot != copies[kept % copies.size]
  })

  check_sweep(game, layout, candidates)
}

test "a sweep never lengthens the total" (sample: Sample, picks: List<Pick>, kept: u8) {
  _ = check_any_copies(sample.game(), complete_order(picks), kept)
}

test "that holds on crowded discs too" {
  set_time_limit(120s)
  var swept = 0
  for seed in 0..300 {
    var rng = random.new(seed)
    game = busy_sample(edit rng).game()
    picks: List<Pick> = List.filled_by(rng.below(60), _ => u32(rng.below(asset_count)))
    swept += check_any_copies(game, complete_order(picks), seed)
  }

  expect swept > 3000
}

test "one sweep clears most of the useless copies from packs" {
  set_time_limit(120s)
  var useless = 0, swept = 0
  for seed in 0..10 {
    var rng = random.new(seed)
    game = wide_game(edit rng)
    layout = Layout(game.catalog, model_packs(game))
    candidates = useless_copies(game, layout)
    useless += candidates.size
    swept += check_sweep(game, layout, candidates)
  }

  expect swept * 2 > useless > 100
}

test "a read is followed from each copy that goes to the next, until one is needed" {
  // Asset 0 is at the head in slot 1, and then in slot 2. From slot 4, it would take a seek.
  game = Sample { sizes: [1; 6], levels: [[1, 0]], seek: 1, travel: 0 }.game()
  layout = Layout(game.catalog, [1, 0, 0, 2, 0, 3, 4, 5])
  expect sweep_copies(game, layout, [1, 2]) == [1]
}
