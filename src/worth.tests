import random
import ./catalog { Asset, Catalog }
import ./disc { Disc }
import ./replay { load_time }
import ./traces { Traces }
import ./model {
  Pick, Sample, asset_count, busy_sample, complete_order, model_time, model_worth, wide_game,
}

fn check_worth(game: Game, order: [u32]) {
  expected = List.filled_by(order.size, slot => model_worth(game, order, slot))
  expect worth_of_copies(game, Layout(game.catalog, order)) == expected
}

test "each copy's worth agrees with the model" (sample: Sample, picks: List<Pick>) {
  check_worth(sample.game(), complete_order(picks))
}

// Generated lists are seldom long enough for a closed gap to change which copy is the nearest.
test "it agrees on crowded discs too" {
  for seed in 0..300 {
    var rng = random.new(seed)
    game = busy_sample(edit rng).game()
    check_worth(
      game,
      complete_order(List.filled_by(rng.below(25), _ => u32(rng.below(asset_count)))),
    )
  }
}

test "worths and load times agree with the model on dozens of assets" {
  set_time_limit(120s)
  for seed in 0..15 {
    var rng = random.new(seed)
    game = wide_game(edit rng)
    var order = List.filled_by(game.catalog.assets.size, asset => u32(asset))
    for _ in 0..6 {
      reads = game.traces.reads[rng.below(game.traces.reads.size + 1)..].first_items(rng.below(20))
      at = rng.below(order.size + 1)
      order = order[..at] + reads + order[at..]
    }

    expect load_time(game, Layout(game.catalog, order)) == model_time(game, order)
    check_worth(game, order)
  }
}

// These runs are too long for the model, so a full replay is the judge.
test "it agrees where long runs have several copies" {
  count = 2 * stride + 10
  catalog =
    Catalog(List.filled_by(count, i => Asset { name: i.zero_pad(3), bytes: 1000 * (i % 5) }))
  run = List.filled_by(count, asset => u32(asset))
  for seed in 0..30 {
    var rng = random.new(seed), traces = Traces(), order = run + run + run
    for _ in 0..3 {
      cut = rng.below(count)
      traces.add("whole", run + run[..cut])
      traces.add("rest", run[cut..])
    }

    for _ in 0..2 { order.insert(rng.below(order.size), u32(rng.below(count))) }

    game = Game(catalog, traces, Disc { sectors: 1000, seek: 50, travel: 1, transfer: 1 })
    layout = Layout(catalog, order)
    time = load_time(game, layout)
    for slot, worth in worth_of_copies(game, layout) {
      expect worth == load_time(game, Layout(catalog, order_without(layout, [slot]))) - time
    }
  }
}

test "an asset that nothing reads keeps one of its copies" {
  game = Sample { sizes: [1; 6], levels: [], seek: 1, travel: 1 }.game()
  layout = Layout(game.catalog, [0, 1, 2, 3, 4, 5, 0, 1, 1])
  expect order_without(layout, useless_copies(game, layout)) == [2, 3, 4, 5, 0, 1]
}
