import ./catalog { Asset, Catalog }
import ./disc { Disc, Nanoseconds }
import ./model {
  Sample, busy_sample, model_level_times, model_overrun, model_time, model_volume_sectors,
  model_worth, plain_order, wide_game, with_spare,
}
import ./traces { Traces }

// Each level has no limit, or one from half of its time in the usual plan to a little more.
fn draw_limits(game: Game, edit rng: random.Rng) -> Limits {
  var times = List<Nanoseconds?>()
  for time in model_level_times(game, planner.plan(game).order) {
    times.push(if rng.below(3) == 0 { none } else { time.mul_div(50 + rng.below(70), 100, :floor) })
  }

  Limits { times, are_given: true }
}

fn keeps_the_rules(game: Game, order: [u32]) -> Bool {
  plain = plain_order(game)
  model_volume_sectors(game, order) <= game.disc.sectors
    and plain.all(asset => order.has(asset))
    and model_time(game, order) <= model_time(game, plain)
    and List
      .filled_by(order.size, slot => model_worth(game, order, slot))
      .all(worth => worth is none or (worth is some(saving) and saving > 0))
}

fn model_score(game: Game, limits: Limits, order: [u32]) -> (Int, Int) {
  (model_overrun(game, limits.times, order), model_time(game, order))
}

// Returns whether the limits brought the overruns down.
fn check_rules(game: Game, edit rng: random.Rng) -> Bool {
  limits = draw_limits(game, edit rng)
  (usual, order) = (planner.plan(game).order, plan_within(game, limits).order)
  (before, after) = (model_score(game, limits, usual), model_score(game, limits, order))
  expect keeps_the_rules(game, order)
  expect after <= before
  if before.0 == 0 { expect order == usual }
  after.0 < before.0
}

test "a plan with limits keeps the rules, by the model" (sample: Sample, spare: u8, seed: u8) {
  set_time_limit(120s)
  var rng = random.new(seed)
  _ = check_rules(with_spare(sample.game(), spare), edit rng)
}

test "it keeps them when many duplicates compete, and with dozens of assets" {
  set_time_limit(120s)
  var improved = 0
  for seed in 0..60 {
    var rng = random.new(seed)
    roomy = if seed < 10 { wide_game(edit rng) } else { busy_sample(edit rng).game() }
    improved += Int(check_rules(with_spare(roomy, rng.below(40)), edit rng))
  }

  expect improved > 30
}

test "no time overflows on the slowest drive that's accepted" {
  set_time_limit(120s)
  for seed in 0..10 {
    var rng = random.new(seed)
    game = busy_sample(edit rng).game(100)
    per_read = (1 << 60) / max(game.traces.reads.size, 1)
    for (seek, travel) in [(per_read, 0), (0, per_read / 100)] {
      disc = Disc { sectors: 100, seek, travel, transfer: 0 }
      _ = check_rules(Game(game.catalog, game.traces, disc), edit rng)
    }
  }
}

// Three or four assets of a sector each, with room for up to two duplicates.
fn tiny_game(edit rng: random.Rng) -> Game {
  count = 3 + rng.below(2)
  var traces = Traces()
  for _ in 0..2 + rng.below(2) {
    traces.add("level", List.filled_by(1 + rng.below(4), _ => u32(rng.below(count))))
  }

  assets = List.filled_by(count, i => Asset { name: "{i}", bytes: 1 })
  disc = Disc { sectors: 1 + count + rng.below(3), seek: 100, travel: rng.below(2), transfer: 3 }
  Game(Catalog(assets), traces, disc)
}

// The best score of all the layouts that start with this order.
fn best_score(game: Game, limits: Limits, order: [u32]) -> (Int, Int) {
  var best = (Int.max_value(), 0)
  if keeps_the_rules(game, order) { best = model_score(game, limits, order) }
  if order.size + 1 < game.disc.sectors {
    for asset in plain_order(game) { best = min(best, best_score(game, limits, order + [asset])) }
  }

  best
}

// It needn't find every layout. It misses the best in about one such game in a thousand.
test "in a tiny game, it nearly always does as well as trying every layout" {
  set_time_limit(120s)
  var tried = 0, misses = 0
  for seed in 0..400 {
    var rng = random.new(seed)
    game = tiny_game(edit rng)
    limits = draw_limits(game, edit rng)
    if is_met(game, limits, planner.plan(game)) { continue }

    tried += 1
    found = model_score(game, limits, plan_within(game, limits).order)
    misses += Int(found != best_score(game, limits, []))
  }

  expect tried > 300 and misses <= 2
}

test "it does as well as naming the slowest trace again" {
  set_time_limit(120s)
  for seed in 0..20 {
    var rng = random.new(seed)
    game = with_spare(wide_game(edit rng), rng.below(40))
    times = model_level_times(game, planner.plan(game).order)
    slowest = times.find_max_by(time => time) else panic("it has levels")

    var traces = copy game.traces
    traces.add("again", game.reads_of(game.traces.levels[slowest]))
    by_hand = planner.plan(Game(game.catalog, traces, game.disc)).order
    if not keeps_the_rules(game, by_hand) { continue }

    var limits = Limits { times: List.filled(times.size, none), are_given: true }
    limits.times[slowest] = model_level_times(game, by_hand)[slowest]
    expect model_overrun(game, limits.times, plan_within(game, limits).order) == 0
  }
}
