// Chooses the layout when levels have limits. It starts from the plan that has none, and a replay
// of the traces decides whether each proposal is better.
import parallel
import random
import ./changes { Changes }
import ./directory { volume_sectors }
import ./game { Game, TooSlow }
import ./layout { Layout, alphabetical }
import ./limits { Limits }
import ./overruns { is_met, overrun, time_with_no_seeks }
import ./packs { packed_order }
import ./planner { draft, spend_spare_space, sweep_useless_copies, timed }
import ./replay { load_level, load_time }
import ./rules {
  alphabetical_order, has_every_asset, has_no_waste, is_no_worse, meets_limits, overrun_of_level,
  total_overrun, total_time, volume_size,
}
import ./straight { Allowance, straight_order }
import ./traces { Level, Traces }

// The games that are planned with repeated traces have this many times the reads, between them.
const favored_reads = 6

// The search counts its work in replays of the traces, since a clock would make the plan vary.
const search_replays = 1000

// A tiny game gets more of them, until they've covered this many reads and copies.
const least_search_steps = 1_000_000

// This many changes are drawn at once, and the best is tried.
const batch_size = 8

// Lower is better, and an earlier field outranks a later one. They're all in nanoseconds.
data Score {
  excess: Int,   // how much longer the total is than the alphabetical one
  overrun: Int,  // the sum for all the levels
  total: Int,
}

fn Score.rank(self) -> (Int, Int, Int) { (@excess, @overrun, @total) }

// A layout, with each level's load time.
type Scored { layout: Layout, times: List<Int>, score: Score }

fn Scored.beats(self, other: Scored) -> Bool { @score.rank() < other.score.rank() }

type Chase { game: read Game, limits: read Limits, plain_time: Int }

// Whether the score is the layout's own, by the disc's rules.
spec fn Chase.is_exact(self, scored: Scored) -> Bool {
  scored.score.total == total_time(@game, scored.layout.order)
    and scored.score.overrun == total_overrun(@game, @limits, scored.layout.order)
    and scored.score.excess == max(scored.score.total - @plain_time, 0)
}

// Whether the layout could be the plan, if its score is the best.
spec fn Chase.is_settled(self, scored: Scored) -> Bool {
  @is_exact(scored)
    and scored.layout.is_of(@game.catalog)
    and has_every_asset(@game.catalog, scored.layout.order)
    and volume_size(@game.catalog, scored.layout.order) <= @game.disc.sectors
    and has_no_waste(@game, scored.layout.order)
}

pub fn plan_within(game: Game, limits: Limits) -> Layout {
  // These rules outrank the limits.
  claim if succeeds { result.is_of(game.catalog) }
  claim if succeeds { volume_size(game.catalog, result.order) <= game.disc.sectors }
  claim if succeeds { has_every_asset(game.catalog, result.order) }
  claim if succeeds { has_no_waste(game, result.order) }
  claim if succeeds {
    total_time(game, result.order) <= total_time(game, alphabetical_order(game.catalog))
  }

  // Limits never get a game refused.
  claim fails == (volume_size(game.catalog, alphabetical_order(game.catalog)) > game.disc.sectors)

  // The usual plan stays if it meets the limits. Any other is less over them, or as much over and
  // no slower.
  claim if succeeds {
    any planner.plan(same_game) returned usual {
      identical(same_game, game)
        and (if meets_limits(game, limits, usual.order) { result.order == usual.order })
        and is_no_worse(game, limits, result.order, usual.order)
    }
  }

  usual = planner.plan(game)
  if is_met(game, limits, usual) { return usual }

  chase = Chase { game, limits, plain_time: load_time(game, alphabetical(game.catalog)) }
  var best = chase.scored(usual)
  late = chase.late_levels(best)
  chase.keep_better(edit best, chase.straightened(best))
  chase.favor_late_levels(late, edit best)
  chase.search(edit best)
  best.layout
}

fn Chase.keep_better(self, edit best: Scored, proposal: Scored?) {
  proved require @is_settled(best) and if proposal is some(next) { @is_settled(next) }
  claim @is_settled(best) and not (old best).beats(best)

  if proposal is some(next) and next.beats(best) { best = next }
}

fn Chase.scored(self, take layout: Layout) -> Scored {
  proved require layout.is_of(@game.catalog)
  claim identical(result.layout, old layout) and @is_exact(result)

  var times = List<Int>(), over = 0, total = 0
  for number, level in @game.traces.levels {
    invariant over
      == range_list(0, number).sum(done => overrun_of_level(@game, @limits, layout.order, done))

    time = load_level(layout, @game.reads_of(level)).time(@game.disc)
    times.push(time)
    over += overrun(time, @limits.times[number])
    total += time
  }

  Scored {
    layout,
    times,
    score: Score { excess: max(total - @plain_time, 0), overrun: over, total },
  }
}

// Drops a proposal's wasted copies, even those that a level needs to meet its limit. Also returns
// how many replays that was worth.
fn Chase.settled(self, order: [u32]) -> (Scored, Int) {
  claim @is_settled(result.0)

  var cleared = timed(@game, Layout(@game.catalog, order)), passes = 1
  while sweep_useless_copies(@game, edit cleared) { passes += 1 }
  replays = passes * @replays_per_pass(cleared.layout)
  (@scored(cleared.layout), replays)
}

// Weighing every duplicate takes about as long as this many replays. The more copies each asset
// has, the longer a level wanders without one of them.
fn Chase.replays_per_pass(self, layout: Layout) -> Int {
  7 + layout.order.size / @game.catalog.assets.size
}

// Does what a user would by hand, which is to name the late levels' traces again and plan afresh,
// several times over. That can mend thousands of seeks at once, but is too coarse for the last few.
fn Chase.favor_late_levels(self, take late: List<Level>, edit best: Scored) {
  proved require @is_settled(best)
  claim @is_settled(best) and not (old best).beats(best)
  claim if fails {
    volume_size(@game.catalog, alphabetical_order(@game.catalog)) > @game.disc.sectors
  }

  levels = @game.traces.levels

  // If every level is late, there's none to take the time from.
  if late.size == levels.size { return }

  // The first trace's pack is under the head, and its links win ties.
  @keep_better(edit best, @packed_for(late + levels))
  @keep_better(edit best, @drafted_for(late + levels))

  var named = copy levels, reads_left = favored_reads * @game.traces.reads.size
  while best.score.overrun > 0 and late.size < levels.size {
    named.extend(late)
    reads_left -= named.sum(level => level.end - level.start)
    if reads_left < 0 { return }

    next = @drafted_for(named) else return
    late = @late_levels(next)
    @keep_better(edit best, next)
  }
}

fn Chase.late_levels(self, scored: Scored) -> List<Level> {
  var late = List<Level>()
  for number, level in @game.traces.levels {
    if overrun(scored.times[number], @limits.times[number]) > 0 { late.push(level) }
  }

  late
}

// Lays the late levels out first, and spends the space that's left as if their traces had been
// named three times, so that new copies keep out of their way. Returns none if they don't fit.
fn Chase.straightened(self, scored: Scored) -> Scored? {
  var allowances = List<Allowance>()
  for number, level in @game.traces.levels {
    limit = @limits.times[number] else continue
    if scored.times[number] <= limit { continue }
    allowances.push(Allowance { level, seek_time: limit - time_with_no_seeks(@game, level) })
  }

  order = straight_order(@game, allowances)
  if volume_sectors(@game.catalog, order) > @game.disc.sectors { return none }

  late = allowances.map(allowance => allowance.level)
  favored = try @game_of(@game.traces.levels + late + late)
  var filled = timed(favored, Layout(favored.catalog, order))
  spend_spare_space(favored, edit filled)
  @settled(filled.layout.order).0
}

// One pack for each of these levels, where it's first named. Returns none if they don't fit.
fn Chase.packed_for(self, named: [Level]) -> Scored? {
  order = packed_order(try @game_of(Set.of(named).keys()))
  if volume_sectors(@game.catalog, order) > @game.disc.sectors { return none }
  @settled(order).0
}

// A whole plan would first drop the copies that are wasted on the repeated traces, which can take
// hundreds of passes.
fn Chase.drafted_for(self, named: [Level]) -> Scored? {
  @settled(draft(try @game_of(named)).layout.order).0
}

// The game as if these traces had been named. Returns none if the drive is too slow for that many.
fn Chase.game_of(self, named: [Level]) -> Game? {
  var traces = Traces()
  for level in named { traces.add(level.name, @game.reads_of(level)) }

  Game(@game.catalog, traces, @game.disc) catch TooSlow(_) { return none }
}

// Tries one change at a time, and goes on from each that helps. If none has for long, which only
// happens in a small game, it takes one that doesn't, since some gains need two changes.
fn Chase.search(self, edit best: Scored) {
  proved require @is_settled(best)
  claim @is_settled(best) and not (old best).beats(best)

  size = @game.traces.reads.size + best.layout.order.size
  var replays_left = max(search_replays, least_search_steps / (size + 50))
  var rng = random.new(0), current = copy best, changes = @changes_to(best), failures = 0
  while replays_left > 0 {
    is_stuck = failures > 4 * size
    count = if is_stuck { 1 } else { batch_size }
    replays_left -= count
    failures += count
    trial = @best_draw(changes, current.layout, count, rng.next()) else continue
    if not is_stuck and not trial.beats(current) { continue }

    (next, replays) = @settled(trial.layout.order)
    replays_left -= replays
    if not is_stuck and not next.beats(current) { continue }

    @keep_better(edit best, next)
    (current, changes, failures) = (next, @changes_to(next), 0)
    replays_left -= @replays_per_pass(current.layout)
  }
}

fn Chase.changes_to(self, scored: Scored) -> Changes {
  proved require scored.layout.is_of(@game.catalog)

  slacks = List.filled_by(scored.times.size, number => {
    (@limits.times[number] else Int.max_value()) - scored.times[number]
  })

  Changes(@game, scored.layout, slacks)
}

fn Chase.best_draw(self, changes: Changes, layout: Layout, count: Int, seed: u64) -> Scored? {
  trials = parallel.filled_by(count, index => {
    var rng = random.stream(seed, index)
    order = changes.draw(@game, layout, edit rng) else return none
    @scored(Layout(@game.catalog, order))
  })

  trials.filter_map(trial => trial).min_by(trial => trial.score.rank())
}
