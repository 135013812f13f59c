// Judges a layout against the levels' limits.
import ./game { Game }
import ./layout { Layout }
import ./limits { Limits }
import ./replay { load_level }
import ./rules { is_on_time, meets_limits }
import ./traces { Level }

// A level that's over its limit. The times are in nanoseconds.
pub data Miss { name: Text, limit: Int, overrun: Int, time_with_no_seeks: Int }

pub data Missed { misses: List<Miss> }

// How far a load time is over its limit, if there is one.
pub fn overrun(time: Int, limit: Int?) -> Int {
  if limit is some(most) and time > most { time - most } else { 0 }
}

// Fails unless every level loads within its limit.
pub fn require_met(game: Game, limits: Limits, layout: Layout) {
  proved require layout.is_of(game.catalog)
  claim succeeds == meets_limits(game, limits, layout.order)

  var misses = List<Miss>()
  for number, level in game.traces.levels {
    invariant misses.is_empty()
      == every done in 0..number { is_on_time(game, limits, layout.order, done) }

    limit = limits.times[number] else continue
    over = overrun(load_level(layout, game.reads_of(level)).time(game.disc), limit)
    if over == 0 { continue }

    least = time_with_no_seeks(game, level)
    misses.push(Miss { name: level.name, limit, overrun: over, time_with_no_seeks: least })
  }

  if not misses.is_empty() { fail Missed { misses } }
}

pub fn time_with_no_seeks(game: Game, level: Level) -> Int {
  game.disc.transfer * game.reads_of(level).sum(asset => Int(game.catalog.assets[asset].sectors()))
}

pub fn is_met(game: Game, limits: Limits, layout: Layout) -> Bool {
  proved require layout.is_of(game.catalog)
  claim result == meets_limits(game, limits, layout.order)

  require_met(game, limits, layout) catch _ { return false }
  true
}
