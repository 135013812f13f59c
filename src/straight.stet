// A first layout for levels that have little time to seek. Unlike a pack, it has a copy for a
// repeated read too.
import ./chains { chained_order }
import ./game { Game }
import ./traces { Level }

// A level, and how many nanoseconds it can spend on seeks.
pub data Allowance { level: Level, seek_time: Int }

// Lays each of these levels' reads end to end, and then the chains of the other assets. It may not
// fit on the disc.
pub fn straight_order(game: Game, allowances: [Allowance]) -> List<u32> {
  var order = List<u32>(), is_placed = List.filled(game.catalog.assets.size, false)
  for allowance in allowances {
    reads = game.reads_of(allowance.level)
    var duplicates = List<Int>(), sectors = 0
    for at, asset in reads {
      if is_placed[asset] { duplicates.push(at) }
      is_placed[asset] = true
      sectors += game.catalog.assets[asset].sectors()
    }

    // Doing without a duplicate takes a seek there and another back. The largest are left out, as
    // far as the level has the time.
    duplicates.sort_by_int(at => -game.catalog.assets[reads[at]].bytes)
    detour = 2 * game.disc.seek_time(min(sectors, game.disc.sectors))
    var is_left_out = List.filled(reads.size, false), time_left = allowance.seek_time
    for at in duplicates {
      if time_left < detour { break }
      time_left -= detour
      is_left_out[at] = true
    }

    for at, asset in reads {
      if not is_left_out[at] { order.push(asset) }
    }
  }

  order + chained_order(game.traces, is_placed.size).filter(asset => not is_placed[asset])
}
