// Small generated games, and a slow model of the disc that shares no logic with the program.
import random
import ./catalog { Asset, Catalog }
import ./disc { Disc, Nanoseconds }
import ./game { Game }
import ./traces { Traces }

// With only a few assets and sizes, levels share assets and distances often tie.
pub const asset_count = 6
pub type Pick = u32 where it < asset_count
pub type Bytes = Int where 0 <= it <= 9000
pub type Cost = Int where 0 <= it <= 20

pub data Sample { sizes: [Bytes; asset_count], levels: List<List<Pick>>, seek: Cost, travel: Cost }

pub fn Sample.game(self, disc_sectors: u16 = 60_000) -> Game {
  var traces = Traces()
  for level in @levels { traces.add("level", level.map(asset => u32(asset))) }

  assets = List.filled_by(asset_count, i => Asset { name: "{i}", bytes: @sizes[i] })
  disc = Disc { sectors: disc_sectors, seek: @seek, travel: @travel, transfer: 3 }
  Game(Catalog(assets), traces, disc)
}

// Returns the picks, followed by any assets that they leave out.
pub fn complete_order(picks: [Pick]) -> List<u32> {
  var order = picks.map(asset => u32(asset))
  for asset in 0..asset_count { order.push_unique(u32(asset)) }
  order
}

// Bytes for a file. None is zero, and no two assets or sectors look alike.
pub fn contents_of(asset: Int, size: Size) -> List<u8> {
  List.filled_by(size, i => u8(1 + (asset * 37 + i) % 251))
}

pub fn model_sectors(game: Game, asset: u32) -> Int {
  bytes = game.catalog.assets[asset].bytes
  if bytes == 0 { 1 } else { (bytes + 2047) / 2048 }
}

pub fn model_time(game: Game, order: [u32]) -> Int { model_level_times(game, order).sum() }

// Looks through the whole disc for each read.
pub fn model_level_times(game: Game, order: [u32]) -> List<Int> {
  var times = List<Int>()
  for level in game.traces.levels {
    var head = 0, time = 0
    for wanted in game.traces.reads[level.start..level.end] {
      var start = 0, best = -1_000_000_000
      for asset in order {
        if asset == wanted and (start - head).abs() <= (best - head).abs() { best = start }
        start += model_sectors(game, asset)
      }

      if best != head {
        time += game.disc.seek + game.disc.travel * (best - head).abs()
      }

      time += game.disc.transfer * model_sectors(game, wanted)
      head = best + model_sectors(game, wanted)
    }

    times.push(time)
  }

  times
}

// The sum of the levels' overruns.
pub fn model_overrun(game: Game, limits: [Nanoseconds?], order: [u32]) -> Int {
  var sum = 0
  for number, time in model_level_times(game, order) {
    if limits[number] is some(limit) { sum += max(time - limit, 0) }
  }

  sum
}

// How much longer the traces take without one copy, or none if its asset has no other.
pub fn model_worth(game: Game, order: [u32], slot: Int) -> Int? {
  var without = copy order
  asset = without.remove(slot)
  if without.has(asset) { model_time(game, without) - model_time(game, order) } else { none }
}

pub fn model_volume_sectors(game: Game, order: [u32]) -> Int {
  directory = 28 + game.catalog.assets.sum(asset => 12 + asset.name.size) + 4 * order.size
  (directory + 2047) / 2048 + order.sum(asset => model_sectors(game, asset))
}

pub fn plain_order(game: Game) -> List<u32> {
  List.filled_by(game.catalog.assets.size, asset => u32(asset))
}

// The same game, on a disc with this many sectors to spare.
pub fn with_spare(roomy: Game, spare: Int) -> Game {
  disc = Disc { ..roomy.disc, sectors: model_volume_sectors(roomy, plain_order(roomy)) + spare }
  Game(roomy.catalog, roomy.traces, disc)
}

// The layout with a pack for each level.
pub fn model_packs(game: Game) -> List<u32> {
  var order = List<u32>()
  for level in game.traces.levels {
    var pack = List<u32>()
    for asset in game.traces.reads[level.start..level.end] { pack.push_unique(asset) }
    order.extend(pack)
  }

  for asset in 0..game.catalog.assets.size { order.push_unique(u32(asset)) }
  order
}

// A game with longer levels than a generated Sample usually has.
pub fn busy_sample(edit rng: random.Rng) -> Sample {
  var sample = Sample {
    sizes: [0; asset_count],
    levels: [],
    seek: rng.below(21),
    travel: rng.below(4),
  }

  for edit size in sample.sizes { size = rng.below(9001) }
  for _ in 0..4 {
    sample.levels.push(List.filled_by(rng.below(12), _ => u32(rng.below(asset_count))))
  }

  sample
}

// A game of 20 to 80 assets with long names. Its levels read runs of them, and some at random.
pub fn wide_game(edit rng: random.Rng) -> Game {
  count = 20 + rng.below(61)
  assets = List.filled_by(count, i => {
    Asset { name: i.zero_pad(2) + "x".repeat(rng.below(200)), bytes: rng.below(9001) }
  })

  var traces = Traces()
  for _ in 0..6 {
    var reads = List<u32>()
    for _ in 0..rng.below(10) {
      first = rng.below(count)
      length = if rng.below(4) == 0 { rng.below(50) } else { 1 }
      for asset in first..min(first + length, count) { reads.push(u32(asset)) }
    }

    traces.add("level", reads)
  }

  disc = Disc { sectors: 60_000, seek: rng.below(300), travel: rng.below(4), transfer: 3 }
  Game(Catalog(assets), traces, disc)
}

pub type Repeats = Int where 2 <= it <= 12

// A level that reads each asset in turn, and the stretch between two of them several times over.
pub data Loop { sizes: [Bytes; asset_count], one: Pick, other: Pick, times: Repeats }

pub fn Loop.stretch(self) -> List<Pick> {
  first = min(@one, @other)
  List.filled_by(max(@one, @other) - first + 1, i => Pick(first + i))
}

pub fn Loop.game(self) -> Game {
  stretch = @stretch()
  var level = List<Pick>()
  for asset in 0..stretch[0] { level.push(asset) }
  for _ in 0..@times { level.extend(stretch) }
  for asset in level[level.size - 1] + 1..asset_count { level.push(asset) }
  Sample { sizes: @sizes, levels: [level], seek: 20, travel: 0 }.game()
}
