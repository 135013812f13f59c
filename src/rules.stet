// The disc's rules, in the words that the claims use. None of this is ever run, and it calls none
// of the program's code, so that one slip can't change both.
import ./catalog { Catalog }
import ./disc { Disc }
import ./game { Game }
import ./limits { Limits }

// ## Where the copies are

pub spec fn copy_sectors(catalog: Catalog, asset: Int) -> Int {
  if catalog.assets.get(asset) is some(found) { max((found.bytes + 2047) / 2048, 1) } else { 0 }
}

// What these copies take, end to end.
pub spec fn data_sectors(catalog: Catalog, order: [u32]) -> Int {
  order.sum(asset => copy_sectors(catalog, asset))
}

// By the format at the top of src/directory.stet.
pub spec fn directory_sectors(catalog: Catalog, copies: Int) -> Int {
  (28 + catalog.assets.size * 12 + catalog.assets.sum(asset => asset.name.size) + copies * 4 + 2047)
    / 2048
}

// The sector where a slot starts, counted from the start of the disc.
pub spec fn disc_sector(catalog: Catalog, order: [u32], slot: Int) -> Int {
  directory_sectors(catalog, order.size) + row_of(catalog, order).start(slot)
}

// The sectors that a volume takes, from its directory to the end of its last copy's sector.
pub spec fn volume_size(catalog: Catalog, order: [u32]) -> Int {
  directory_sectors(catalog, order.size) + data_sectors(catalog, order)
}

// The same, with the zeros that end it on a block of this many sectors.
pub spec fn padded_size(catalog: Catalog, order: [u32], block: Int) -> Int {
  if block <= 0 { 0 } else { (volume_size(catalog, order) + block - 1) / block * block }
}

pub spec fn are_zeros_from(volume: [u8], start: Int) -> Bool {
  every at, byte in volume { at < start or byte == 0 }
}

// Whether a file has these sectors, and then only whole sectors of zeros, less than 1M of them.
pub spec fn ends_soundly(volume: [u8], sectors: Int) -> Bool {
  volume.size % 2048 == 0
    and 0 <= volume.size / 2048 - sectors < 512
    and are_zeros_from(volume, sectors * 2048)
}

// Where the bytes of the copy in this slot end.
pub spec fn copy_end(catalog: Catalog, order: [u32], slot: Int) -> Int? {
  disc_sector(catalog, order, slot) * 2048 + (try catalog.assets.get(try order.get(slot))).bytes
}

// The bytes of the copy in this slot of a volume.
pub spec fn copy_in(volume: [u8], catalog: Catalog, order: [u32], slot: Int) -> [u8]? {
  start = disc_sector(catalog, order, slot) * 2048
  volume.slice(start, start + (try catalog.assets.get(try order.get(slot))).bytes)
}

pub spec fn are_copies_identical(volume: [u8], catalog: Catalog, order: [u32]) -> Bool {
  every slot, asset in order {
    copy_in(volume, catalog, order, slot) is some(bytes) and every other, held in order {
      held != asset or copy_in(volume, catalog, order, other) == bytes
    }
  }
}

// The asset in each slot, and each slot's first sector followed by the end of the last.
pub spec data Row { order: List<u32>, starts: List<Int> }

pub spec fn Row.start(self, slot: Int) -> Int { @starts.get(slot) else 0 }

pub spec fn row_of(catalog: Catalog, order: [u32]) -> Row {
  claim result.order == order and result.starts.size == order.size + 1
  claim every slot in 0..order.size + 1 {
    result.starts[slot] == data_sectors(catalog, order[..slot])
  }

  starts = range_list(0, order.size + 1)
    .map(slot => data_sectors(catalog, order[..slot.clamp(0, order.size)]))
  Row { order, starts }
}

pub spec fn has_every_asset(catalog: Catalog, order: [u32]) -> Bool {
  every asset in 0..catalog.assets.size {
    any held in order { held == asset }
  }
}

// One copy of each asset. A Catalog numbers its assets in the order of their names.
pub spec fn alphabetical_order(catalog: Catalog) -> [u32] {
  range_list(0, catalog.assets.size).map(asset => u32.wrap(asset))
}

// A pack for each level in turn, and then the assets that no level reads, alphabetically.
pub spec fn pack_order(game: Game) -> [u32] {
  reads = game.traces.reads
  game.traces.levels.flat_map(level => first_reads(reads.slice(level.start, level.end) else []))
    + alphabetical_order(game.catalog).filter(asset => not reads.has(asset))
}

// Each asset that's read, once, in the order of their first reads.
pub spec fn first_reads(reads: [u32]) -> List<u32> {
  asset = reads.last() else return []
  earlier = reads[..reads.size - 1]
  if earlier.has(asset) { first_reads(earlier) } else { first_reads(earlier) + [asset] }
}

// ## Which copy is opened

// No other copy of the asset starts nearer the head, and any that's as near is behind this one.
pub spec fn Row.is_nearest(self, asset: u32, head: Int, slot: Int) -> Bool {
  @order.get(slot) == asset and every other, held in @order {
    if held == asset {
      (own, others) = ((@start(slot) - head).abs(), (@start(other) - head).abs())
      own < others or (own == others and other <= slot)
    }
  }
}

pub spec fn Row.nearest(self, asset: u32, head: Int) -> Int {
  opaque
  range_list(0, @order.size).find_where(slot => @is_nearest(asset, head, slot)) else 0
}

pub proof fn only_one_is_nearest(row: Row, asset: u32, head: Int, slot: Int) {
  require row.is_nearest(asset, head, slot)
  claim row.nearest(asset, head) == slot
}

// ## How long a level takes

// The head starts at the first copy, and each read leaves it at the end of the copy that it opened.
pub spec fn Row.head_after(self, reads: [u32]) -> Int {
  asset = reads.last() else return 0
  @start(@nearest(asset, @head_after(reads[..reads.size - 1])) + 1)
}

pub spec fn seek_cost(disc: Disc, from: Int, to: Int) -> Int {
  if from == to { 0 } else { disc.seek + disc.travel * (to - from).abs() }
}

pub spec fn Row.read_time(self, disc: Disc, asset: u32, head: Int) -> Int {
  slot = @nearest(asset, head)
  seek_cost(disc, head, @start(slot)) + disc.transfer * (@start(slot + 1) - @start(slot))
}

pub spec fn Row.level_time(self, disc: Disc, reads: [u32]) -> Int {
  asset = reads.last() else return 0
  earlier = reads[..reads.size - 1]
  @level_time(disc, earlier) + @read_time(disc, asset, @head_after(earlier))
}

// The total modeled load time, if the copies are in this order.
pub spec fn total_time(game: Game, order: [u32]) -> Int {
  row = row_of(game.catalog, order)
  game.traces.levels.sum(level => {
    row.level_time(game.disc, game.traces.reads.slice(level.start, level.end) else [])
  })
}

// ## What a duplicate saves

pub spec fn is_duplicate(order: [u32], slot: Int) -> Bool {
  0 <= slot < order.size
    and any other in 0..order.size { other != slot and order[other] == order[slot] }
}

// How much longer the traces take with this copy left out, and the gap closed.
pub spec fn worth_of(game: Game, order: [u32], slot: Int) -> Int {
  opaque
  if 0 <= slot < order.size {
    total_time(game, order.without(slot)) - total_time(game, order)
  } else {
    0
  }
}

pub spec fn is_wasted(game: Game, order: [u32], slot: Int) -> Bool {
  is_duplicate(order, slot) and worth_of(game, order, slot) <= 0
}

pub spec fn has_no_waste(game: Game, order: [u32]) -> Bool {
  every slot in 0..order.size { not is_wasted(game, order, slot) }
}

// ## The levels' limits

// The load time of the level with this number, if the copies are in this order.
pub spec fn time_of_level(game: Game, order: [u32], number: Int) -> Int {
  level = game.traces.levels.get(number) else return 0
  reads = game.traces.reads.slice(level.start, level.end) else []
  row_of(game.catalog, order).level_time(game.disc, reads)
}

pub spec fn is_on_time(game: Game, limits: Limits, order: [u32], number: Int) -> Bool {
  if limits.times.get(number) is some(some(limit)) {
    time_of_level(game, order, number) <= limit
  } else {
    true
  }
}

pub spec fn meets_limits(game: Game, limits: Limits, order: [u32]) -> Bool {
  every number in 0..game.traces.levels.size { is_on_time(game, limits, order, number) }
}

pub spec fn overrun_of_level(game: Game, limits: Limits, order: [u32], number: Int) -> Int {
  some(some(limit)) = limits.times.get(number) else return 0
  max(time_of_level(game, order, number) - limit, 0)
}

pub spec fn total_overrun(game: Game, limits: Limits, order: [u32]) -> Int {
  range_list(0, game.traces.levels.size)
    .sum(number => overrun_of_level(game, limits, order, number))
}

// Whether this order is less over the limits than the other, or as much over and no slower.
pub spec fn is_no_worse(game: Game, limits: Limits, order: [u32], other: [u32]) -> Bool {
  (own, others) = (total_overrun(game, limits, order), total_overrun(game, limits, other))
  own < others or (own == others and total_time(game, order) <= total_time(game, other))
}
