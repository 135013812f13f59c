// The layout that a studio would make by hand, with one pack for each level.
import ./game { Game }
import ./rules { first_reads, pack_order }

pub fn packed_order(game: Game) -> List<u32> {
  claim result == pack_order(game)

  packs = game.traces.levels.flat_map(level => pack_of(game.reads_of(level)))
  is_read = Set.of(game.traces.reads)
  assets = List.filled_by(game.catalog.assets.size, asset => u32(asset))
  packs + assets.filter(asset => not is_read.has(asset))
}

fn pack_of(reads: [u32]) -> List<u32> {
  claim result == first_reads(reads)

  var pack = List<u32>(), is_packed = Set<u32>()
  for asset in reads {
    if not is_packed.has(asset) { pack.push(asset) }
    is_packed.add(asset)
  }

  pack
}
