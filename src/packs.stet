// The layout that a studio would make by hand, with one pack for each level.
import ./game { Game }
import ./layout { alphabetical }
import ./rules { alphabetical_order, first_reads, pack_order }

pub fn packed_order(game: Game) -> List<u32> {
  claim result == pack_order(game)

  reads = game.traces.reads
  var order = List<u32>()
  for done, level in game.traces.levels {
    invariant order == game.traces.levels[..done].flat_map(
      each => first_reads(reads.slice(each.start, each.end) else [])
    )

    order.append(pack_of(game.reads_of(level)))
  }

  spec packs = order
  is_read = Set.of(reads)
  for done, asset in alphabetical(game.catalog).order {
    invariant order
      == packs + alphabetical_order(game.catalog)[..done].filter(each => not reads.has(each))

    if not is_read.has(asset) { order.push(asset) }
  }

  order
}

fn pack_of(reads: [u32]) -> List<u32> {
  claim result == first_reads(reads)

  var pack = List<u32>(), is_packed = Set<u32>()
  for done, asset in reads {
    invariant every other: u32 { is_packed.has(other) == reads[..done].has(other) }

    if not is_packed.has(asset) { pack.push(asset) }
    is_packed.add(asset)
  }

  pack
}
