// What's known of a volume that's partly written. `copies` has the bytes of each copy so far.
part of builder

spec fn has_copies(written: [u8], catalog: Catalog, order: [u32], copies: [List<u8>]) -> Bool {
  opaque
  copies.size <= order.size
    and written.size == disc_sector(catalog, order, copies.size) * 2048
    and every slot, bytes in copies { copy_in(written, catalog, order, slot) == bytes }
}

// Each copy so far has the same bytes as the others of its asset, and they're held if there's
// another to come.
spec fn are_alike(order: [u32], copies: [List<u8>], held: Map<u32, List<u8>>) -> Bool {
  opaque
  copies.size <= order.size and every slot, bytes in copies {
    every other, asset in order {
      if asset == order[slot] {
        if other < copies.size { copies[other] == bytes } else { held.get(asset) == bytes }
      }
    }
  }
}

proof fn one_more_copy(
  before: [u8],
  after: [u8],
  catalog: Catalog,
  order: [u32],
  copies: [List<u8>],
  bytes: [u8],
) {
  require has_copies(before, catalog, order, copies)
  require order.get(copies.size) is some(number)
    and catalog.assets.get(number) is some(asset)
    and bytes.size == asset.bytes
  require (before + bytes).is_prefix_of(after)
  require after.size == before.size + copy_sectors(catalog, order[copies.size]) * 2048
  claim has_copies(after, catalog, order, copies + [bytes])
}
