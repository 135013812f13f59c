// The disc's rules, in the words that the claims use. None of this is ever run, and it calls none
// of the program's code, so that one slip can't change both.
import ./catalog { Catalog }

// ## Where the copies are

pub spec fn copy_sectors(catalog: Catalog, asset: Int) -> Int {
  if catalog.assets.get(asset) is some(found) { max((found.bytes + 2047) / 2048, 1) } else { 0 }
}

// What these copies take, end to end.
pub spec fn data_sectors(catalog: Catalog, order: [u32]) -> Int {
  order.sum(asset => copy_sectors(catalog, asset))
}

// The asset in each slot, and each slot's first sector followed by the end of the last.
pub spec data Row { order: List<u32>, starts: List<Int> }

pub spec fn Row.start(self, slot: Int) -> Int { @starts.get(slot) else 0 }

pub spec fn row_of(catalog: Catalog, order: [u32]) -> Row {
  claim result.order == order and result.starts.size == order.size + 1
  claim every slot in 0..order.size + 1 {
    result.starts[slot] == data_sectors(catalog, order[..slot])
  }

  starts = range_list(0, order.size + 1)
    .map(slot => data_sectors(catalog, order[..slot.clamp(0, order.size)]))
  Row { order, starts }
}

// ## Which copy is opened

// No other copy of the asset starts nearer the head, and any that's as near is behind this one.
pub spec fn Row.is_nearest(self, asset: u32, head: Int, slot: Int) -> Bool {
  @order.get(slot) == asset and every other, held in @order {
    if held == asset {
      (own, others) = ((@start(slot) - head).abs(), (@start(other) - head).abs())
      own < others or (own == others and other <= slot)
    }
  }
}
