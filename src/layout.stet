// Where the copies of the assets are. They lie end to end, and a copy's slot is its place in that
// row. Sectors are counted from the first copy, so the directory's size doesn't move anything.
import ./catalog { Catalog }
import ./groups { Groups, are_positions_of }
import ./rules { Row, alphabetical_order, data_sectors, row_of }

pub type Layout {
  pub readonly order: List<u32>,   // the asset in each slot
  pub readonly starts: List<Int>,  // each slot's first sector, and then the end of the last
  copies: Groups,
}
  claim @starts.size == @order.size + 1 and @starts[0] == 0
  claim are_rising(@starts)
  claim @copies.keys == @order

pub spec fn are_rising(starts: [Int]) -> Bool {
  every j in 0..starts.size {
    every i in 0..j { starts[i] < starts[j] }
  }
}

pub spec fn Layout.row(self) -> Row { Row { order: @order, starts: @starts } }

// Whether each copy takes the room that this catalog gives its asset.
pub spec fn Layout.is_of(self, catalog: Catalog) -> Bool {
  @row() == row_of(catalog, @order) and every asset in @order { asset < catalog.assets.size }
}

pub fn Layout.new(catalog: Catalog, take order: List<u32>) -> Layout {
  claim result.order == old order and result.is_of(catalog)

  var starts = List.filled(order.size + 1, 0)
  for slot, asset in order {
    invariant every done in 0..slot + 1 { starts[done] == data_sectors(catalog, order[..done]) }

    starts[slot + 1] = starts[slot] + catalog.assets[asset].sectors()
  }

  copies = Groups(order, catalog.assets.size)
  Layout { order, starts, copies }
}

pub fn alphabetical(catalog: Catalog) -> Layout {
  claim result.is_of(catalog) and result.order == alphabetical_order(catalog)
  claim result.order.size == catalog.assets.size
  claim every slot, asset in result.order { asset == slot }

  Layout(catalog, List.filled_by(catalog.assets.size, asset => u32(asset)))
}

pub fn Layout.sectors(self) -> Int { @starts[@order.size] }

pub fn Layout.sectors_in(self, slot: Int) -> Int { @starts[slot + 1] - @starts[slot] }

// How many sectors lie between the starts of two slots. Either may be the end of the row.
pub fn Layout.distance(self, from: Int, to: Int) -> Int { (@starts[to] - @starts[from]).abs() }

pub fn Layout.slots_of(self, asset: u32) -> [u32] {
  claim are_positions_of(result, @order, asset)

  @copies.positions_of(asset)
}

// The file system's rule. Returns the slot of the copy whose start is nearest the sector that the
// head is on. If two are equally near, it takes the one ahead.
pub fn Layout.nearest(self, asset: u32, head: Int) -> Int {
  claim @row().is_nearest(asset, head, result)

  nearest_of(@slots_of(asset), @starts, head)
}

fn nearest_of(slots: [u32], starts: [Int], head: Int) -> Int {
  proved require are_in_disc_order(slots, starts)
  claim any slot in slots { slot == result }
  claim every slot in slots { (starts[result] - head).abs() <= (starts[slot] - head).abs() }
  claim every slot in slots {
    if (starts[result] - head).abs() == (starts[slot] - head).abs() {
      starts[slot] <= starts[result]
    }
  }

  passed = slots.partition_point(slot => starts[slot] < head)
  if passed == 0 { return slots[0] }

  behind = slots[passed - 1]
  ahead = slots.get(passed) else return behind
  if starts[ahead] - head <= head - starts[behind] { ahead } else { behind }
}

spec fn are_in_disc_order(slots: [u32], starts: [Int]) -> Bool {
  (every slot in slots { slot < starts.size }) and every j in 0..slots.size {
    every i in 0..j { starts[slots[i]] < starts[slots[j]] }
  }
}
