// Where the copies of the assets are. They lie end to end, and a copy's slot is its place in that
// row. Sectors are counted from the first copy, so the directory's size doesn't move anything.
import ./catalog { Catalog }
import ./groups { Groups }

pub type Layout {
  pub readonly order: List<u32>,   // the asset in each slot
  pub readonly starts: List<Int>,  // each slot's first sector, and then the end of the last
  copies: Groups,
}

pub fn Layout.new(catalog: Catalog, take order: List<u32>) -> Layout {
  var starts = List.filled(order.size + 1, 0)
  for slot, asset in order {
    starts[slot + 1] = starts[slot] + catalog.assets[asset].sectors()
  }

  copies = Groups(order, catalog.assets.size)
  Layout { order, starts, copies }
}

pub fn alphabetical(catalog: Catalog) -> Layout {
  claim result.order.size == catalog.assets.size
  claim every slot, asset in result.order { asset == slot }

  Layout(catalog, List.filled_by(catalog.assets.size, asset => u32(asset)))
}

pub fn Layout.sectors(self) -> Int { @starts[@order.size] }

pub fn Layout.sectors_in(self, slot: Int) -> Int { @starts[slot + 1] - @starts[slot] }

// How many sectors lie between the starts of two slots. Either may be the end of the row.
pub fn Layout.distance(self, from: Int, to: Int) -> Int { (@starts[to] - @starts[from]).abs() }

// The slots are in rising order.
pub fn Layout.slots_of(self, asset: u32) -> [u32] { @copies.positions_of(asset) }

// The file system's rule. Returns the slot of the copy whose start is nearest the sector that the
// head is on. If two are equally near, it takes the one ahead.
pub fn Layout.nearest(self, asset: u32, head: Int) -> Int {
  nearest_of(@slots_of(asset), @starts, head)
}

fn nearest_of(slots: [u32], starts: [Int], head: Int) -> Int {
  claim any slot in slots { slot == result }
  claim if are_in_disc_order(slots, starts) {
    every slot in slots { (starts[result] - head).abs() <= (starts[slot] - head).abs() }
  }

  passed = slots.partition_point(slot => starts[slot] < head)
  if passed == 0 { return slots[0] }

  behind = slots[passed - 1]
  ahead = slots.get(passed) else return behind
  if starts[ahead] - head <= head - starts[behind] { ahead } else { behind }
}

spec fn are_in_disc_order(slots: [u32], starts: [Int]) -> Bool {
  (every slot in slots { slot < starts.size }) and every j in 0..slots.size {
    every i in 0..j { starts[slots[i]] < starts[slots[j]] }
  }
}
