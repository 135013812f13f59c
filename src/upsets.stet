// Finds the reads that each duplicate's removal might change directly. They're the first three
// kinds that src/worth.stet lists.
import ./game { Game }
import ./groups { Groups }
import ./layout { Layout }
import ./proofs/gap { gap_is_sound, gap_of, is_rival, stays_unmoved }
import ./proofs/playback { playback_of }
import ./replay { Route }
import ./rules { is_duplicate }

pub type Duplicates {
  pub readonly sizes: List<Int>,  // each slot's sectors, or 0 if it has an asset's only copy
  next_larger: List<Int>,         // the next slot with a larger size, or the end of the row
}
  claim @next_larger.size == @sizes.size
  claim every slot, next in @next_larger { has_none_larger(@sizes, slot, next) }

spec fn has_none_larger(sizes: [Int], slot: Int, end: Int) -> Bool {
  0 <= slot < end <= sizes.size and every between in slot..end { sizes[between] <= sizes[slot] }
}

pub spec fn Duplicates.is_of(self, layout: Layout) -> Bool {
  @sizes.size == layout.order.size
    and every slot, size in @sizes { size == freed_sectors(layout, slot) }
}

spec fn freed_sectors(layout: Layout, slot: Int) -> Int {
  row = layout.row()
  if is_duplicate(layout.order, slot) { row.start(slot + 1) - row.start(slot) } else { 0 }
}

fn duplicate_size(layout: Layout, slot: Int) -> Int {
  claim result == freed_sectors(layout, slot)

  if layout.slots_of(layout.order[slot]).size > 1 { layout.sectors_in(slot) } else { 0 }
}

pub fn Duplicates.new(layout: Layout) -> Duplicates {
  claim result.is_of(layout)

  count = layout.order.size
  sizes = List.filled_by(count, slot => duplicate_size(layout, slot))

  var next_larger = List.filled(count, count)
  for slot in reverse 0..count {
    invariant every later in slot..count { has_none_larger(sizes, later, next_larger[later]) }

    var next = slot + 1
    while next < count and sizes[next] <= sizes[slot] { next = next_larger[next] }

    next_larger[slot] = next
  }

  Duplicates { sizes, next_larger }
}

// Adds the duplicates in from..to that have at least this many sectors.
fn Duplicates.add_as_large(self, sectors: Int, from: Int, to: Int, edit slots: List<u32>) {
  claim (old slots).is_prefix_of(slots)
  claim every slot, size in @sizes {
    if from <= slot < to and size >= max(sectors, 1) { is_listed(slots, old slots.size, slot) }
  }

  var slot = from
  while slot < to {
    if @sizes[slot] >= max(sectors, 1) {
      slots.push(u32(slot))
      slot += 1
    } else {
      slot = @next_larger[slot]
    }
  }
}

spec fn is_listed(slots: [u32], from: Int, slot: Int) -> Bool {
  any at, listed in slots { at >= from and listed == slot }
}

// Each pair of a read and a slot whose removal might change it.
pub type Upsets { reads: List<u32>, by_slot: Groups }
  claim @reads.size == @by_slot.keys.size and never_fall(@reads)

pub spec fn never_fall(reads: [u32]) -> Bool {
  every j in 0..reads.size {
    every i in 0..j { reads[i] <= reads[j] }
  }
}

spec fn has_pair(slots: [u32], reads: [u32], slot: Int, read: Int) -> Bool {
  any at, listed in slots { listed == slot and reads.get(at) == read }
}

pub spec fn Upsets.has(self, slot: Int, read: Int) -> Bool {
  has_pair(@by_slot.keys, @reads, slot, read)
}

// Whether a read might change if the copy in this slot is left out.
pub spec fn is_upset(game: Game, layout: Layout, slot: Int, read: Int) -> Bool {
  opaque
  is_duplicate(layout.order, slot) and not gap_of(game, layout.order, slot).is_unmoved(read)
}

pub fn Upsets.new(game: Game, layout: Layout, route: Route, duplicates: Duplicates) -> Upsets {
  proved require layout.is_of(game.catalog)
    and route.is_of(playback_of(game, layout.order))
    and duplicates.is_of(layout)
  claim every slot in 0..layout.order.size {
    every read in 0..game.traces.reads.size {
      if is_upset(game, layout, slot, read) { result.has(slot, read) }
    }
  }

  var slots = List<u32>(), reads = List<u32>()
  for read in 0..game.traces.reads.size {
    invariant reads.size == slots.size
      and never_fall(reads)
      and every earlier in reads { earlier < read }
    invariant every slot in 0..layout.order.size {
      every earlier in 0..read {
        if is_upset(game, layout, slot, earlier) { has_pair(slots, reads, slot, earlier) }
      }
    }

    add_upsetting_slots(game, layout, route, duplicates, read, edit slots)
    reads.grow_to(slots.size, u32(read))
  }

  Upsets { reads, by_slot: Groups(slots, layout.order.size) }
}

// Adds the duplicates whose removal might change this read.
inline fn add_upsetting_slots(
  game: Game,
  layout: Layout,
  route: Route,
  duplicates: Duplicates,
  read: Size,
  edit slots: List<u32>,
) {
  proved require layout.is_of(game.catalog)
    and route.is_of(playback_of(game, layout.order))
    and duplicates.is_of(layout)
  claim (old slots).is_prefix_of(slots)
  claim every slot in 0..layout.order.size {
    if is_upset(game, layout, slot, read) { is_listed(slots, old slots.size, slot) }
  }

  (head, opened) = (Int(route.heads[read]), Int(route.slots[read]))
  prove playback_of(game, layout.order).is_move(read, head, opened)
  if opened == head + 1 and duplicates.sizes[head] > 0 { slots.push(u32(head)) }

  var rival: Int? = none
  if duplicates.sizes[opened] > 0 {
    slots.push(u32(opened))
    rival = rival_of(layout, game.traces.reads[read], head, opened)
    if rival is some(other) {
      lead = layout.distance(head, other) - layout.distance(head, opened)
      duplicates.add_as_large(lead, min(head, other), max(head, other), edit slots)
    }
  }

  prove is_rival(layout.order, game.traces.reads[read], head, opened, rival)
  prove every slot in 0..layout.order.size {
    if is_duplicate(layout.order, slot) and not is_listed(slots, old slots.size, slot) {
      gap_of(game, layout.order, slot).is_unmoved(read)
    }
  } by {
    prove duplicates.sizes[slot] > 0
    gap_is_sound(game, layout, slot)
    stays_unmoved(gap_of(game, layout.order, slot), read, rival)
  }
}

// The reads are in rising order, and one may be listed twice.
pub fn Upsets.reads_for(self, slot: Int) -> List<u32> {
  claim never_fall(result)
  claim every read: Int {
    if @has(slot, read) {
      any listed in result { listed == read }
    }
  }

  @by_slot.positions_of(slot).map(at => @reads[at])
}

// Returns the nearest copy on the other side of the head. A copy under the head has no rival.
pub fn rival_of(layout: Layout, asset: u32, head: Int, opened: Int) -> Int? {
  claim is_rival(layout.order, asset, head, opened, result)

  if opened == head { return none }

  copies = layout.slots_of(asset)
  passed = copies.partition_point(slot => slot < head)
  Int(try copies.get(if opened > head { passed - 1 } else { passed }))
}
