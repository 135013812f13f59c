// Works out exactly how much longer the traces would take without each duplicate.
//
// A replay for each would take hours on a large game, so all of them are found from one route. When
// a copy is left out, each seek that passed over it gets shorter by its size. Apart from that, a
// read can only change if it
//   - opened that copy,
//   - hopped over just that copy, and so no longer seeks,
//   - has a rival copy beyond it, which the closed gap makes the nearest, or
//   - follows a read that changed.
// So each of the first three kinds is replayed, until the head is back on the old route.
import parallel
import ./game { Game }
import ./groups { Groups }
import ./layout { Layout }
import ./replay { Route }

// How many reads are compared at once, where a level reads straight through a run of copies.
const stride = 32

// Returns the nanoseconds that each slot's copy saves, which may be negative. It's none for an
// asset's only copy.
pub fn worth_of_copies(game: Game, layout: Layout) -> List<Int?> {
  proved require layout.is_of(game.catalog)

  route = Route(game, layout)
  duplicates = Duplicates(layout)
  upsets = Upsets(game, layout, route, duplicates)
  straight = straight_reads(route)
  parallel.filled_by(layout.order.size, slot => {
    if duplicates.sizes[slot] == 0 { return none }
    removal = Removal { game, layout, route, straight, gone: slot, sectors: duplicates.sizes[slot] }
    removal.extra_time(upsets.reads_for(slot))
  })
}

// For each read, how many in a row from there on continue their level without a seek.
fn straight_reads(route: Route) -> List<u32> {
  var counts = List.filled(route.heads.size + 1, u32(0))
  for read in reverse 0..route.heads.size {
    if route.goes_on_to(read) and not route.is_seek(read) { counts[read] = counts[read + 1] + 1 }
  }

  counts
}

type Duplicates {
  sizes: List<Int>,        // each slot's sectors, or 0 if it has an asset's only copy
  next_larger: List<Int>,  // the next slot with a larger size, or the end of the row
}

fn Duplicates.new(layout: Layout) -> Duplicates {
  count = layout.order.size
  sizes = List.filled_by(count, slot => {
    if layout.slots_of(layout.order[slot]).size > 1 { layout.sectors_in(slot) } else { 0 }
  })

  var next_larger = List.filled(count, count)
  for slot in reverse 0..count {
    var next = slot + 1
    while next < count and sizes[next] <= sizes[slot] { next = next_larger[next] }
    next_larger[slot] = next
  }

  Duplicates { sizes, next_larger }
}

// Visits the duplicates in from..to that have at least this many sectors.
fn Duplicates.each_as_large(self, sectors: Int, from: Int, to: Int, visit: fn(Int)) {
  var slot = from
  while slot < to {
    if @sizes[slot] >= max(sectors, 1) {
      visit(slot)
      slot += 1
    } else {
      slot = @next_larger[slot]
    }
  }
}

// The reads that each duplicate's removal might change directly.
type Upsets { reads: List<u32>, by_slot: Groups }

fn Upsets.new(game: Game, layout: Layout, route: Route, duplicates: Duplicates) -> Upsets {
  var slots = List<u32>(), reads = List<u32>()
  for read, asset in game.traces.reads {
    (head, opened) = (Int(route.heads[read]), Int(route.slots[read]))
    if opened == head + 1 and duplicates.sizes[head] > 0 { slots.push(u32(head)) }

    if duplicates.sizes[opened] > 0 {
      slots.push(u32(opened))
      if rival_of(layout.slots_of(asset), head, opened) is some(rival) {
        lead = layout.distance(head, rival) - layout.distance(head, opened)
        duplicates.each_as_large(lead, min(head, rival), max(head, rival), slot => {
          slots.push(u32(slot))
        })
      }
    }

    reads.grow_to(slots.size, u32(read))
  }

  Upsets { reads, by_slot: Groups(slots, layout.order.size) }
}

// The reads are in rising order, and one may be listed twice.
fn Upsets.reads_for(self, slot: Int) -> List<u32> {
  @by_slot.positions_of(slot).map(at => @reads[at])
}

// Returns the nearest copy on the other side of the head. A copy under the head has no rival.
fn rival_of(copies: [u32], head: Int, opened: Int) -> Int? {
  if opened == head { return none }

  passed = copies.partition_point(slot => slot < head)
  Int(try copies.get(if opened > head { passed - 1 } else { passed }))
}

// The layout as it would be without the copy in one slot. The other slots keep their numbers.
type Removal {
  game: read Game,
  layout: read Layout,
  route: read Route,
  straight: [u32],
  gone: Int,
  sectors: Int,
}

fn Removal.extra_time(self, upset_reads: [u32]) -> Int {
  disc = @game.disc
  shortening = disc.travel * @sectors
  var extra = -shortening * @route.crossings[@gone], read = 0
  for upset in upset_reads {
    if upset < read { continue }

    read = upset
    var head = Int(@route.heads[read])
    loop {
      // Take back what's been counted for this read so far, and count its new seek.
      (old_head, old_slot) = (Int(@route.heads[read]), Int(@route.slots[read]))
      extra -= disc.seek_time(@layout.distance(old_head, old_slot))
      if min(old_head, old_slot) <= @gone < max(old_head, old_slot) { extra += shortening }

      slot = @nearest(@game.traces.reads[read], head)
      extra += disc.seek_time(@distance(head, slot))
      head = slot + 1
      read += 1
      if slot == old_slot { break }

      while @runs_alongside(read, head) { (read, head) = (read + stride, head + stride) }

      if not @route.goes_on_to(read) { break }
    }
  }

  extra
}

// Whether the next stride of reads has no seek on the old route, and none from this head either.
// Without any one copy in a long run, a level may read all the rest from another copy of the run.
fn Removal.runs_alongside(self, read: Int, head: Int) -> Bool {
  @straight[read] >= stride
    and not head <= @gone < head + stride
    and @layout.order.slice(head, head + stride) == @game.traces.reads[read..read + stride]
}

fn Removal.distance(self, from: Int, to: Int) -> Int {
  is_over_gap = min(from, to) <= @gone < max(from, to)
  @layout.distance(from, to) - if is_over_gap { @sectors } else { 0 }
}

fn Removal.nearest(self, asset: u32, head: Int) -> Int {
  copies = @layout.slots_of(asset)
  passed = copies.partition_point(slot => slot < head)
  ahead = copies[passed..].first_where(slot => slot != @gone)
  behind = copies[..passed].last_where(slot => slot != @gone)
  match (behind, ahead) {
    (some(back), some(on)) => if @distance(head, on) <= @distance(head, back) { on } else { back }
    (some(only), none) | (none, some(only)) => only
    (none, none) => panic("a duplicate has another copy")
  }
}

// Returns duplicates that save nothing, the most harmful first. Two neighboring copies of an asset
// may each be useless only because of the other, so just one of them is listed. That also means
// that every asset keeps a copy.
pub fn useless_copies(game: Game, layout: Layout) -> List<Int> {
  proved require layout.is_of(game.catalog)
  claim if result.is_empty() {
    every worth in worth_of_copies(game, layout) { is_earned(worth) }
  }

  worths = worth_of_copies(game, layout)
  var useless = List<(Int, Int)>()
  for slot, worth in worths {
    invariant if useless.is_empty() {
      every earlier in worths[..slot] { is_earned(earlier) }
    }

    if worth is some(saving) and saving <= 0 { useless.push((slot, saving)) }
  }

  useless.sort_by_int(((_, saving)) => saving)

  var slots = List<Int>(), is_spared = List.filled(layout.order.size, false)
  for turn, (slot, _) in useless {
    invariant if slots.is_empty() {
      turn == 0 and every spared in is_spared { not spared }
    }

    if is_spared[slot] { continue }
    slots.push(slot)
    copies = layout.slots_of(layout.order[slot])
    at = copies.partition_point(other => other < slot)
    for neighbor in copies[max(at - 1, 0)..min(at + 2, copies.size)] { is_spared[neighbor] = true }
  }

  slots
}

spec fn is_earned(worth: Int?) -> Bool {
  if worth is some(saving) { saving > 0 } else { true }
}

pub fn order_without(layout: Layout, slots: [Int]) -> List<u32> {
  var is_gone = List.filled(layout.order.size, false)
  for slot in slots { is_gone[slot] = true }

  var order = List<u32>()
  for slot, asset in layout.order {
    if not is_gone[slot] { order.push(asset) }
  }

  order
}
