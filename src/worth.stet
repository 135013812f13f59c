// Works out exactly how much longer the traces would take without each duplicate.
//
// A replay for each would take hours on a large game, so all of them are found from one route. When
// a copy is left out, each seek that passed over it gets shorter by its size. Apart from that, a
// read can only change if it
//   - opened that copy,
//   - hopped over just that copy, and so no longer seeks,
//   - has a rival copy beyond it, which the closed gap makes the nearest, or
//   - follows a read that changed.
// So each of the first three kinds is replayed, until the head is back on the old route.
import parallel
import ./game { Game }
import ./groups { Groups, are_positions_of }
import ./layout { Layout }
import ./proofs/gap {
  Gap, change_is_worth, gap_is_sound, gap_of, is_rival, replay_one, skip_alongside, skip_unmoved,
  stays_unmoved,
}
import ./proofs/playback { playback_of }
import ./replay { Route, levels_begin_at_zero }
import ./rules { has_no_waste, is_duplicate, is_wasted, worth_of }

// How many reads are compared at once, where a level reads straight through a run of copies.
const stride = 32

// Returns the nanoseconds that each slot's copy saves, which may be negative. It's none for an
// asset's only copy.
pub fn worth_of_copies(game: Game, layout: Layout) -> List<Int?> {
  proved require layout.is_of(game.catalog)
  claim result.size == layout.order.size
  claim every slot, worth in result { (worth is not none) == is_duplicate(layout.order, slot) }
  claim every slot, worth in result {
    if worth is some(saving) { saving == worth_of(game, layout.order, slot) }
  }

  route = Route(game, layout)
  duplicates = Duplicates(layout)
  upsets = Upsets(game, layout, route, duplicates)
  straight = straight_reads(route)
  parallel.filled_by(layout.order.size, slot => {
    if duplicates.sizes[slot] == 0 { return none }
    proof gap_is_sound(game, layout, slot)
    removal = Removal { game, layout, route, straight, gone: slot, sectors: duplicates.sizes[slot] }
    removal.extra_time(upsets.reads_for(slot))
  })
}

// For each read, how many in a row from there on continue their level without a seek.
fn straight_reads(route: Route) -> List<u32> {
  claim result.size == route.heads.size + 1
  claim every read, count in result { are_straight(route, read, count) }

  var counts = List.filled(route.heads.size + 1, u32(0))
  for read in reverse 0..route.heads.size {
    invariant every first, count in counts { are_straight(route, first, count) }

    if route.goes_on_to(read) and not route.is_seek(read) { counts[read] = counts[read + 1] + 1 }
  }

  counts
}

spec fn are_straight(route: Route, first: Int, count: Int) -> Bool {
  first + count <= route.heads.size and every read in first..first + count {
    route.heads.get(read) is some(head) and head != 0 and route.slots.get(read) == head
  }
}

type Duplicates {
  sizes: List<Int>,        // each slot's sectors, or 0 if it has an asset's only copy
  next_larger: List<Int>,  // the next slot with a larger size, or the end of the row
}
  claim @next_larger.size == @sizes.size
  claim every slot, next in @next_larger { has_none_larger(@sizes, slot, next) }

spec fn has_none_larger(sizes: [Int], slot: Int, end: Int) -> Bool {
  0 <= slot < end <= sizes.size and every between in slot..end { sizes[between] <= sizes[slot] }
}

spec fn Duplicates.is_of(self, layout: Layout) -> Bool {
  @sizes.size == layout.order.size and every slot, size in @sizes {
    size
      == if is_duplicate(layout.order, slot) {
        layout.row().start(slot + 1) - layout.row().start(slot)
      } else {
        0
      }
  }
}

fn duplicate_size(layout: Layout, slot: Int) -> Int {
  claim result
    == if is_duplicate(layout.order, slot) {
      layout.row().start(slot + 1) - layout.row().start(slot)
    } else {
      0
    }

  if layout.slots_of(layout.order[slot]).size > 1 { layout.sectors_in(slot) } else { 0 }
}

fn Duplicates.new(layout: Layout) -> Duplicates {
  claim result.is_of(layout)

  count = layout.order.size
  sizes = List.filled_by(count, slot => duplicate_size(layout, slot))

  var next_larger = List.filled(count, count)
  for slot in reverse 0..count {
    invariant every later in slot..count { has_none_larger(sizes, later, next_larger[later]) }

    var next = slot + 1
    while next < count and sizes[next] <= sizes[slot] {
      invariant has_none_larger(sizes, slot, next)

      next = next_larger[next]
    }

    next_larger[slot] = next
  }

  Duplicates { sizes, next_larger }
}

// Adds the duplicates in from..to that have at least this many sectors.
fn Duplicates.add_as_large(self, sectors: Int, from: Int, to: Int, edit slots: List<u32>) {
  claim (old slots).is_prefix_of(slots)
  claim every slot, size in @sizes {
    if from <= slot < to and size >= max(sectors, 1) { is_listed(slots, old slots.size, slot) }
  }

  var slot = from
  while slot < to {
    invariant (old slots).is_prefix_of(slots)
    invariant every passed, size in @sizes {
      if from <= passed < slot and size >= max(sectors, 1) {
        is_listed(slots, old slots.size, passed)
      }
    }

    if @sizes[slot] >= max(sectors, 1) {
      slots.push(u32(slot))
      slot += 1
    } else {
      slot = @next_larger[slot]
    }
  }
}

spec fn is_listed(slots: [u32], from: Int, slot: Int) -> Bool {
  any at, listed in slots { at >= from and listed == slot }
}

// The reads that each duplicate's removal might change directly.
type Upsets { reads: List<u32>, by_slot: Groups }
  claim @reads.size == @by_slot.keys.size and never_fall(@reads)

spec fn never_fall(reads: [u32]) -> Bool {
  every j in 0..reads.size {
    every i in 0..j { reads[i] <= reads[j] }
  }
}

spec fn has_pair(slots: [u32], reads: [u32], slot: Int, read: Int) -> Bool {
  any at, listed in slots { listed == slot and reads.get(at) == read }
}

spec fn Upsets.has(self, slot: Int, read: Int) -> Bool {
  has_pair(@by_slot.keys, @reads, slot, read)
}

// Whether a read might change if the copy in this slot is left out.
spec fn is_upset(game: Game, layout: Layout, slot: Int, read: Int) -> Bool {
  opaque
  is_duplicate(layout.order, slot) and not gap_of(game, layout.order, slot).is_unmoved(read)
}

fn Upsets.new(game: Game, layout: Layout, route: Route, duplicates: Duplicates) -> Upsets {
  proved require layout.is_of(game.catalog)
    and route.is_of(playback_of(game, layout.order))
    and duplicates.is_of(layout)
  claim every slot in 0..layout.order.size {
    every read in 0..game.traces.reads.size {
      if is_upset(game, layout, slot, read) { result.has(slot, read) }
    }
  }

  var slots = List<u32>(), reads = List<u32>()
  for read in 0..game.traces.reads.size {
    invariant reads.size == slots.size
      and never_fall(reads)
      and every earlier in reads { earlier < read }
    invariant every slot in 0..layout.order.size {
      every earlier in 0..read {
        if is_upset(game, layout, slot, earlier) { has_pair(slots, reads, slot, earlier) }
      }
    }

    add_upsetting_slots(game, layout, route, duplicates, read, edit slots)
    reads.grow_to(slots.size, u32(read))
  }

  Upsets { reads, by_slot: Groups(slots, layout.order.size) }
}

// Adds the duplicates whose removal might change this read.
inline fn add_upsetting_slots(
  game: Game,
  layout: Layout,
  route: Route,
  duplicates: Duplicates,
  read: Size,
  edit slots: List<u32>,
) {
  proved require layout.is_of(game.catalog)
    and route.is_of(playback_of(game, layout.order))
    and duplicates.is_of(layout)
  claim (old slots).is_prefix_of(slots)
  claim every slot in 0..layout.order.size {
    if is_upset(game, layout, slot, read) { is_listed(slots, old slots.size, slot) }
  }

  (head, opened) = (Int(route.heads[read]), Int(route.slots[read]))
  prove playback_of(game, layout.order).is_move(read, head, opened)
  if opened == head + 1 and duplicates.sizes[head] > 0 { slots.push(u32(head)) }

  var rival: Int? = none
  if duplicates.sizes[opened] > 0 {
    slots.push(u32(opened))
    rival = rival_of(layout, game.traces.reads[read], head, opened)
    if rival is some(other) {
      lead = layout.distance(head, other) - layout.distance(head, opened)
      duplicates.add_as_large(lead, min(head, other), max(head, other), edit slots)
    }
  }

  prove is_rival(layout.order, game.traces.reads[read], head, opened, rival)
  prove every slot in 0..layout.order.size {
    if is_duplicate(layout.order, slot) and not is_listed(slots, old slots.size, slot) {
      gap_of(game, layout.order, slot).is_unmoved(read)
    }
  } by {
    prove duplicates.sizes[slot] > 0
    gap_is_sound(game, layout, slot)
    stays_unmoved(gap_of(game, layout.order, slot), read, rival)
  }
}

// The reads are in rising order, and one may be listed twice.
fn Upsets.reads_for(self, slot: Int) -> List<u32> {
  claim never_fall(result)
  claim every read: Int {
    if @has(slot, read) {
      any listed in result { listed == read }
    }
  }

  @by_slot.positions_of(slot).map(at => @reads[at])
}

// Returns the nearest copy on the other side of the head. A copy under the head has no rival.
fn rival_of(layout: Layout, asset: u32, head: Int, opened: Int) -> Int? {
  claim is_rival(layout.order, asset, head, opened, result)

  if opened == head { return none }

  copies = layout.slots_of(asset)
  passed = copies.partition_point(slot => slot < head)
  Int(try copies.get(if opened > head { passed - 1 } else { passed }))
}

// The layout as it would be without the copy in one slot. The other slots keep their numbers.
type Removal {
  game: read Game,
  layout: read Layout,
  route: read Route,
  straight: [u32],
  gone: Int,
  sectors: Int,
}

spec fn Removal.gap(self) -> Gap { gap_of(@game, @layout.order, @gone) }

spec fn Removal.is_sound(self) -> Bool {
  @layout.is_of(@game.catalog)
    and @route.is_of(@gap().full)
    and @gap().is_sound()
    and 0 <= @gone < @layout.order.size
    and @sectors == @gap().sectors()
    and every read, count in @straight { are_straight(@route, read, count) }
}

fn Removal.extra_time(self, upset_reads: [u32]) -> Int {
  proved require @is_sound() and never_fall(upset_reads)
  proved require every read in 0..@game.traces.reads.size {
    @gap().is_unmoved(read) or any upset in upset_reads { upset == read }
  }

  claim result == worth_of(@game, @layout.order, @gone)

  spec gap = @gap()
  proof change_is_worth(@game, @layout.order, @gone)
  var extra = -@game.disc.travel * @sectors * @route.crossings[@gone], read = 0
  spec at_first = extra
  for turn, upset in upset_reads {
    invariant 0 <= read <= @game.traces.reads.size and gap.is_on_old_route(read)
    invariant extra == at_first + gap.change_before(read)
    invariant every earlier in upset_reads[..turn] { earlier < read }

    if upset < read { continue }

    var head = Int(@route.heads[upset])
    proof skip_unmoved(gap, read, upset)
    read = upset
    loop {
      invariant upset <= read < @game.traces.reads.size and gap.is_at(read, head)
      invariant head == 0 or not gap.full.is_first(read)
      invariant extra == at_first + gap.change_before(read)

      slot = @nearest(@game.traces.reads[read], head)
      extra += @change_at(read, head, slot)
      proof replay_one(gap, read, head, slot)
      is_back = slot == @route.slots[read]
      head = slot + 1
      read += 1
      if is_back { break }

      while @runs_alongside(read, head) {
        invariant upset < read <= @game.traces.reads.size and gap.is_at(read, head)
        invariant extra == at_first + gap.change_before(read)

        (read, head) = (read + stride, head + stride)
      }

      proof levels_begin_at_zero(@route, gap.full, read)
      if not @route.goes_on_to(read) { break }
    }
  }

  proof skip_unmoved(gap, read, @game.traces.reads.size)
  extra
}

// Takes back what's been counted for this read so far, and counts its new seek.
inline fn Removal.change_at(self, read: Int, head: Int, slot: Int) -> Int {
  proved require @is_sound()
  claim result == @gap().change_at(read, head, slot)

  disc = @game.disc
  (old_head, old_slot) = (Int(@route.heads[read]), Int(@route.slots[read]))
  prove @gap().full.is_move(read, old_head, old_slot)
  var counted = disc.seek_time(@layout.distance(old_head, old_slot))
  if min(old_head, old_slot) <= @gone < max(old_head, old_slot) {
    counted -= disc.travel * @sectors
  }

  disc.seek_time(@distance(head, slot)) - counted
}

// Whether the next stride of reads has no seek on the old route, and none from this head either.
// Without any one copy in a long run, a level may read all the rest from another copy of the run.
fn Removal.runs_alongside(self, read: Int, head: Int) -> Bool {
  proved require @is_sound() and @gap().is_at(read, head)
  claim if result {
    read + stride <= @game.traces.reads.size
      and @gap().is_at(read + stride, head + stride)
      and @gap().change_before(read + stride) == @gap().change_before(read)
  } by {
    prove are_straight(@route, read, @straight[read])
    prove every later in read..read + stride {
      @gap().full.is_move(later, @route.heads[later], @route.slots[later])
    }

    skip_alongside(@gap(), read, read + stride, head)
  }

  @straight[read] >= stride
    and not head <= @gone < head + stride
    and @layout.order.slice(head, head + stride) == @game.traces.reads[read..read + stride]
}

fn Removal.distance(self, from: Int, to: Int) -> Int {
  proved require @is_sound()
  claim result == @gap().distance(from, to)

  is_over_gap = min(from, to) <= @gone < max(from, to)
  @layout.distance(from, to) - if is_over_gap { @sectors } else { 0 }
}

fn Removal.nearest(self, asset: u32, head: Int) -> Int {
  proved require @is_sound() and 0 <= head <= @layout.order.size
  claim @gap().is_nearest(asset, head, result)

  copies = @layout.slots_of(asset)
  passed = copies.partition_point(slot => slot < head)
  ahead = copies[passed..].first_where(slot => slot != @gone)
  behind = copies[..passed].last_where(slot => slot != @gone)
  match (behind, ahead) {
    (some(back), some(on)) => if @distance(head, on) <= @distance(head, back) { on } else { back }
    (some(only), none) | (none, some(only)) => only
    (none, none) => panic("a duplicate has another copy")
  }
}

// Returns duplicates that save nothing, the most harmful first. Two neighboring copies of an asset
// may each be useless only because of the other, so just one of them is listed. That also means
// that every asset keeps a copy.
pub fn useless_copies(game: Game, layout: Layout) -> List<Int> {
  proved require layout.is_of(game.catalog)
  claim if result.is_empty() { has_no_waste(game, layout.order) }
  claim every slot in result { is_wasted(game, layout.order, slot) }

  worths = worth_of_copies(game, layout)
  var useless = List<(Int, Int)>()
  for slot, worth in worths {
    invariant if useless.is_empty() {
      every earlier in 0..slot { not is_wasted(game, layout.order, earlier) }
    }

    invariant every found in useless { is_wasted(game, layout.order, found.0) }

    if worth is some(saving) and saving <= 0 { useless.push((slot, saving)) }
  }

  useless.sort_by_int(((_, saving)) => saving)

  var slots = List<Int>(), is_spared = List.filled(layout.order.size, false)
  for turn, (slot, _) in useless {
    invariant if slots.is_empty() {
      turn == 0 and every spared in is_spared { not spared }
    }

    invariant every listed in slots { is_wasted(game, layout.order, listed) }

    if is_spared[slot] { continue }
    slots.push(slot)
    copies = layout.slots_of(layout.order[slot])
    at = copies.partition_point(other => other < slot)
    for neighbor in copies[max(at - 1, 0)..min(at + 2, copies.size)] { is_spared[neighbor] = true }
  }

  slots
}

pub fn order_without(layout: Layout, slots: [Int]) -> List<u32> {
  claim if slots is [slot] {
    0 <= slot < layout.order.size and result == layout.order.without(slot)
  }

  var is_gone = List.filled(layout.order.size, false)
  for turn, slot in slots {
    invariant every other, flag in is_gone { flag == slots[..turn].has(other) }

    is_gone[slot] = true
  }

  var order = List<u32>()
  for slot, asset in layout.order {
    invariant if slots is [gone] {
      order
        == if gone < slot {
          layout.order[..gone] + layout.order[gone + 1..slot]
        } else {
          layout.order[..slot]
        }
    }

    if not is_gone[slot] { order.push(asset) }
  }

  order
}
