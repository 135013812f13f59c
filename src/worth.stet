// Works out exactly how much longer the traces would take without each duplicate.
//
// A replay for each would take hours on a large game, so all of them are found from one route. When
// a copy is left out, each seek that passed over it gets shorter by its size. Apart from that, a
// read can only change if it
//   - opened that copy,
//   - hopped over just that copy, and so no longer seeks,
//   - has a rival copy beyond it, which the closed gap makes the nearest, or
//   - follows a read that changed.
// So each of the first three kinds is replayed, until the head is back on the old route.
// src/proofs/gap.stet proves that this is enough.
import parallel
import ./game { Game }
import ./layout { Layout }
import ./proofs/gap {
  Gap, change_is_worth, gap_is_sound, gap_of, replay_one, skip_alongside, skip_unmoved,
}
import ./replay { Route, levels_begin_at_zero }
import ./rules { has_no_waste, is_duplicate, is_wasted, worth_of }
import ./upsets { Duplicates, Upsets, never_fall }

// How many reads are compared at once, where a level reads straight through a run of copies.
const stride = 32

// Returns the nanoseconds that each slot's copy saves, which may be negative. It's none for an
// asset's only copy.
pub fn worth_of_copies(game: Game, layout: Layout) -> List<Int?> {
  proved require layout.is_of(game.catalog)
  claim result.size == layout.order.size
  claim every slot, worth in result { (worth is not none) == is_duplicate(layout.order, slot) }
  claim every slot, worth in result {
    if worth is some(saving) { saving == worth_of(game, layout.order, slot) }
  }

  route = Route(game, layout)
  duplicates = Duplicates(layout)
  upsets = Upsets(game, layout, route, duplicates)
  straight = straight_reads(route)
  parallel.filled_by(layout.order.size, slot => {
    if duplicates.sizes[slot] == 0 { return none }
    proof gap_is_sound(game, layout, slot)
    removal = Removal { game, layout, route, straight, gone: slot, sectors: duplicates.sizes[slot] }
    removal.extra_time(upsets.reads_for(slot))
  })
}

// For each read, how many in a row from there on continue their level without a seek.
fn straight_reads(route: Route) -> List<u32> {
  claim result.size == route.heads.size + 1
  claim every read, count in result { are_straight(route, read, count) }

  var counts = List.filled(route.heads.size + 1, u32(0))
  for read in reverse 0..route.heads.size {
    if route.goes_on_to(read) and not route.is_seek(read) { counts[read] = counts[read + 1] + 1 }
  }

  counts
}

spec fn are_straight(route: Route, first: Int, count: Int) -> Bool {
  first + count <= route.heads.size and every read in first..first + count {
    route.heads.get(read) is some(head) and head != 0 and route.slots.get(read) == head
  }
}

// The layout as it would be without the copy in one slot. The other slots keep their numbers.
type Removal {
  game: read Game,
  layout: read Layout,
  route: read Route,
  straight: [u32],
  gone: Int,
  sectors: Int,
}

spec fn Removal.gap(self) -> Gap { gap_of(@game, @layout.order, @gone) }

spec fn Removal.is_sound(self) -> Bool {
  @layout.is_of(@game.catalog)
    and @route.is_of(@gap().full)
    and @gap().is_sound()
    and 0 <= @gone < @layout.order.size
    and @sectors == @gap().sectors()
    and every read, count in @straight { are_straight(@route, read, count) }
}

fn Removal.extra_time(self, upset_reads: [u32]) -> Int {
  proved require @is_sound() and never_fall(upset_reads)
  proved require every read in 0..@game.traces.reads.size {
    @gap().is_unmoved(read) or any upset in upset_reads { upset == read }
  }

  claim result == worth_of(@game, @layout.order, @gone)

  // Every old seek over the gap is first counted as shorter, and the replays then correct that.
  spec gap = @gap()
  proof change_is_worth(@game, @layout.order, @gone)
  var extra = -@game.disc.travel * @sectors * @route.crossings[@gone], read = 0
  spec at_first = extra
  for turn, upset in upset_reads {
    invariant 0 <= read <= @game.traces.reads.size and gap.is_on_old_route(read)
    invariant extra == at_first + gap.change_before(read)

    // This is why the reads from here to the next upset one can be skipped.
    invariant every earlier in upset_reads[..turn] { earlier < read }

    if upset < read { continue }

    var head = Int(@route.heads[upset])
    proof skip_unmoved(gap, read, upset)
    read = upset
    loop {
      invariant upset <= read < @game.traces.reads.size and gap.is_at(read, head)
      invariant extra == at_first + gap.change_before(read)

      slot = @nearest(@game.traces.reads[read], head)
      extra += @change_at(read, head, slot)
      proof replay_one(gap, read, head, slot)
      is_back = slot == @route.slots[read]
      head = slot + 1
      read += 1
      if is_back { break }

      while @runs_alongside(read, head) { (read, head) = (read + stride, head + stride) }

      proof levels_begin_at_zero(@route, gap.full, read)
      if not @route.goes_on_to(read) { break }
    }
  }

  proof skip_unmoved(gap, read, @game.traces.reads.size)
  extra
}

// Takes back what's been counted for this read so far, and counts its new seek.
inline fn Removal.change_at(self, read: Int, head: Int, slot: Int) -> Int {
  proved require @is_sound()
  claim result == @gap().change_at(read, head, slot)

  disc = @game.disc
  (old_head, old_slot) = (Int(@route.heads[read]), Int(@route.slots[read]))
  prove @gap().full.is_move(read, old_head, old_slot)
  var counted = disc.seek_time(@layout.distance(old_head, old_slot))
  if min(old_head, old_slot) <= @gone < max(old_head, old_slot) {
    counted -= disc.travel * @sectors
  }

  disc.seek_time(@distance(head, slot)) - counted
}

// Whether the next stride of reads has no seek on the old route, and none from this head either.
// Without any one copy in a long run, a level may read all the rest from another copy of the run.
fn Removal.runs_alongside(self, read: Int, head: Int) -> Bool {
  proved require @is_sound() and @gap().is_at(read, head)
  claim if result {
    read + stride <= @game.traces.reads.size
      and @gap().is_at(read + stride, head + stride)
      and @gap().change_before(read + stride) == @gap().change_before(read)
  } by {
    prove are_straight(@route, read, @straight[read])
    prove every later in read..read + stride {
      @gap().full.is_move(later, @route.heads[later], @route.slots[later])
    }

    skip_alongside(@gap(), read, read + stride, head)
  }

  @straight[read] >= stride
    and not head <= @gone < head + stride
    and @layout.order.slice(head, head + stride) == @game.traces.reads[read..read + stride]
}

fn Removal.distance(self, from: Int, to: Int) -> Int {
  proved require @is_sound()
  claim result == @gap().distance(from, to)

  is_over_gap = min(from, to) <= @gone < max(from, to)
  @layout.distance(from, to) - if is_over_gap { @sectors } else { 0 }
}

fn Removal.nearest(self, asset: u32, head: Int) -> Int {
  proved require @is_sound() and 0 <= head <= @layout.order.size
  claim @gap().is_nearest(asset, head, result)

  copies = @layout.slots_of(asset)
  passed = copies.partition_point(slot => slot < head)
  ahead = copies[passed..].first_where(slot => slot != @gone)
  behind = copies[..passed].last_where(slot => slot != @gone)
  match (behind, ahead) {
    (some(back), some(on)) => if @distance(head, on) <= @distance(head, back) { on } else { back }
    (some(only), none) | (none, some(only)) => only
    (none, none) => panic("a duplicate has another copy")
  }
}

// Returns duplicates that save nothing, the most harmful first. Two neighboring copies of an asset
// may each be useless only because of the other, so just one of them is listed. That also means
// that every asset keeps a copy.
pub fn useless_copies(game: Game, layout: Layout) -> List<Int> {
  proved require layout.is_of(game.catalog)
  claim if result.is_empty() { has_no_waste(game, layout.order) }
  claim every slot in result { is_wasted(game, layout.order, slot) }

  worths = worth_of_copies(game, layout)
  var useless = List<(Int, Int)>()
  for slot, worth in worths {
    invariant if useless.is_empty() {
      every earlier in 0..slot { not is_wasted(game, layout.order, earlier) }
    }

    invariant every found in useless { is_wasted(game, layout.order, found.0) }

    if worth is some(saving) and saving <= 0 { useless.push((slot, saving)) }
  }

  useless.sort_by_int(((_, saving)) => saving)

  var slots = List<Int>(), is_spared = List.filled(layout.order.size, false)
  for turn, (slot, _) in useless {
    invariant if slots.is_empty() {
      turn == 0 and every spared in is_spared { not spared }
    }

    if is_spared[slot] { continue }
    slots.push(slot)
    copies = layout.slots_of(layout.order[slot])
    at = copies.partition_point(other => other < slot)
    for neighbor in copies[max(at - 1, 0)..min(at + 2, copies.size)] { is_spared[neighbor] = true }
  }

  slots
}

pub fn order_without(layout: Layout, slots: [Int]) -> List<u32> {
  claim if slots is [slot] {
    0 <= slot < layout.order.size and result == layout.order.without(slot)
  }

  var is_gone = List.filled(layout.order.size, false)
  for turn, slot in slots {
    invariant every other, flag in is_gone { flag == slots[..turn].has(other) }

    is_gone[slot] = true
  }

  var order = List<u32>()
  for slot, asset in layout.order {
    invariant if slots is [gone] {
      order
        == if gone < slot {
          layout.order[..gone] + layout.order[gone + 1..slot]
        } else {
          layout.order[..slot]
        }
    }

    if not is_gone[slot] { order.push(asset) }
  }

  order
}
