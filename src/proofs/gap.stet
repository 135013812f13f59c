// What happens to the traces when one copy is left out, and the gap is closed. These are the facts
// that src/worth.stet relies on. Slots keep the numbers that they had with the copy.
import ../game { Game }
import ../layout { Layout, are_rising }
import ../rules {
  Row, copy_sectors, data_sectors, only_one_is_nearest, row_of, seek_cost, worth_of,
}
import ./playback { Playback, passes_over, playback_of, total_is_the_same }

pub spec data Gap { full: Playback, closed_row: Row, gone: Int }

pub spec fn gap_of(game: Game, order: [u32], gone: Int) -> Gap {
  rest = if 0 <= gone < order.size { order.without(gone) } else { order }
  Gap { full: playback_of(game, order), closed_row: row_of(game.catalog, rest), gone }
}

pub spec fn Gap.closed(self) -> Playback {
  Playback { row: @closed_row, traces: @full.traces, disc: @full.disc }
}

pub spec fn Gap.sectors(self) -> Int { @full.row.start(@gone + 1) - @full.row.start(@gone) }

// Where a slot starts once the gap is closed.
pub spec fn Gap.start(self, slot: Int) -> Int {
  @full.row.start(slot) - if slot > @gone { @sectors() } else { 0 }
}

spec fn Gap.renumbered(self, slot: Int) -> Int {
  if slot > @gone { slot - 1 } else { slot }
}

pub spec fn Gap.distance(self, from: Int, to: Int) -> Int { (@start(to) - @start(from)).abs() }

pub spec fn Gap.is_nearest(self, asset: u32, head: Int, slot: Int) -> Bool {
  slot != @gone and @full.row.order.get(slot) == asset and every other, held in @full.row.order {
    if held == asset and other != @gone {
      (own, others) = (@distance(head, slot), @distance(head, other))
      own < others or (own == others and other <= slot)
    }
  }
}

// ## The row with the gap closed

pub spec fn Gap.is_sound(self) -> Bool {
  opaque
  row = @full.row
  0 <= @gone < row.order.size
    and row.starts.size == row.order.size + 1
    and row.start(0) == 0
    and are_rising(row.starts)
    and @closed_row.order == row.order.without(@gone)
    and (every slot in 0..row.starts.size { @closed_row.start(@renumbered(slot)) == @start(slot) })
    and (every read in 0..@full.traces.reads.size {
      @full.is_move(read, @full.head(read), @full.opened(read))
    })
    and are_copies_alike(row)
}

spec fn are_copies_alike(row: Row) -> Bool {
  opaque
  every one, asset in row.order {
    every other, held in row.order {
      if held == asset {
        row.start(one + 1) - row.start(one) == row.start(other + 1) - row.start(other)
      }
    }
  }
}

pub proof fn gap_is_sound(game: Game, layout: Layout, gone: Int) {
  require layout.is_of(game.catalog), 0 <= gone < layout.order.size
  require every read in 0..game.traces.reads.size {
    full = playback_of(game, layout.order)
    full.is_move(read, full.head(read), full.opened(read))
  }

  claim gap_of(game, layout.order, gone).is_sound()

  gap = gap_of(game, layout.order, gone)
  prove every slot, asset in layout.order {
    gap.full.row.start(slot + 1) - gap.full.row.start(slot) == copy_sectors(game.catalog, asset)
  }

  prove are_copies_alike(gap.full.row)
  prove every slot in 0..layout.starts.size {
    gap.closed_row.start(gap.renumbered(slot)) == gap.start(slot)
  } by {
    if slot > gone {
      prove layout.order.without(gone)[..slot - 1] == layout.order[..slot].without(gone)
    } else {
      prove layout.order.without(gone)[..slot] == layout.order[..slot]
    }
  }
}

proof fn nearest_is_opened(gap: Gap, asset: u32, head: Int, slot: Int) {
  require gap.is_sound(), gap.is_nearest(asset, head, slot)
  claim gap.closed_row.nearest(asset, gap.start(head)) == gap.renumbered(slot)
  claim gap.closed_row.start(gap.renumbered(slot)) == gap.start(slot)
  claim gap.closed_row.start(gap.renumbered(slot) + 1) == gap.start(slot + 1)

  prove every other, held in gap.closed_row.order {
    was = if other >= gap.gone { other + 1 } else { other }
    gap.full.row.order[was] == held and gap.closed_row.start(gap.renumbered(was)) == gap.start(was)
  }

  only_one_is_nearest(gap.closed_row, asset, gap.start(head), gap.renumbered(slot))
}

// ## Following the reads

// What a seek over the gap saves.
pub spec fn Gap.shortening(self) -> Int { @full.disc.travel * @sectors() }

// How much longer the earlier reads take without the copy, apart from that saving on each of their
// old seeks.
pub spec fn Gap.change_before(self, read: Int) -> Int {
  opaque
  @closed().time_before(read)
    - @full.time_before(read)
    + @shortening() * @full.crossings_before(read, @gone)
}

// What one read adds to that, if it now moves from the head to this slot.
pub spec fn Gap.change_at(self, read: Int, head: Int, slot: Int) -> Int {
  (old_head, old_slot) = (@full.head(read), @full.opened(read))
  seek_cost(@full.disc, @start(head), @start(slot))
    - seek_cost(@full.disc, @full.row.start(old_head), @full.row.start(old_slot))
    + if passes_over(old_head, old_slot, @gone) { @shortening() } else { 0 }
}

// Whether, without the copy, the read before this one leaves the head at this slot. It says nothing
// of where a level ends.
pub spec fn Gap.is_at(self, read: Int, head: Int) -> Bool {
  0 <= head <= @full.row.order.size
    and (read >= @full.traces.reads.size
      or @full.is_first(read)
      or @closed_row.start(@closed().head(read)) == @start(head))
}

pub spec fn Gap.is_on_old_route(self, read: Int) -> Bool {
  read >= @full.traces.reads.size or @is_at(read, @full.head(read))
}

// Whether a read that finds the head where it was opens the same copy, and seeks if it did.
pub spec fn Gap.is_unmoved(self, read: Int) -> Bool {
  opaque
  (head, opened) = (@full.head(read), @full.opened(read))
  @is_nearest(@full.asset(read), head, opened) and not (head == @gone and opened == @gone + 1)
}

pub proof fn replay_one(gap: Gap, read: Int, head: Int, slot: Int) {
  require gap.is_sound(), 0 <= read < gap.full.traces.reads.size
  require gap.is_at(read, head), head == 0 or not gap.full.is_first(read)
  require gap.is_nearest(gap.full.asset(read), head, slot)
  claim gap.change_before(read + 1) == gap.change_before(read) + gap.change_at(read, head, slot)
  claim gap.is_at(read + 1, slot + 1)
  claim if slot == gap.full.opened(read) { gap.is_on_old_route(read + 1) }

  (row, opened) = (gap.full.row, gap.full.opened(read))
  nearest_is_opened(gap, gap.full.asset(read), head, slot)
  prove gap.closed_row.start(gap.renumbered(0)) == 0
  prove gap.start(slot + 1) - gap.start(slot) == row.start(opened + 1) - row.start(opened)
  (disc, asset, old_head) = (gap.full.disc, gap.full.asset(read), row.start(gap.full.head(read)))
  transfer = disc.transfer * (row.start(opened + 1) - row.start(opened))
  prove gap.closed_row.read_time(disc, asset, gap.start(head))
    == seek_cost(disc, gap.start(head), gap.start(slot)) + transfer
  prove gap.full.time_before(read + 1)
    == gap.full.time_before(read) + seek_cost(disc, old_head, row.start(opened)) + transfer
}

pub proof fn skip_unmoved(gap: Gap, from: Int, to: Int) {
  require gap.is_sound(), 0 <= from <= to <= gap.full.traces.reads.size
  require gap.is_on_old_route(from), every read in from..to { gap.is_unmoved(read) }
  claim gap.is_on_old_route(to) and gap.change_before(to) == gap.change_before(from)
  decreases to - from

  if to == from { return }
  skip_unmoved(gap, from, to - 1)
  unmoved_is_free(gap, to - 1)
  replay_one(gap, to - 1, gap.full.head(to - 1), gap.full.opened(to - 1))
}

proof fn unmoved_is_free(gap: Gap, read: Int) {
  require gap.is_sound(), 0 <= read < gap.full.traces.reads.size, gap.is_unmoved(read)
  claim gap.change_at(read, gap.full.head(read), gap.full.opened(read)) == 0
}

// Reads that had no seek, and have none from this head either, take the same time.
pub proof fn skip_alongside(gap: Gap, from: Int, to: Int, head: Int) {
  require gap.is_sound(), 0 <= from <= to <= gap.full.traces.reads.size, gap.is_at(from, head)
  require not head <= gap.gone < head + to - from
  require every read in from..to {
    not gap.full.is_first(read)
      and gap.full.head(read) == gap.full.opened(read)
      and gap.full.row.order.get(head + read - from) == gap.full.asset(read)
  }

  claim gap.is_at(to, head + to - from) and gap.change_before(to) == gap.change_before(from)
  decreases to - from

  if to == from { return }
  skip_alongside(gap, from, to - 1, head)
  slot = head + to - 1 - from
  replay_one(gap, to - 1, slot, slot)
}

// Once every read is counted, this gives the copy's worth.
pub proof fn change_is_worth(game: Game, order: [u32], gone: Int) {
  require 0 <= gone < order.size

  spec gap = gap_of(game, order, gone)
  spec reads = game.traces.reads.size
  claim gap.change_before(0) == 0
  claim worth_of(game, order, gone)
    == gap.change_before(reads) - gap.shortening() * gap.full.crossings_before(reads, gone)

  // Both totals can be added up a read at a time.
  total_is_the_same(game, order)
  total_is_the_same(game, order.without(gone))
}

// ## Which reads a gap can move

// The nearest copy on the other side of the head from the one that's opened, if there is one.
pub spec fn is_rival(order: [u32], asset: u32, head: Int, opened: Int, rival: Int?) -> Bool {
  if rival is some(slot) {
    order.get(slot) == asset and (slot < head) != (opened < head) and every other, held in order {
      held != asset or not (slot < other < head or head <= other < slot)
    }
  } else {
    opened == head
      or every other, held in order { held != asset or (other < head) == (opened < head) }
  }
}

// Whether closing the gap could bring the rival as near as the copy that's opened.
pub spec fn Gap.helps(self, rival: Int, head: Int, opened: Int) -> Bool {
  row = @full.row
  lead = (row.start(rival) - row.start(head)).abs() - (row.start(opened) - row.start(head)).abs()
  passes_over(head, rival, @gone) and @sectors() >= lead
}

pub proof fn stays_unmoved(gap: Gap, read: Int, rival: Int?) {
  spec head = gap.full.head(read)
  spec opened = gap.full.opened(read)

  require gap.is_sound(), 0 <= read < gap.full.traces.reads.size
  require opened != gap.gone, not (head == gap.gone and opened == head + 1)
  require is_rival(gap.full.row.order, gap.full.asset(read), head, opened, rival)
  require if rival is some(slot) { not gap.helps(slot, head, opened) }

  claim gap.is_unmoved(read)

  prove gap.full.is_move(read, head, opened)
}
