// Plays the traces against a layout. The head always rests at the start of a slot, or at the end of
// the row, so a slot's number says where it is.
import parallel
import ./disc { Disc }
import ./game { Game }
import ./layout { Layout }
import ./proofs/playback { Playback, playback_of }
import ./rules { only_one_is_nearest, total_time }
import ./traces { end_of }

pub data Tally { seeks: Int = 0, sectors_crossed: Int = 0, sectors_read: Int = 0 }

pub spec fn Tally.exact_time(self, disc: Disc) -> Int {
  @seeks * disc.seek + @sectors_crossed * disc.travel + @sectors_read * disc.transfer
}

pub fn Tally.time(self, disc: Disc) -> Int {
  claim result == @exact_time(disc)

  @seeks * disc.seek + @sectors_crossed * disc.travel + @sectors_read * disc.transfer
}

pub fn Tally.add(edit self, other: Tally) {
  @seeks += other.seeks
  @sectors_crossed += other.sectors_crossed
  @sectors_read += other.sectors_read
}

// Returns the slot that a read opens.
inline fn opened_slot(layout: Layout, asset: u32, head: Int) -> Int {
  claim layout.row().is_nearest(asset, layout.starts[head], result)
  claim result == layout.row().nearest(asset, layout.starts[head])

  is_next = head < layout.order.size and layout.order[head] == asset
  slot = if is_next { head } else { layout.nearest(asset, layout.starts[head]) }
  proof only_one_is_nearest(layout.row(), asset, layout.starts[head], slot)
  slot
}

pub fn load_level(layout: Layout, reads: [u32]) -> Tally {
  claim every disc: Disc {
    result.exact_time(disc) == layout.row().level_time(disc, reads)
  }

  var tally = Tally {}, head = 0
  for done, asset in reads {
    invariant layout.starts.get(head) == layout.row().head_after(reads[..done])
    invariant every disc: Disc {
      tally.exact_time(disc) == layout.row().level_time(disc, reads[..done])
    }

    slot = opened_slot(layout, asset, head)
    tally.seeks += Int(head != slot)
    tally.sectors_crossed += layout.distance(head, slot)
    tally.sectors_read += layout.sectors_in(slot)
    head = slot + 1
  }

  tally
}

// The total for all the levels, in nanoseconds. This is what the planner lowers.
pub fn load_time(game: Game, layout: Layout) -> Int {
  claim if layout.is_of(game.catalog) { result == total_time(game, layout.order) }

  parallel
    .map(game.traces.levels, level => load_level(layout, game.reads_of(level)).time(game.disc))
    .sum()
}

// A record of one replay, from which the planner works out what a change would save.
pub data Route {
  heads: List<u32>,      // for each read, where the head was
  slots: List<u32>,      // for each read, the slot that it opened
  crossings: List<Int>,  // for each slot, how many seeks passed over it, and a 0 for the row's end
}

pub spec fn Route.is_of(self, playback: Playback) -> Bool {
  @heads.size == playback.traces.reads.size
    and are_moves_of(playback, @heads, @slots)
    and @crossings.size == playback.row.starts.size
    and every slot, count in @crossings { count == playback.crossings_before(@heads.size, slot) }
}

spec fn are_moves_of(playback: Playback, heads: [u32], slots: [u32]) -> Bool {
  heads.size == slots.size
    and every read in 0..heads.size { playback.is_move(read, heads[read], slots[read]) }
}

pub fn Route.new(game: Game, layout: Layout) -> Route {
  proved require layout.is_of(game.catalog)
  claim result.is_of(playback_of(game, layout.order))

  spec playback = playback_of(game, layout.order)
  var heads = List<u32>(), slots = List<u32>(), crossings = List.filled(layout.starts.size, 0)
  for number, level in game.traces.levels {
    invariant heads.size == end_of(game.traces.levels, number)
      and are_moves_of(playback, heads, slots)

    var head = 0
    for done, asset in game.reads_of(level) {
      invariant heads.size == level.start + done and are_moves_of(playback, heads, slots)
      invariant are_steps_in_crossings(playback, heads.size, crossings)
      invariant if heads.size < level.end { head == playback.head(heads.size) }

      slot = opened_slot(layout, asset, head)
      prove playback.is_move(heads.size, head, slot)
      heads.push(u32(head))
      slots.push(u32(slot))
      crossings[min(head, slot)] += 1
      crossings[max(head, slot)] -= 1
      head = slot + 1
    }
  }

  for slot in 1..crossings.size {
    invariant every done in 0..slot {
      crossings[done] == playback.crossings_before(heads.size, done)
    }

    crossings[slot] += crossings[slot - 1]
  }

  Route { heads, slots, crossings }
}

// Each item says how many more seeks have passed over its slot than over the one before.
spec fn are_steps_in_crossings(playback: Playback, read: Int, steps: [Int]) -> Bool {
  every slot, step in steps {
    step == playback.crossings_before(read, slot) - playback.crossings_before(read, slot - 1)
  }
}

pub fn Route.is_seek(self, read: Int) -> Bool { @heads[read] != @slots[read] }

// Whether there's such a read, in the same level as the one before it. Only a level's first read
// finds the head at slot 0.
pub fn Route.goes_on_to(self, read: Int) -> Bool { read < @heads.size and @heads[read] != 0 }

pub proof fn levels_begin_at_zero(route: Route, playback: Playback, read: Int) {
  require route.is_of(playback)
  claim if route.heads.get(read) is some(head) {
    (head == 0) == playback.is_first(read)
      and head == playback.head(read)
      and head <= playback.row.order.size
  }
}
