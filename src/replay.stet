// Plays the traces against a layout. The head always rests at the start of a slot, or at the end of
// the row, so a slot's number says where it is.
import parallel
import ./disc { Disc }
import ./game { Game }
import ./layout { Layout }

pub data Tally { seeks: Int = 0, sectors_crossed: Int = 0, sectors_read: Int = 0 }

pub fn Tally.time(self, disc: Disc) -> Int {
  @seeks * disc.seek + @sectors_crossed * disc.travel + @sectors_read * disc.transfer
}

pub fn Tally.add(edit self, other: Tally) {
  @seeks += other.seeks
  @sectors_crossed += other.sectors_crossed
  @sectors_read += other.sectors_read
}

// Calls visit for each of a level's reads, with where the head was and the slot that it opened.
inline fn follow(layout: Layout, reads: [u32], visit: fn(Int, Int)) {
  var head = 0
  for asset in reads {
    is_next = head < layout.order.size and layout.order[head] == asset
    slot = if is_next { head } else { layout.nearest(asset, layout.starts[head]) }
    visit(head, slot)
    head = slot + 1
  }
}

pub fn load_level(layout: Layout, reads: [u32]) -> Tally {
  var tally = Tally {}
  follow(layout, reads, (head, slot) => {
    tally.seeks += Int(head != slot)
    tally.sectors_crossed += layout.distance(head, slot)
    tally.sectors_read += layout.sectors_in(slot)
  })

  tally
}

// The total for all the levels, in nanoseconds. This is what the planner lowers.
pub fn load_time(game: Game, layout: Layout) -> Int {
  parallel
    .map(game.traces.levels, level => load_level(layout, game.reads_of(level)).time(game.disc))
    .sum()
}

// A record of one replay, from which the planner works out what a change would save.
pub data Route {
  heads: List<u32>,      // for each read, where the head was
  slots: List<u32>,      // for each read, the slot that it opened
  crossings: List<Int>,  // for each slot, how many seeks passed over it, and a 0 for the row's end
}

pub fn Route.new(game: Game, layout: Layout) -> Route {
  var heads = List<u32>(), slots = List<u32>(), crossings = List.filled(layout.starts.size, 0)
  for level in game.traces.levels {
    follow(layout, game.reads_of(level), (head, slot) => {
      heads.push(u32(head))
      slots.push(u32(slot))
      crossings[min(head, slot)] += 1
      crossings[max(head, slot)] -= 1
    })
  }

  for slot in 1..crossings.size { crossings[slot] += crossings[slot - 1] }

  Route { heads, slots, crossings }
}

pub fn Route.is_seek(self, read: Int) -> Bool { @heads[read] != @slots[read] }

// Whether there's such a read, in the same level as the one before it. Only a level's first read
// finds the head at slot 0.
pub fn Route.goes_on_to(self, read: Int) -> Bool { read < @heads.size and @heads[read] != 0 }
