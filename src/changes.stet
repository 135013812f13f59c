// Draws changes to a layout that might bring its levels within their limits. They're only guesses,
// but each one has every asset and fits on the disc.
import random { Rng }
import ./game { Game }
import ./layout { Layout }
import ./offers { has_room }
import ./replay { Route }
import ./worth { worth_of_copies }

data Seek { level: Int, read: Int }

// To put a run of copies just before the slot `at`, and to take some of the old ones out.
data Change { run: List<u32>, at: Int, is_gone: List<Bool> }

// What there is to change in one layout.
pub type Changes {
  route: Route,
  opens: List<Int>,  // for each slot, how many reads open it
  seeks: List<Seek>,
  late_seeks: List<Seek>,  // those of the levels that are over their limits
  cheapest: List<Int>,     // the duplicates, in the order that they should give up their space
}

// A level's slack is how much longer it may take. It's below 0 if the level is over its limit.
pub fn Changes.new(game: Game, layout: Layout, slacks: [Int]) -> Changes {
  proved require layout.is_of(game.catalog)

  route = Route(game, layout)
  var opens = List.filled(layout.order.size, 0), seeks = List<Seek>()
  var least_slack = List.filled(layout.order.size, Int.max_value())
  for number, level in game.traces.levels {
    for read in level.start..level.end {
      slot = route.slots[read]
      opens[slot] += 1
      least_slack[slot] = min(least_slack[slot], slacks[number])
      if route.is_seek(read) { seeks.push(Seek { level: number, read }) }
    }
  }

  // Last come the copies whose loss could put one of their readers over its limit.
  var duplicates = List<(Bool, Int, Int)>()
  for slot, worth in worth_of_copies(game, layout) {
    saving = worth else continue
    duplicates.push((least_slack[slot] < saving, saving / layout.sectors_in(slot), slot))
  }

  late_seeks = seeks.filter(seek => slacks[seek.level] < 0)
  Changes { route, opens, seeks, late_seeks, cheapest: duplicates.sorted().map(ranked => ranked.2) }
}

// Returns the order with one change, or none if the one that was drawn doesn't fit.
pub fn Changes.draw(self, game: Game, layout: Layout, edit rng: Rng) -> List<u32>? {
  is_late = not @late_seeks.is_empty() and rng.below(8) > 0
  seeks = if is_late { @late_seeks[..] } else { @seeks[..] }
  var change = if rng.below(4) > 0 and rng.choice(seeks) is some(seek) {
    @straighten(game, seek, edit rng)
  } else {
    shift(layout, edit rng)
  }

  if not @make_room(game, layout, edit change, edit rng) { return none }

  var order = List<u32>()
  for slot in 0..=layout.order.size {
    if slot == change.at { order.extend(change.run) }
    if slot < layout.order.size and not change.is_gone[slot] { order.push(layout.order[slot]) }
  }

  order
}

// A number from 0 up to `most`, which is usually small.
fn draw_length(most: Int, edit rng: Rng) -> Int {
  var bound = 1
  if rng.below(2) == 0 {
    var bits = 0
    while (1 << bits) <= most { bits += 1 }
    bound = 2 << rng.below(bits + 2)
  }

  min(rng.below(bound), most)
}

// Moves or copies some neighboring slots to any place.
fn shift(layout: Layout, edit rng: Rng) -> Change {
  count = layout.order.size
  first = rng.below(count)
  end = first + 1 + draw_length(count - first - 1, edit rng)
  var is_gone = List.filled(count, false)
  is_gone[first..end].fill(rng.below(4) > 0)
  Change { run: layout.order[first..end], at: rng.below(count + 1), is_gone }
}

// Lays the reads around a seek end to end, next to the read before them or the one after.
fn Changes.straighten(self, game: Game, seek: Seek, edit rng: Rng) -> Change {
  level = game.traces.levels[seek.level]
  reach = draw_length(level.end - level.start, edit rng)
  var first = max(seek.read - rng.below(reach + 1), level.start)
  var end = min(seek.read + 1 + rng.below(reach + 1), level.end)

  // Cutting into a stretch that's read straight through usually just moves the seek.
  if rng.below(4) > 0 {
    while first > level.start and not @route.is_seek(first) { first -= 1 }
    while end < level.end and not @route.is_seek(end) { end += 1 }
  }

  // An old copy goes if few enough other reads open it. That costs them time, but frees its space.
  most_others = [0, 0, 1, Int.max_value()][rng.below(4)]
  var opens = copy @opens, is_gone = List.filled(opens.size, false)
  for slot in @route.slots[first..end] {
    opens[slot] -= 1
    is_gone[slot] = opens[slot] <= most_others
  }

  at = if end < level.end and rng.below(4) == 0 { @route.slots[end] } else { @route.heads[first] }
  Change { run: game.traces.reads[first..end], at, is_gone }
}

// Takes out cheap duplicates until the change fits. Returns false if it still doesn't.
fn Changes.make_room(self, game: Game, layout: Layout, edit change: Change, edit rng: Rng) -> Bool {
  var copies = change.run.size
  var sectors = change.run.sum(asset => Int(game.catalog.assets[asset].sectors()))
  for slot, is_gone in change.is_gone {
    if not is_gone {
      (copies, sectors) = (copies + 1, sectors + layout.sectors_in(slot))
    }
  }

  for slot in @cheapest {
    if has_room(game, copies, sectors) { break }

    // Some are passed over, so that one poor choice isn't made in every draw.
    if change.is_gone[slot] or rng.below(4) == 0 { continue }
    others = layout.slots_of(layout.order[slot])
    if others.all(other => other == slot or change.is_gone[other]) { continue }

    change.is_gone[slot] = true
    (copies, sectors) = (copies - 1, sectors - layout.sectors_in(slot))
  }

  has_room(game, copies, sectors)
}
