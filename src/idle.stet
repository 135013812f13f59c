// Finds many copies that can all go together, because no read would notice.
//
// Each copy's worth says what happens if it goes alone. But the gaps of several add up, and may
// bring a rival copy nearer than the one that a read opens, which can throw a level off its route.
// So this goes along the disc once, and takes each copy that nothing opens if every read that it
// affects has enough of a lead left.
import ./game { Game }
import ./layout { Layout }
import ./replay { Route }
import ./upsets { rival_of }

// The slots from..to lie between a read's head and its rival, which is `lead` sectors farther away
// than the copy that it opens.
data Margin { from: Int, to: Int, lead: Int }

// The sectors that are freed before the slot `to` have to stay below `freed`.
data Limit { to: Int, freed: Int }

fn is_tighter(one: Limit, other: Limit) -> Bool { one.freed < other.freed }

// Without all of these slots, each read still opens the same copy, and seeks no farther.
pub fn idle_copies(game: Game, layout: Layout) -> List<Int> {
  proved require layout.is_of(game.catalog)

  route = Route(game, layout)
  is_unopened = unopened_copies(game, layout, route)
  margins = margins_of(game, layout, route).sorted_by(margin => margin.from)

  var slots = List<Int>(), freed = 0, limits = Heap<Limit>(), next = 0
  for slot in 0..layout.order.size {
    while margins.get(next) is some(margin) and margin.from == slot {
      limits.push(Limit { to: margin.to, freed: freed + margin.lead }, is_tighter)
      next += 1
    }

    while limits.peek() is some(limit) and limit.to <= slot { _ = limits.pop(is_tighter) }

    if not is_unopened[slot] { continue }
    if limits.peek() is some(limit) and freed + layout.sectors_in(slot) >= limit.freed { continue }
    slots.push(slot)
    freed += layout.sectors_in(slot)
  }

  slots
}

// For each slot, whether its asset is read, but only from other copies.
fn unopened_copies(game: Game, layout: Layout, route: Route) -> List<Bool> {
  var is_read = List.filled(game.catalog.assets.size, false)
  for asset in game.traces.reads { is_read[asset] = true }

  var is_unopened = layout.order.map(asset => is_read[asset])
  for slot in route.slots { is_unopened[slot] = false }
  is_unopened
}

fn margins_of(game: Game, layout: Layout, route: Route) -> List<Margin> {
  var margins = List<Margin>()
  for read, asset in game.traces.reads {
    (head, opened) = (Int(route.heads[read]), Int(route.slots[read]))
    rival = rival_of(layout, asset, head, opened) else continue
    lead = layout.distance(head, rival) - layout.distance(head, opened)
    margins.push(Margin { from: min(head, rival + 1), to: max(head, rival), lead })
  }

  margins
}
