// Chooses the layout. Each stage proposes a change, and a replay of the traces decides.
import ./chains { chained_order }
import ./directory { volume_sectors }
import ./game { Game }
import ./idle { idle_copies }
import ./layout { Layout, alphabetical }
import ./offers { Offer, best_offers, order_with }
import ./packs { packed_order }
import ./replay { load_time }
import ./rules {
  alphabetical_order, has_every_asset, has_no_waste, is_wasted, pack_order, total_time, volume_size,
}
import ./sweep { sweep_copies }
import ./worth { order_without, useless_copies }

// How many replays a round may spend on finding the good offers among bad ones.
const max_trials = 16

// How many batches of useless copies are dropped in each round, to free their space for the next.
const drops_per_round = 2

// A round has stalled if it saves no more than one part in this many.
const least_gain = 10_000

pub data DoesNotFit { needed: Int, available: Int }

DoesNotFit is Shown {
  fn text(self) -> Text {
    "the assets and their directory need {@needed} sectors, and the disc has {@available}"
  }
}

// A layout with its total load time.
pub data Timed { layout: Layout, time: Int }

// Whether the layout has every asset, and fits on the disc.
fn is_allowed(game: Game, layout: Layout) -> Bool {
  game.catalog.is_covered_by(layout.order)
    and volume_sectors(game.catalog, layout.order) <= game.disc.sectors
}

pub spec fn is_sound(game: Game, timed: Timed) -> Bool {
  has_every_asset(game.catalog, timed.layout.order)
    and volume_size(game.catalog, timed.layout.order) <= game.disc.sectors
    and timed.layout.is_of(game.catalog)
    and timed.time == total_time(game, timed.layout.order)
}

// Every proposal comes through here, so a mistake in one of the stages can't reach the disc.
pub fn timed(game: Game, take layout: Layout) -> Timed {
  require is_allowed(game, layout)

  time = load_time(game, layout)
  Timed { layout, time }
}

pub fn plan(game: Game) -> Layout {
  // A game is refused only if one copy of each asset is too much for the disc.
  claim fails == (volume_size(game.catalog, alphabetical_order(game.catalog)) > game.disc.sectors)
  claim if succeeds { result.is_of(game.catalog) }
  claim if succeeds { volume_size(game.catalog, result.order) <= game.disc.sectors }
  claim if succeeds { has_every_asset(game.catalog, result.order) }
  claim if succeeds {
    total_time(game, result.order) <= total_time(game, alphabetical_order(game.catalog))
  }

  claim if succeeds and volume_size(game.catalog, pack_order(game)) <= game.disc.sectors {
    total_time(game, result.order) <= total_time(game, pack_order(game))
  }

  claim if succeeds { has_no_waste(game, result.order) }

  var best = draft(game)

  // Dropping one copy can make another useless.
  while drop_useless_copies(game, edit best) { drop_idle_copies(game, edit best) }

  try_packs(game, edit best)
  best.layout
}

// The chains with their duplicates, some of which may be wasted.
pub fn draft(game: Game) -> Timed {
  claim fails == (volume_size(game.catalog, alphabetical_order(game.catalog)) > game.disc.sectors)
  claim if succeeds { is_sound(game, result) }
  claim if succeeds {
    result.time <= total_time(game, alphabetical_order(game.catalog))
  }

  plain = alphabetical(game.catalog)
  needed = volume_sectors(game.catalog, plain.order)
  if needed > game.disc.sectors { fail DoesNotFit { needed, available: game.disc.sectors } }

  var best = timed(game, plain)
  chained = timed(game, Layout(game.catalog, chained_order(game.traces, game.catalog.assets.size)))
  if chained.time <= best.time { best = chained }

  spend_spare_space(game, edit best)
  best
}

// Adds duplicates that lower the total. Later ones may leave earlier ones useless.
pub fn spend_spare_space(game: Game, edit best: Timed) {
  proved require is_sound(game, best)
  claim is_sound(game, best) and best.time <= old best.time

  // Space is sold as in a falling auction, so that the best uses of it come first. The price is in
  // nanoseconds saved for each sector.
  var price = game.disc.seek_time(best.layout.sectors())
  loop {
    invariant is_sound(game, best) and best.time <= old best.time

    before = best.time
    add_duplicates(game, edit best, price)
    if best.time < before {
      for _ in 0..drops_per_round {
        if not drop_useless_copies(game, edit best) { break }
      }
    }

    has_stalled = before - best.time <= before / least_gain
    if has_stalled and price == 0 { break }
    price /= if has_stalled { 8 } else { 2 }
  }
}

// Takes a pack for each level, less the waste, if that fits and is faster. It's weighed against the
// finished layout, since the one that's ahead at an earlier stage may not end up the faster.
fn try_packs(game: Game, edit best: Timed) {
  proved require is_sound(game, best) and has_no_waste(game, best.layout.order)
  claim is_sound(game, best) and best.time <= old best.time
  claim has_no_waste(game, best.layout.order)
  claim if volume_size(game.catalog, pack_order(game)) <= game.disc.sectors {
    best.time <= total_time(game, pack_order(game))
  }

  order = packed_order(game)
  if volume_sectors(game.catalog, order) > game.disc.sectors { return }

  packed = timed(game, Layout(game.catalog, order))
  if packed.time >= best.time { return }

  best = packed
  while sweep_useless_copies(game, edit best) {}
}

// Tries all the offers at once. If a batch doesn't lower the load time, it tries each half.
fn add_duplicates(game: Game, edit best: Timed, price: Int) {
  proved require is_sound(game, best)
  claim is_sound(game, best) and best.time <= old best.time

  start = copy best.layout
  offers = best_offers(game, start, price)
  if offers.is_empty() { return }

  var accepted = List<Offer>(), batches: List<(Int, Int)> = [(0, offers.size)]
  for turn in 0..max_trials {
    (from, to) = batches.get(turn) else break
    proposed = accepted + offers[from..to]
    trial = timed(game, Layout(game.catalog, order_with(game, start, proposed)))
    if trial.time < best.time {
      (best, accepted) = (trial, proposed)
    } else if to - from > 1 {
      middle = (from + to) / 2
      batches.extend([(from, middle), (middle, to)])
    }
  }
}

// Drops some of the copies that save nothing. Returns false if there are none.
fn drop_useless_copies(game: Game, edit best: Timed) -> Bool {
  proved require is_sound(game, best)
  claim is_sound(game, best) and best.time <= old best.time
  claim result or has_no_waste(game, best.layout.order)

  drop_batch(game, edit best, useless_copies(game, best.layout))
}

// The same, and in far fewer passes on a layout of packs. `plan` doesn't use it for the chains,
// since the order in which copies go changes the total, and some games would get slower.
pub fn sweep_useless_copies(game: Game, edit best: Timed) -> Bool {
  proved require is_sound(game, best)
  claim is_sound(game, best) and best.time <= old best.time
  claim result or has_no_waste(game, best.layout.order)

  useless = useless_copies(game, best.layout)
  swept = sweep_copies(game, best.layout, useless)
  drop_batch(game, edit best, if swept.is_empty() { useless } else { swept })
}

// Drops at least the first of these copies. Returns false if there are none.
fn drop_batch(game: Game, edit best: Timed, useless: [Int]) -> Bool {
  proved require is_sound(game, best)
  proved require every slot in useless { is_wasted(game, best.layout.order, slot) }
  claim is_sound(game, best) and best.time <= old best.time
  claim result or (useless.is_empty() and best.layout.order == old best.layout.order)

  // Copies that can each go may be missed if they all go, so the batch shrinks until it's harmless.
  var count = useless.size
  while count > 0 {
    invariant count > 0 or useless.is_empty()

    trial = timed(game, Layout(game.catalog, order_without(best.layout, useless[..count])))
    if trial.time <= best.time {
      best = trial
      return true
    }

    // A copy's worth is exact, so one useless copy can always go.
    prove count > 1
    count /= 2
  }

  false
}

// Where levels share most of their assets, only a few useless copies can go in each batch. This
// clears most of the rest at once.
fn drop_idle_copies(game: Game, edit best: Timed) {
  proved require is_sound(game, best)
  claim is_sound(game, best) and best.time <= old best.time

  idle = idle_copies(game, best.layout)
  trial = timed(game, Layout(game.catalog, order_without(best.layout, idle)))
  if trial.time <= best.time { best = trial }
}
