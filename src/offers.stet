// Finds places where duplicates look worth their space. These savings are only estimates, since
// they leave out the other reads that a new copy would attract.
//
// Where a level seeks away, the assets that it goes on to read could be copied to the place that it
// left. They're offered as a run, because a copy of just the first would often only delay the seek.
import parallel
import ./directory
import ./game { Game }
import ./groups { Groups }
import ./layout { Layout }
import ./replay { Route }

// Runs of this many lengths are weighed at each seek. A later round can extend the one that's
// taken.
const lengths_to_try = 8

// To insert copies of the traces' reads[first..first + length], just before the slot `at`.
pub data Offer { at: Size, first: Size, length: Size, sectors: Int, saving: Int }

// Returns offers that each save more than `price` nanoseconds for each of their sectors, best value
// first. They all fit on the disc together, and no two are at the same place or for the same read.
pub fn best_offers(game: Game, layout: Layout, price: Int) -> List<Offer> {
  proved require layout.is_of(game.catalog)

  route = Route(game, layout)
  departures = Groups(route.heads, layout.starts.size)
  survey = Survey { game, layout, route, price }
  found =
    parallel.filled_by(layout.starts.size, at => survey.best_at(at, departures.positions_of(at)))
  var ranked = found.filter_map(offer => offer)
  ranked.sort_by_int(offer => -(offer.saving / offer.sectors))

  var chosen = List<Offer>(), is_served = List.filled(route.heads.size + 1, false)
  var sectors = layout.sectors(), copies = layout.order.size
  for offer in ranked {
    if not has_room(game, copies + offer.length, sectors + offer.sectors) { continue }

    // The read after the run counts too, since the estimate includes its seek.
    edit served = is_served[offer.first..offer.first + offer.length + 1]
    if served.has(true) { continue }
    served.fill(true)
    sectors += offer.sectors
    copies += offer.length
    chosen.push(offer)
  }

  chosen
}

// Whether this many copies, which take these sectors, fit on the disc with their directory.
pub fn has_room(game: Game, copies: Size, sectors: Int) -> Bool {
  directory.size_in_sectors(game.catalog, copies) + sectors <= game.disc.sectors
}

// Returns the layout's order, with the offers' copies in it.
pub fn order_with(game: Game, layout: Layout, offers: [Offer]) -> List<u32> {
  var order = List<u32>(), done = 0
  for offer in offers.sorted_by(offer => offer.at) {
    order.extend(layout.order[done..offer.at])
    order.extend(game.traces.reads[offer.first..offer.first + offer.length])
    done = offer.at
  }

  order.extend(layout.order[done..])
  order
}

type Survey { game: read Game, layout: read Layout, route: read Route, price: Int }

// The departures are the reads that find the head at this slot.
fn Survey.best_at(self, at: Size, departures: [u32]) -> Offer? {
  var seeks = departures.filter(read => @route.is_seek(read))
  if seeks.is_empty() { return none }
  seeks.sort_by_int(read => @game.traces.reads[read])

  var best: Offer? = none, best_profit = 0
  for alike in seeks.chunks_by(read => @game.traces.reads[read]) {
    var estimates = @runs_from(at, alike[0]).map(offer => Estimate { offer })
    for read in alike { @add_savings(read, edit estimates) }

    for estimate in estimates {
      offer = estimate.offer

      // Those who read straight on from here would have to hop over the run, and seeks that pass
      // here would be longer.
      hops = departures.size - seeks.size
      detour = @game.disc.travel * offer.sectors
      cost = hops * (@game.disc.seek + detour) + @route.crossings[at] * detour
      saving = estimate.saving() - cost
      if saving / offer.sectors < @price { continue }

      profit = saving - @price * offer.sectors
      if profit > best_profit { (best, best_profit) = (Offer { ..offer, saving }, profit) }
    }
  }

  best
}

// Returns the runs that start with this read and would fit, shortest first. A run ends where the
// level would seek anyway, or could read straight on into the slot `at`.
fn Survey.runs_from(self, at: Size, first: Size) -> List<Offer> {
  var offers = List<Offer>(), next = first, sectors = 0
  while offers.size < lengths_to_try {
    sectors += @layout.sectors_in(@route.slots[next])
    next += 1
    length = next - first
    if not has_room(@game, @layout.order.size + length, @layout.sectors() + sectors) { break }

    is_last = not @route.goes_on_to(next)
    if is_last or @route.is_seek(next) or @rejoins(next, at) {
      offers.push(Offer { at, first, length, sectors, saving: 0 })
    }

    if is_last { break }
  }

  offers
}

fn Survey.rejoins(self, read: Int, at: Size) -> Bool {
  @layout.order.get(at) == @game.traces.reads[read]
}

// Adds what each of the runs would save a level that enters it with this read.
fn Survey.add_savings(self, read: Size, edit estimates: [Estimate]) {
  reads = @game.traces.reads[..]
  var matched = 0, saved = 0, hops = 0
  for edit estimate in estimates {
    offer = estimate.offer
    while matched < offer.length
        and (matched == 0 or @route.goes_on_to(read + matched))
        and reads[read + matched] == reads[offer.first + matched] {
      saved += @seek_time(read + matched)
      hops += Int(@would_hop(read + matched, offer.at))
      matched += 1
    }

    // best_at charges for every hop, but a level that's in the run has no need to hop over it.
    hop_time = @game.disc.seek_time(offer.sectors)
    var saving = saved + hops * hop_time

    // The next read would then start from the run.
    next = read + matched
    goes_on = @route.goes_on_to(next)
    if goes_on {
      saving += if @would_hop(next, offer.at) { hop_time } else { @seek_time(next) }
      if matched < offer.length or not @rejoins(next, offer.at) {
        slot = @layout.nearest(reads[next], @layout.starts[offer.at])
        saving -= @game.disc.seek + @game.disc.travel * @layout.distance(offer.at, slot)
      }
    }

    estimate.add(read, next + Int(goes_on), saving)
  }
}

// Whether this read goes straight on into the slot `at`, so that a run there would be in its way.
fn Survey.would_hop(self, read: Int, at: Size) -> Bool {
  @route.heads[read] == at and not @route.is_seek(read)
}

fn Survey.seek_time(self, read: Int) -> Int {
  @game.disc.seek_time(@layout.distance(@route.heads[read], @route.slots[read]))
}

// What an offer saves the reads before `end`. The latest stretch of them is kept apart.
type Estimate { offer: Offer, earlier: Int = 0, latest: Int = 0, end: Int = 0 }

// Adds what the reads from..to would save. A level that repeats itself is weighed from each repeat,
// but can only enter the run once, so of stretches that overlap, just the best counts.
fn Estimate.add(edit self, from: Int, to: Int, saving: Int) {
  if from < @end {
    @latest = max(@latest, saving)
  } else {
    @earlier += @latest
    @latest = saving
  }

  @end = to
}

fn Estimate.saving(self) -> Int { @earlier + @latest }
