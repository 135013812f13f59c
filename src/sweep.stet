// Finds many useless copies that can all go together, even if some reads then open other copies.
//
// In a layout of packs, a level may wander through the earlier packs before it finds its own, and
// nearly any gap changes its way. So few copies are idle, as src/idle.stet means it. This goes
// along the disc once, and tries each useless copy with the earlier gaps already closed. It replays
// only the reads that the new gap might move, and keeps the route up to date.
import ./game { Game }
import ./layout { Layout }
import ./replay { Route }

// The read may move once `lead` sectors have been freed among the slots from..to.
data Watch { read: Int, from: Int, to: Int, lead: Int }

// A Watch that the sweep has reached. The read may move if the sectors that are freed before the
// slot `to` come to `freed`.
data Alarm { read: Int, to: Int, freed: Int }

fn starts_earlier(one: Watch, other: Watch) -> Bool { one.from < other.from }

fn rings_earlier(one: Alarm, other: Alarm) -> Bool { one.freed < other.freed }

// A read, and the slot that it would open.
data Move { read: Int, slot: Int }

// The layout without the copies that have gone so far. The slots keep their numbers.
type Sweep {
  game: read Game,
  layout: read Layout,
  route: Route,  // its crossings aren't kept up to date
  is_candidate: [Bool],
  is_gone: List<Bool>,
  starts: List<Int> = [],  // of the slots that have been reached
  freed: Int = 0,
  watches: Heap<Watch> = Heap(),
  alarms: Heap<Alarm> = Heap(),
}

// Returns some of the candidates, without all of which the traces take no longer. Every asset has
// to have a copy that isn't a candidate.
pub fn sweep_copies(game: Game, layout: Layout, candidates: [Int]) -> List<Int> {
  proved require layout.is_of(game.catalog)
  claim every slot in result { candidates.has(slot) }

  var is_candidate = List.filled(layout.order.size, false)
  for done, slot in candidates {
    invariant every other, flag in is_candidate { flag == candidates[..done].has(other) }

    is_candidate[slot] = true
  }

  is_gone = List.filled(layout.order.size, false)
  var sweep = Sweep { game, layout, route: Route(game, layout), is_candidate, is_gone }
  for read in 0..game.traces.reads.size { sweep.watch(read) }

  var slots = List<Int>()
  for slot in 0..layout.order.size {
    sweep.reach(slot)
    if is_candidate[slot] and sweep.drop_if_harmless(slot) { slots.push(slot) }
  }

  slots
}

// A read moves if its copy goes, or if gaps bring its rival as near. The watches for a read's
// earlier routes stay, and only cause a needless replay.
fn Sweep.watch(edit self, read: Int) {
  (head, opened) = (Int(@route.heads[read]), Int(@route.slots[read]))
  if @is_candidate[opened] {
    @watches.push(Watch { read, from: opened, to: opened + 1, lead: 0 }, starts_earlier)
  }

  if opened == head { return }

  (_, some(rival)) = @nearest_and_rival(read, head) else return
  lead = @distance(head, rival) - @distance(head, opened)
  watch = Watch { read, from: min(head, rival + 1), to: max(head, rival), lead }
  @watches.push(watch, starts_earlier)
}

fn Sweep.reach(edit self, slot: Int) {
  @starts.push(@layout.starts[slot] - @freed)
  while @watches.peek() is some(watch) and watch.from <= slot {
    @alarms.push(
      Alarm { read: watch.read, to: watch.to, freed: @freed + watch.lead },
      rings_earlier,
    )
    _ = @watches.pop(starts_earlier)
  }
}

// The slot is the last that was reached.
fn Sweep.drop_if_harmless(edit self, slot: Int) -> Bool {
  @is_gone[slot] = true
  @freed += @layout.sectors_in(slot)

  var rung = List<Alarm>()
  while @alarms.peek() is some(alarm) and alarm.freed <= @freed {
    if slot < alarm.to { rung.push(alarm) }
    _ = @alarms.pop(rings_earlier)
  }

  (moves, extra_time) = @replay(rung.map(alarm => alarm.read).sorted())
  if extra_time > 0 {
    @is_gone[slot] = false
    @freed -= @layout.sectors_in(slot)
    for alarm in rung { @alarms.push(alarm, rings_earlier) }
    return false
  }

  for move in moves {
    @route.slots[move.read] = u32(move.slot)
    if @route.goes_on_to(move.read + 1) { @route.heads[move.read + 1] = u32(move.slot + 1) }
    @watch(move.read)
  }

  true
}

// Replays from each of these reads until the head is back on the route, and returns how much longer
// that takes. It leaves out that the gap shortens some of the old seeks, so it's never too low.
fn Sweep.replay(self, upset_reads: [Int]) -> (List<Move>, Int) {
  var moves = List<Move>(), extra_time = 0
  for upset in upset_reads {
    if moves.last() is some(last) and upset <= last.read { continue }

    var read = upset, head = Int(@route.heads[upset])
    loop {
      (slot, _) = @nearest_and_rival(read, head)
      moves.push(Move { read, slot })
      extra_time += @seek_time(head, slot) - @seek_time(@route.heads[read], @route.slots[read])
      if slot == @route.slots[read] or not @route.goes_on_to(read + 1) { break }
      (read, head) = (read + 1, slot + 1)
    }
  }

  (moves, extra_time)
}

// The copy that the read would open, and the nearest on the other side of the head.
fn Sweep.nearest_and_rival(self, read: Int, head: Int) -> (Int, Int?) {
  copies = @layout.slots_of(@game.traces.reads[read])
  passed = copies.partition_point(slot => slot < head)
  ahead = copies[passed..].first_where(slot => not @is_gone[slot])
  behind = copies[..passed].last_where(slot => not @is_gone[slot])
  match (behind, ahead) {
    (some(back), some(on)) if @distance(head, on) <= @distance(head, back) => (on, Int(back))
    (some(back), some(on)) => (back, Int(on))
    (some(only), none) | (none, some(only)) => (only, none)
    (none, none) => panic("every asset has a copy that isn't a candidate")
  }
}

fn Sweep.seek_time(self, from: Int, to: Int) -> Int { @game.disc.seek_time(@distance(from, to)) }

fn Sweep.distance(self, from: Int, to: Int) -> Int { (@start(to) - @start(from)).abs() }

// All the gaps so far come before a slot that hasn't been reached.
fn Sweep.start(self, slot: Int) -> Int {
  if slot < @starts.size { @starts[slot] } else { @layout.starts[slot] - @freed }
}
