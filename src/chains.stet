// Orders the assets so that those which follow one another in the traces do so on the disc.
import ./traces { Traces }

// The traces read `to` straight after `from` this many times.
data Link { from: u32, to: u32, strength: Int }

// Returns each asset once. The chains come in the order that they're first read, which keeps a
// level's chains near one another, and then come the assets that nothing reads.
pub fn chained_order(traces: Traces, asset_count: Size) -> List<u32> {
  var chains = Chains(asset_count)
  for link in strongest_links(traces) { chains.join_if_free(link.from, link.to) }

  var order = List<u32>(), is_placed = List.filled(asset_count, false)
  for asset in traces.reads {
    if not is_placed[asset] { chains.place(asset, edit order, edit is_placed) }
  }

  for asset in 0..asset_count {
    if not is_placed[asset] { order.push(u32(asset)) }
  }

  order
}

// Links of equal strength stay in the order that they were first seen. That way one level wins all
// its ties, and two levels don't cut each other into pieces.
fn strongest_links(traces: Traces) -> List<Link> {
  var strengths = Map<(u32, u32), Int>()
  for level in traces.levels {
    for read in level.start + 1..level.end {
      strengths.increment((traces.reads[read - 1], traces.reads[read]))
    }
  }

  var links = List<Link>()
  for (from, to), strength in strengths { links.push(Link { from, to, strength }) }
  links.sort_by_int(link => -link.strength)
  links
}

type Chains {
  next: List<u32?>,
  previous: List<u32?>,
  other_end: List<u32>,  // kept up to date only for the first and last assets of each chain
}

fn Chains.new(asset_count: Size) -> Chains {
  Chains {
    next: List.filled(asset_count, none),
    previous: List.filled(asset_count, none),
    other_end: List.filled_by(asset_count, asset => u32(asset)),
  }
}

// Joins the chain that ends with `from` to another that starts with `to`, if there are such chains.
fn Chains.join_if_free(edit self, from: u32, to: u32) {
  if @next[from] is not none or @previous[to] is not none { return }

  (first, last) = (@other_end[from], @other_end[to])
  if first == to { return }  // This link would close a ring.

  @next[from] = to
  @previous[to] = from
  @other_end[first] = last
  @other_end[last] = first
}

// Adds the whole chain that the member is in.
fn Chains.place(self, member: u32, edit order: List<u32>, edit is_placed: [Bool]) {
  var asset = member
  while @previous[asset] is some(earlier) { asset = earlier }

  loop {
    order.push(asset)
    is_placed[asset] = true
    asset = @next[asset] else return
  }
}
