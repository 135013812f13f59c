// What each level reads as it loads.
import ./catalog { Catalog }

// The level's reads are reads[start..end] of its Traces.
pub data Level { name: Text, start: Size, end: Size }

// All the levels' reads are kept in one list, so that one number identifies any read.
pub type Traces { pub readonly reads: List<u32>, pub readonly levels: List<Level> }
  // The levels share out the reads, in order.
  claim every number, level in @levels {
    level.start == end_of(@levels, number) and level.start <= level.end <= @reads.size
  }
  claim end_of(@levels, @levels.size) == @reads.size
  claim every j in 0..@levels.size {
    every i in 0..j { @levels[i].end <= @levels[j].start }
  }

// Where the reads of the first `count` levels end.
pub spec fn end_of(levels: [Level], count: Int) -> Int {
  if levels.get(count - 1) is some(level) { level.end } else { 0 }
}

pub spec fn Traces.begins_level(self, read: Int) -> Bool {
  any level in @levels { level.start == read }
}

pub data UnknownAsset { line: Int, name: Text }

UnknownAsset is Shown {
  fn text(self) -> Text { "line {@line}: there's no asset named {@name}" }
}

pub fn Traces.new() -> Traces { Traces { reads: [], levels: [] } }

pub fn Traces.add(edit self, name: Str, assets: [u32]) {
  claim @levels.size == old @levels.size + 1 and (old @levels).is_prefix_of(@levels)
  claim @reads == old @reads + assets

  start = @reads.size
  @reads.extend(assets)
  @levels.push(Level { name, start, end: @reads.size })
}

// Reads one asset's name from each line, and skips blank ones.
pub fn parse_trace(text: Str, catalog: Catalog) -> List<u32> {
  var assets = List<u32>()
  for index, name in text.lines() {
    if name.is_blank() { continue }
    assets.push(catalog.find(name) else fail UnknownAsset { line: index + 1, name })
  }

  assets
}
