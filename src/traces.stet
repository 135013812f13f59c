// What each level reads as it loads.
import ./catalog { Catalog }

// The level's reads are reads[start..end] of its Traces.
pub data Level { name: Text, start: Size, end: Size }

// All the levels' reads are kept in one list, so that one number identifies any read.
pub type Traces { pub readonly reads: List<u32>, pub readonly levels: List<Level> }

pub data UnknownAsset { line: Int, name: Text }

UnknownAsset is Shown {
  fn text(self) -> Text { "line {@line}: there's no asset named {@name}" }
}

pub fn Traces.new() -> Traces { Traces { reads: [], levels: [] } }

pub fn Traces.add(edit self, name: Str, assets: [u32]) {
  start = @reads.size
  @reads.extend(assets)
  @levels.push(Level { name, start, end: @reads.size })
}

// Reads one asset's name from each line, and skips blank ones.
pub fn parse_trace(text: Str, catalog: Catalog) -> List<u32> {
  var assets = List<u32>()
  for index, name in text.lines() {
    if name.is_blank() { continue }
    assets.push(catalog.find(name) else fail UnknownAsset { line: index + 1, name })
  }

  assets
}
