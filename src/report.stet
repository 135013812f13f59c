// What the commands print.
import unicode
import ./catalog { Catalog }
import ./directory
import ./disc { Disc }
import ./game { Game }
import ./layout { Layout, alphabetical }
import ./replay { Tally, load_level }

pub fn summary(game: Game, layout: Layout) -> Text {
  assets = game.catalog.assets.size.with_noun("asset", "assets")
  duplicates = (layout.order.size - game.catalog.assets.size).with_noun("duplicate", "duplicates")
  used = directory.volume_sectors(game.catalog, layout.order)
  "{assets} and {duplicates} take {used} of the disc's {game.disc.sectors} sectors.\n"
}

// A table of the copies, in the order that they lie on the disc.
pub fn listing(catalog: Catalog, layout: Layout) -> Text {
  first_sector = directory.size_in_sectors(catalog, layout.order.size)
  var rows: List<List<Text>> = [["sector", "bytes", "copies", "asset"]]
  for slot, number in layout.order {
    asset = catalog.assets[number]
    sector = first_sector + layout.starts[slot]
    rows.push(["{sector}", "{asset.bytes}", "{layout.slots_of(number).size}", asset.name])
  }

  unicode.format_table(rows, [:right, :right, :right, :left])
}

// A table of each level's load time with alphabetical placement, and with this layout.
pub fn comparison(game: Game, layout: Layout) -> Text {
  plain = alphabetical(game.catalog)
  var rows: List<List<Text>> = [["level", "alphabetical", "seeks", "planned", "seeks", "saved"]]
  var total_before = Tally {}, total_after = Tally {}
  for level in game.traces.levels {
    before = load_level(plain, game.reads_of(level))
    after = load_level(layout, game.reads_of(level))
    rows.push(comparison_row(level.name, before, after, game.disc))
    total_before.add(before)
    total_after.add(after)
  }

  rows.push(comparison_row("total", total_before, total_after, game.disc))
  unicode.format_table(rows, [:left, :right, :right, :right, :right, :right])
}

fn comparison_row(name: Str, before: Tally, after: Tally, disc: Disc) -> List<Text> {
  (was, now) = (before.time(disc), after.time(disc))
  [name, seconds(was), "{before.seeks}", seconds(now), "{after.seeks}", percent_saved(was, now)]
}

fn seconds(nanoseconds: Int) -> Text {
  ms = (nanoseconds + 500_000) / 1_000_000
  "{ms / 1000}.{(ms % 1000).zero_pad(3)} s"
}

fn percent_saved(was: Int, now: Int) -> Text {
  if was == 0 { "-" } else { "{(100.0 * F64(was - now) / F64(was)).to_fixed(1)}%" }
}

expect seconds(0) == "0.000 s" and seconds(12_049_500_000) == "12.050 s"
expect percent_saved(8, 3) == "62.5%" and percent_saved(4, 5) == "-25.0%"
expect percent_saved(0, 0) == "-"
