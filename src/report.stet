// What the commands print.
import unicode
import ./catalog { Catalog }
import ./directory
import ./disc { Disc }
import ./game { Game }
import ./layout { Layout, alphabetical }
import ./limits { Limits }
import ./overruns { Miss, overrun }
import ./replay { Tally, load_level }

pub fn summary(game: Game, layout: Layout, sectors: Int) -> Text {
  assets = game.catalog.assets.size.with_noun("asset", "assets")
  duplicates = (layout.order.size - game.catalog.assets.size).with_noun("duplicate", "duplicates")
  "{assets} and {duplicates} take {sectors} of the disc's {game.disc.sectors} sectors.\n"
}

// A table of the copies, in the order that they lie on the disc.
pub fn listing(catalog: Catalog, layout: Layout) -> Text {
  first_sector = directory.size_in_sectors(catalog, layout.order.size)
  var rows: List<List<Text>> = [["sector", "bytes", "copies", "asset"]]
  for slot, number in layout.order {
    asset = catalog.assets[number]
    sector = first_sector + layout.starts[slot]
    rows.push(["{sector}", "{asset.bytes}", "{layout.slots_of(number).size}", asset.name])
  }

  unicode.format_table(rows, [:right, :right, :right, :left])
}

// A table of each level's load time with alphabetical placement, and with this layout.
pub fn comparison(game: Game, limits: Limits, layout: Layout) -> Text {
  plain = alphabetical(game.catalog)
  var rows: List<List<Text>> = [["level", "alphabetical", "seeks", "planned", "seeks", "saved"]]
  var total_before = Tally {}, total_after = Tally {}, total_over = 0
  var limit_cells: List<List<Text>> = [["limit", "over"]]
  for number, level in game.traces.levels {
    before = load_level(plain, game.reads_of(level))
    after = load_level(layout, game.reads_of(level))
    rows.push(comparison_row(level.name, before, after, game.disc))
    total_before.add(before)
    total_after.add(after)

    limit = limits.times[number]
    over = overrun(after.time(game.disc), limit)
    limit_cells.push([limit.map(most => seconds(most)) else "-", overrun_text(over)])
    total_over += over
  }

  rows.push(comparison_row("total", total_before, total_after, game.disc))
  limit_cells.push(["-", overrun_text(total_over)])
  if limits.are_given {
    for at, cells in limit_cells { rows[at].extend(cells) }
  }

  unicode.format_table(rows, [:left, :right, :right, :right, :right, :right, :right, :right])
}

pub fn complaint(miss: Miss) -> Text {
  over = "{miss.name} is {overrun_text(miss.overrun)} over its limit of {seconds(miss.limit)}"
  if miss.time_with_no_seeks <= miss.limit { return over }

  excess = overrun_text(miss.time_with_no_seeks - miss.limit)
  "{over}, which is impossible: it would be {excess} over even with no seeks"
}

fn comparison_row(name: Str, before: Tally, after: Tally, disc: Disc) -> List<Text> {
  (was, now) = (before.time(disc), after.time(disc))
  [name, seconds(was), "{before.seeks}", seconds(now), "{after.seeks}", percent_saved(was, now)]
}

fn seconds(nanoseconds: Int) -> Text {
  ms = (nanoseconds + 500_000) / 1_000_000
  "{ms / 1000}.{(ms % 1000).zero_pad(3)} s"
}

// It's rounded up, so that a miss never looks like 0.
fn overrun_text(nanoseconds: Int) -> Text {
  if nanoseconds == 0 { "-" } else { seconds(nanoseconds.round_up(1_000_000)) }
}

fn percent_saved(was: Int, now: Int) -> Text {
  if was == 0 { "-" } else { "{(100.0 * F64(was - now) / F64(was)).to_fixed(1)}%" }
}

expect seconds(0) == "0.000 s" and seconds(12_049_500_000) == "12.050 s"
expect overrun_text(0) == "-" and overrun_text(1) == "0.001 s"
expect overrun_text(1_000_000) == "0.001 s" and overrun_text(1_000_001) == "0.002 s"
expect percent_saved(8, 3) == "62.5%" and percent_saved(4, 5) == "-25.0%"
expect percent_saved(0, 0) == "-"
