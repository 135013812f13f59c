// The commands. They read the files, and leave the logic to the other modules.
import cli
import file_details
import io
import system
import ./blocks { padded_sectors }
import ./builder
import ./catalog { Catalog, parse_sizes }
import ./chase { plan_within }
import ./disc { sector_bytes }
import ./game { Game }
import ./layout { Layout }
import ./limits { GivenTime, Limits, common_limits, parse_limits }
import ./options { Build, Options, Plan, Read, Replay }
import ./overruns { Missed, require_met }
import ./report
import ./rules { has_every_asset, meets_limits, padded_size }
import ./traces { Traces, parse_trace }
import ./volume { Fault, Volume }

// Only `build` changes any file.
claim never uses files except [files.read, build]

// A problem with a file that the command line names.
data BadFile { name: Text, problem: Text }

BadFile is Shown {
  fn text(self) -> Text { "{@name}: {@problem}" }
}

fn read_text(file: cli.File) -> Text {
  byte_order_mark = "\u{feff}"
  io.read_text(file.path()).trim_prefix(byte_order_mark)
}

fn read_sizes(file: cli.File) -> Catalog {
  text = read_text(file)
  parse_sizes(text) catch e { fail BadFile { name: file.text(), problem: "{e}" } }
}

fn read_traces(files: [cli.File], catalog: Catalog) -> Traces {
  var traces = Traces()
  for file in files {
    text = read_text(file)
    reads = parse_trace(text, catalog) catch e {
      fail BadFile { name: file.text(), problem: "{e}" }
    }

    traces.add(file.text(), reads)
  }

  traces
}

fn read_limits(game: Game, common: GivenTime?, limits_file: cli.File?) -> Limits {
  file = limits_file else return common_limits(game.traces.levels, common)
  text = read_text(file)
  parse_limits(text, game.traces.levels, common) catch e {
    fail BadFile { name: file.text(), problem: "{e}" }
  }
}

fn open_volume(file: cli.File) -> Volume {
  volume.open(file.path()) catch Fault(fault) {
    fail BadFile { name: file.text(), problem: "{fault}" }
  }
}

fn plan(sizes: cli.File, trace_files: [cli.File], how: Plan, options: Options) {
  // It succeeds only if its plan meets the limits that it read.
  claim if succeeds {
    any read_limits(game, _, _) returned limits {
      any plan_within(_, _) returned layout { meets_limits(game, limits, layout.order) }
    }
  }

  // Nor does it succeed unless that plan fits the disc in whole blocks.
  claim if succeeds {
    any plan_within(game, _) returned layout {
      padded_size(game.catalog, layout.order, how.block.sectors) * 2048 <= how.disc.bytes
    }
  }

  catalog = read_sizes(sizes)
  game = Game(catalog, read_traces(trace_files, catalog), options.disc(how.disc.bytes))
  limits = read_limits(game, how.limit, how.limits)
  layout = plan_within(game, limits)
  sectors = padded_sectors(game, layout, how.block.sectors)
  if how.list {
    io.write_stdout(report.listing(game.catalog, layout))
  } else {
    print_report(game, limits, layout, sectors)
  }

  require_met(game, limits, layout)
}

fn build(assets: cli.File, trace_files: [cli.File], how: Build, options: Options) {
  // It saves one file, which is the volume, and only once that's known not to be an input.
  claim never uses files except [files.read, io.save_with]
  claim io.save_with.calls.size <= 1 and builder.write_volume.calls.size <= 1
  claim before io.save_with(path, _, _) {
    path == how.out.path() and is_input(path, assets.path(), trace_files) returned false
  }

  claim before io.save_with(path, _, _) { is_limits_file(path, how.limits) returned false }

  // What it writes is the plan, in the blocks that the command line gave, and fits its disc.
  claim if succeeds { builder.write_volume returned _ }
  claim before builder.write_volume(_, catalog, layout, _, _) {
    any plan_within(game, _) returned planned {
      identical(game.catalog, catalog) and planned.order == layout.order
    }
  }

  claim before builder.write_volume(_, catalog, layout, block, _) {
    block == how.block.sectors
      and padded_size(catalog, layout.order, block) * 2048 <= how.disc.bytes
      and has_every_asset(catalog, layout.order)
  }

  // It doesn't touch the last volume unless the plan meets the limits that it read.
  claim plan_within.calls.size <= 1 and read_limits.calls.size <= 1
  claim before io.save_with(_, _, _) {
    any read_limits(game, _, _) returned limits {
      any plan_within(_, _) returned layout { meets_limits(game, limits, layout.order) }
    }
  }

  folder = io.Folder.open_to_read(assets.path())
  if is_input(how.out.path(), assets.path(), trace_files) {
    fail BadFile {
      name: how.out.text(),
      problem: "the volume can't be a trace, or be among the assets",
    }
  }

  if is_limits_file(how.out.path(), how.limits) {
    fail BadFile { name: how.out.text(), problem: "the volume can't be the file of limits" }
  }

  catalog = builder.list_assets(folder)
  game = Game(catalog, read_traces(trace_files, catalog), options.disc(how.disc.bytes))
  limits = read_limits(game, how.limit, how.limits)
  layout = plan_within(game, limits)
  sectors = padded_sectors(game, layout, how.block.sectors)
  require_met(game, limits, layout) catch missed {
    print_report(game, limits, layout, sectors)
    fail missed
  }

  io.save_with(how.out.path(), add => {
    _ = builder.write_volume(folder, game.catalog, layout, how.block.sectors, add)

    // Printing can fail the build, so it has to come before the last volume is replaced.
    print_report(game, limits, layout, sectors)
  })
}

fn is_input(path: Path, assets: Path, trace_files: [cli.File]) -> Bool {
  // A save follows a link even if it leads to nothing yet, and is_within doesn't.
  io.is_within(file_details.resolve_link(path), assets)
    or trace_files.any(file => io.is_same_file(path, file.path()))
}

fn is_limits_file(path: Path, limits_file: cli.File?) -> Bool {
  limits_file is some(file) and io.is_same_file(path, file.path())
}

fn replay(file: cli.File, trace_files: [cli.File], how: Replay, options: Options) {
  // It succeeds only if the volume meets the limits that it read.
  claim if succeeds {
    any read_limits(game, _, _) returned limits {
      any open_volume(_) returned opened { meets_limits(game, limits, opened.layout.order) }
    }
  }

  opened = open_volume(file)
  traces = read_traces(trace_files, opened.catalog)
  game = Game(opened.catalog, traces, options.disc(opened.sectors * sector_bytes))
  limits = read_limits(game, how.limit, how.limits)
  io.write_stdout(report.comparison(game, limits, opened.layout))
  require_met(game, limits, opened.layout)
}

fn list(file: cli.File) {
  opened = open_volume(file)
  io.write_stdout(report.listing(opened.catalog, opened.layout))
}

fn print_report(game: Game, limits: Limits, layout: Layout, sectors: Int) {
  summary = report.summary(game, layout, sectors)
  io.write_stdout("{summary}\n{report.comparison(game, limits, layout)}")
}

fn read_asset(file: cli.File, name: Str, how: Read) {
  opened = open_volume(file)
  asset = opened.catalog.find(name)
    else fail BadFile { name: file.text(), problem: "there's no asset named {name}" }
  slot = opened.nearest(asset, how.head)
  io.print_error("reading the copy at sector {opened.sector_of(slot)}")
  io.with_stdout(add => { _ = opened.read(slot, add) })
}

fn check(file: cli.File) {
  opened = open_volume(file)
  opened.check_copies() catch Fault(fault) {
    fail BadFile { name: file.text(), problem: "{fault}" }
  }

  io.write_stdout("The directory is sound, and each asset's copies are the same.\n")
}

fn run(options: Options) {
  match options.command {
    :plan(sizes, traces, how) => plan(sizes, traces, how, options)
    :build(folder, traces, how) => build(folder, traces, how, options)
    :replay(file, traces, how) => replay(file, traces, how, options)
    :list(file) => list(file)
    :read(file, name, how) => read_asset(file, name, how)
    :check(file) => check(file)
  }
}

fn report_misses(missed: Missed) -> u8 {
  for miss in missed.misses {
    Log.line("discplan: {system.unquoted_line(report.complaint(miss))}")
  }

  3
}

fn main() -> u8 {
  options = cli.read<Options>("discplan") catch e { return cli.report(e) }
  run(options) catch e {
    message = match e {
      Missed(missed) => return report_misses(missed)
      io.Error(failure) => failure.unquoted()
      else => "{e}"
    }

    return io.report(1, "discplan: {system.unquoted_line(message)}")
  }

  0
}
