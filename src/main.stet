// The command line. The other modules have the logic.
import cli
import io
import system
import ./catalog { Catalog, parse_sizes }
import ./traces { Traces, parse_trace }

// Lays out game assets on a slow disc, so that levels load with little seeking.
type Command =
  | plan(sizes: cli.File, traces: TraceFiles)  // plan from a list of sizes, and compare load times

Command is cli.Cli

type TraceFiles = List<cli.File> where it.size > 0

// A problem with what a file holds.
data BadFile { name: Text, problem: Text }

BadFile is Shown {
  fn text(self) -> Text { "{@name}: {@problem}" }
}

fn read_text(file: cli.File) -> Text {
  byte_order_mark = "\u{feff}"
  io.read_text(file.path()).trim_prefix(byte_order_mark)
}

fn read_sizes(file: cli.File) -> Catalog {
  text = read_text(file)
  parse_sizes(text) catch e { fail BadFile { name: file.text(), problem: "{e}" } }
}

fn read_traces(files: [cli.File], catalog: Catalog) -> Traces {
  var traces = Traces()
  for file in files {
    text = read_text(file)
    reads = parse_trace(text, catalog) catch e {
      fail BadFile { name: file.text(), problem: "{e}" }
    }

    traces.add(file.text(), reads)
  }

  traces
}

fn plan(sizes: cli.File, trace_files: [cli.File]) {
  catalog = read_sizes(sizes)
  traces = read_traces(trace_files, catalog)
  Console.print("{catalog.assets.size} assets, {traces.reads.size} reads")
}

fn run(command: Command) {
  match command {
    :plan(sizes, traces) => plan(sizes, traces)
  }
}

fn main() -> u8 {
  command = cli.read<Command>("discplan") catch e { return cli.report(e) }
  run(command) catch e {
    message = match e {
      io.Error(failure) => failure.unquoted()
      else => "{e}"
    }

    return io.report(1, "discplan: {system.unquoted_line(message)}")
  }

  0
}
