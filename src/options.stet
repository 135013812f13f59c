// The command line.
import cli
import settings
import ./blocks { BlockSectors }
import ./disc { ByteCount, Disc, Nanoseconds, Sectors, sector_bytes }
import ./limits { GivenTime }

const cd_size = Amount { bytes: 700 << 20 }
const one_sector = Block { sectors: 1 }

pub type Command =
  | plan(sizes: cli.File, traces: TraceFiles, Plan)  // plan from a list of sizes
  | build(folder: cli.File, traces: TraceFiles, Build)  // plan from a folder, and write the volume
  | replay(volume: cli.File, traces: TraceFiles, Replay)  // time some traces on a finished volume
  | list(volume: cli.File)  // print where each copy is
  | read(volume: cli.File, name: Text, Read)  // print an asset, from the copy nearest the head
  | check(volume: cli.File)  // check the directory, and that each asset's copies are the same

pub data Plan {
  list: Bool,                 // print where each copy would go, in place of the times
  disc: Amount = cd_size,     // the disc's size
  block: Block = one_sector,  // pad the volume with zeros to a multiple of this size
  limit: GivenTime?,          // the longest that any trace may take to load
  limits: cli.File?,          // a file of limits, with a time and a trace's name on each line
}

pub data Build {
  out: cli.File,              // the volume to write
  disc: Amount = cd_size,     // the disc's size
  block: Block = one_sector,  // pad the volume with zeros to a multiple of this size
  limit: GivenTime?,          // the longest that any trace may take to load
  limits: cli.File?,          // a file of limits, with a time and a trace's name on each line
}

pub data Replay {
  limit: GivenTime?,  // the longest that any trace may take to load
  limits: cli.File?,  // a file of limits, with a time and a trace's name on each line
}

pub data Read {
  head: Sectors = 0,  // the sector that the head is on
}

// Lays out game assets on a slow disc, so that levels load with little seeking.
pub data Options {
  seek: GivenTime = 100ms,                       // the time to move the head at all
  travel: Nanoseconds = 500,                     // nanoseconds more for each sector that it crosses
  speed: Amount = Amount { bytes: 1200 << 10 },  // bytes read in a second
  command: Command,
}

pub Options is cli.Cli {
  seek as "--seek TIME", travel as "--travel NS", speed as "--speed SIZE", command as "COMMAND"
}

Plan is cli.Cli {
  disc as "--disc SIZE", block as "--block SIZE", limit as "--limit TIME", limits as "--limits FILE"
}

Build is cli.Cli {
  out as "-o --out VOLUME",
  disc as "--disc SIZE",
  block as "--block SIZE",
  limit as "--limit TIME",
  limits as "--limits FILE"
}

Replay is cli.Cli { limit as "--limit TIME", limits as "--limits FILE" }
Read is cli.Cli { head as "--head SECTOR" }

pub type TraceFiles = List<cli.File> where it.size > 0

// A number of bytes, such as 4096, 700M or 4.7GB. M is a power of 1,024, and MB of 1,000.
pub data Amount { bytes: ByteCount } where bytes > 0

Amount is Shown {
  fn text(self) -> Text {
    if @bytes % (1 << 20) == 0 { return "{@bytes >> 20}M" }
    if @bytes % (1 << 10) == 0 { "{@bytes >> 10}K" } else { "{@bytes}" }
  }
}

Amount is FromText {
  misfit = "has to be a size such as 700M, above 0 and under 8T"

  fn read(text: Str) -> Amount? {
    // KiB and the like are powers of 1,024 in either base.
    base: settings.SizeBase = if text.lower_ascii().ends_with("b") { :decimal } else { :binary }
    bytes = try ByteCount.of(try base.parse_size(text))
    if bytes == 0 { none } else { Amount { bytes } }
  }
}

// The size that a drive writes at once. It's written like an Amount.
pub data Block { sectors: BlockSectors }

Block is Shown {
  fn text(self) -> Text { "{Amount { bytes: @sectors * sector_bytes }}" }
}

Block is FromText {
  misfit = "has to be a multiple of 2K, from 2K to 1M"

  fn read(text: Str) -> Block? {
    bytes = (try Amount.read(text)).bytes
    if bytes % sector_bytes != 0 { return none }
    Block { sectors: try BlockSectors.of(bytes / sector_bytes) }
  }
}

// Part of a sector is of no use, so the size is rounded down.
pub fn Options.disc(self, size: ByteCount) -> Disc {
  Disc {
    sectors: size / sector_bytes,
    seek: @seek.micros() * 1000,
    travel: @travel,
    transfer: (sector_bytes * 1_000_000_000).ceil_div(@speed.bytes),
  }
}
