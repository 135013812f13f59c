// All that a layout is planned for.
import ./catalog { Catalog }
import ./disc { Disc }
import ./traces { Level, Traces }

// This is about 36 years. It leaves room to add and subtract a few times without overflow.
const max_time = 1 << 60

pub type Game {
  pub readonly catalog: Catalog,
  pub readonly traces: Traces,
  pub readonly disc: Disc,
}

pub data TooSlow {}

TooSlow is Shown {
  fn text(self) -> Text {
    "with this drive, the load times could add up to more than 36 years"
  }
}

pub fn Game.new(take catalog: Catalog, take traces: Traces, disc: Disc) -> Game {
  claim if succeeds {
    identical(result.catalog, old catalog)
      and identical(result.traces, old traces)
      and result.disc == disc
  }

  longest_seek = i128(disc.seek) + i128(disc.travel) * i128(disc.sectors)

  // The planner times a seek across the disc even if the traces have no reads.
  if longest_seek > max_time { fail TooSlow {} }

  var worst_time = i128(0)
  for asset in traces.reads {
    worst_time += longest_seek + i128(disc.transfer) * i128(catalog.assets[asset].sectors())
    if worst_time > max_time { fail TooSlow {} }
  }

  Game { catalog, traces, disc }
}

pub fn Game.reads_of(self, level: Level) -> [u32] { @traces.reads[level.start..level.end] }
