// The rules time each level by itself, but the planner numbers the reads of all the levels in one
// run. This restates the rules by those numbers, and proves that the total is the same.
import ../disc { Disc }
import ../game { Game }
import ../rules { Row, row_of, total_time }
import ../traces { Traces, end_of }

pub spec data Playback { row: Row, traces: Traces, disc: Disc }

pub spec fn playback_of(game: Game, order: [u32]) -> Playback {
  Playback { row: row_of(game.catalog, order), traces: game.traces, disc: game.disc }
}

pub spec fn Playback.asset(self, read: Int) -> u32 { @traces.reads.get(read) else 0 }

pub spec fn Playback.is_first(self, read: Int) -> Bool { read <= 0 or @traces.begins_level(read) }

// The slot whose start the head is on, just before this read.
pub spec fn Playback.head(self, read: Int) -> Int {
  if @is_first(read) { return 0 }
  @row.nearest(@asset(read - 1), @row.start(@head(read - 1))) + 1
}

pub spec fn Playback.opened(self, read: Int) -> Int {
  @row.nearest(@asset(read), @row.start(@head(read)))
}

pub spec fn Playback.is_move(self, read: Int, head: Int, slot: Int) -> Bool {
  opaque
  head == @head(read)
    and slot == @opened(read)
    and 0 <= head <= @row.order.size
    and @row.is_nearest(@asset(read), @row.start(head), slot)
}

pub spec fn Playback.time_before(self, read: Int) -> Int {
  if read <= 0 { return 0 }
  @time_before(read - 1) + @row.read_time(@disc, @asset(read - 1), @row.start(@head(read - 1)))
}

pub spec fn passes_over(from: Int, to: Int, slot: Int) -> Bool {
  min(from, to) <= slot < max(from, to)
}

// How many of the earlier reads' seeks passed over this slot.
pub spec fn Playback.crossings_before(self, read: Int, slot: Int) -> Int {
  claim if slot < 0 { result == 0 }

  if read <= 0 or slot < 0 { return 0 }
  @crossings_before(read - 1, slot) + Int(passes_over(@head(read - 1), @opened(read - 1), slot))
}

pub proof fn total_is_the_same(game: Game, order: [u32]) {
  claim total_time(game, order) == playback_of(game, order).time_before(game.traces.reads.size)

  levels_add_up(playback_of(game, order), game.traces.levels.size)
}

proof fn levels_add_up(playback: Playback, count: Int) {
  require playback.row.start(0) == 0, 0 <= count <= playback.traces.levels.size
  claim playback.time_before(end_of(playback.traces.levels, count))
    == playback.traces.levels[..count].sum(level => {
      playback.row.level_time(
        playback.disc,
        playback.traces.reads.slice(level.start, level.end) else [],
      )
    })

  if count == 0 { return }
  level = playback.traces.levels[count - 1]
  levels_add_up(playback, count - 1)
  reads_add_up(playback, count - 1, level.start, level.end)
}

proof fn reads_add_up(playback: Playback, number: Int, start: Int, end: Int) {
  require playback.row.start(0) == 0
  require playback.traces.levels.get(number) is some(level)
    and level.start == start
    and start <= end <= level.end
  claim playback.time_before(end) - playback.time_before(start)
    == playback.row.level_time(playback.disc, playback.traces.reads[start..end])
  claim if end < playback.traces.levels[number].end {
    playback.row.start(playback.head(end))
      == playback.row.head_after(playback.traces.reads[start..end])
  }

  decreases end - start

  if end > start { reads_add_up(playback, number, start, end - 1) }
}
