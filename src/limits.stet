// How long each level may take to load.
import cli
import ./disc { Nanoseconds }
import ./traces { Level }

// A time that the user gives, for a seek or as a limit.
pub type GivenTime = Duration where 0s <= it <= 1h, "has to be from 0s to 1h"

pub data Limits {
  times: List<Nanoseconds?>,  // one for each level, in the order of the traces
  are_given: Bool,            // whether either option was used, even if it gave no level a limit
}

pub data BadLimit { line: Int, problem: Problem }
pub type Problem = malformed | repeated(Text) | covers_nothing(Text)

BadLimit is Shown {
  fn text(self) -> Text {
    match @problem {
      :malformed => "line {@line}: expected a time from 0s to 1h, a space and a trace's name"
      :repeated(name) => "line {@line}: {name} is listed twice"
      :covers_nothing(name) => "line {@line}: {name} covers no trace"
    }
  }
}

// The same limit for every level, or none for any.
pub fn common_limits(levels: [Level], common: GivenTime?) -> Limits {
  Limits { times: levels.map(_ => nanoseconds(common)), are_given: common is not none }
}

// Reads lines such as "20s levels/cave.txt" or "1.5s menus/", and skips blank ones. The longest
// name that covers a level gives its limit, and `common` is for the levels that none covers.
pub fn parse_limits(text: Str, levels: [Level], common: GivenTime?) -> Limits {
  known = Set.of(levels.flat_map(level => covering_names(level.name)))
  var named = Map<Text, GivenTime>()
  for index, line in text.lines() {
    if line.is_blank() { continue }
    (limit, name) = parse_line(line) else fail BadLimit { line: index + 1, problem: :malformed }
    if named.has(name) { fail BadLimit { line: index + 1, problem: :repeated(name) } }
    if not known.has(name) {
      fail BadLimit { line: index + 1, problem: :covers_nothing(name) }
    }

    named[name] = limit
  }

  var times = List<Nanoseconds?>()
  for level in levels {
    var limit = common
    for name in covering_names(level.name) {
      if named.get(name) is some(longer) { limit = longer }
    }

    times.push(nanoseconds(limit))
  }

  Limits { times, are_given: true }
}

fn nanoseconds(limit: GivenTime?) -> Nanoseconds? { (try limit).micros() * 1000 }

fn parse_line(line: Str) -> (GivenTime, Str)? {
  (written, some(name)) = line.cut(' ') else return none
  if name.is_empty() { return none }
  option = cli.parse<TimeOption>("discplan", ["--time={written}"]) catch _ { return none }
  (option.time, name)
}

// A line's time is read as an option, so that it's written just as --seek is. time.parse_duration
// would also take a fraction of a microsecond, and round it down.
data TimeOption { time: GivenTime }

TimeOption is cli.Cli

// The names that would cover this trace, shortest first.
fn covering_names(trace: Str) -> List<Text> {
  var names = List<Text>()
  for at, byte in trace.bytes {
    if byte == '/' { names.push(trace[..at + 1]) }
  }

  names.push(trace)
  names
}
