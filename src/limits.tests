// Each trace's limit in milliseconds, or -1 if it has none.
fn limits_of(text: Str, names: [Str], common: GivenTime? = none) -> List<Int> {
  levels = names.map(name => Level { name, start: 0, end: 0 })
  parse_limits(text, levels, common).times.map(limit => limit.map(ns => ns / 1_000_000) else -1)
}

test "the longest name wins, even if it's looser, and then the common limit" {
  text = "3s lv/a/x\r\n\r\n1s lv/\n2s lv/a/"
  names: List<Str> = ["lv/a/x", "lv/a/xy", "lv/ab", "lvx", "lv/a/x"]
  expect limits_of(text, names) == [3000, 2000, 1000, -1, 3000]
  expect limits_of(text, names, 5ms) == [3000, 2000, 1000, 5, 3000]
  expect limits_of("", ["a"]) == [-1]
}

test "a name may have spaces, or lose to a longer one for all of its traces" {
  expect limits_of("1h the cave \n0s /\n1m30s /a", ["the cave ", "/a"]) == [3_600_000, 90_000]
}

test "a bad line is refused, with its number" {
  line = each("1s", "1s ", "a", "5 a", " 1s a", "1s\ta", "-1s a", "3601s a", "1500ns a")
  expect limits_of("\n{line}\n", ["a"]) fails BadLimit { line: 2, problem: :malformed }
}

test "a repeated name is refused, even with the same time" {
  expect limits_of("1s a\n\n1s a", ["a"]) fails BadLimit { line: 3, problem: :repeated("a") }
}

test "a name that covers no trace is refused" {
  name = each("lv", "lv/a/", "./lv/a", "v/", "LV/a", " lv/a", "lv/a ", "a")
  expect limits_of("1s lv/\n1s {name}\nnonsense", ["lv/a"]) fails BadLimit {
    line: 2,
    problem: :covers_nothing(_),
  }
}

type Letter = a | b | slash

fn spelled(letters: [Letter]) -> Text {
  "a" + letters.first_items(4)
    .map(letter => if letter is :slash { "/" } else { letter.name })
    .join("")
}

test "agrees with a search of every line" (traces: List<List<Letter>>, lines: List<List<Letter>>) {
  names = traces.map(letters => spelled(letters))
  var listed = List<Text>(), expected = List.filled(names.size, -1)
  for name in lines.map(letters => spelled(letters)).sorted_by(name => name.size) {
    if listed.has(name) { continue }
    for number, trace in names {
      if trace == name or (name.ends_with("/") and trace.starts_with(name)) {
        listed.push_unique(name)
        expected[number] = listed.size
      }
    }
  }

  text = List.filled_by(listed.size, at => "{at + 1}ms {listed[at]}").reversed().join("\n")
  expect limits_of(text, names.map(name => name[..])) == expected
}
