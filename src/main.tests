// These tests run the real main on a simulated machine.
import server/scenarios {
  CommandResult, check_all_or_nothing, check_concurrent, read_file, read_file_bytes, run_command,
  write_file,
}

// Two levels that both read the font, between assets of their own.
fn with_game(scene: fn()) {
  scenarios.run(main, autostart: false, () => {
    write_file(
      "sizes",
      "4096 cave.map\n5000 cave.ogg\n100 font\n2048 town.map\n9000 town.ogg\n0 unused\n",
    )
    write_file("assets/cave.map", "c".repeat(4096))
    write_file("assets/cave.ogg", "C".repeat(5000))
    write_file("assets/font", "f".repeat(100))
    write_file("assets/town.map", "t".repeat(2048))
    write_file("assets/town.ogg", "T".repeat(9000))
    write_file("assets/unused", "")
    write_file("cave", "cave.ogg\nfont\ncave.map\n")
    write_file("town", "town.ogg\nfont\ntown.map\n")
    scene()
  })
}

fn refusal(message: Str) -> CommandResult {
  CommandResult { exit_code: 1, stderr: "discplan: {message}\n" }
}

// A seek takes a second, crossing a sector 10 ms, and reading one 1 ms.
const drive = "--seek 1s --travel 10000000 --speed 2048000"

// The times were worked out by hand. The disc has no room to spare.
test "plan compares the load times" with scenarios {
  with_game(() => {
    expected = """
      6 assets and 0 duplicates take 14 of the disc's 14 sectors.

      level  alphabetical  seeks  planned  seeks   saved
      cave        2.086 s      2  0.006 s      0   99.7%
      town        2.147 s      2  3.217 s      3  -49.8%
      total       4.233 s      4  3.223 s      3   23.9%

      """
    expect run_command("plan sizes cave town --disc 28K {drive}")
      == CommandResult { stdout: expected }
  })
}

test "one spare sector goes to the font" with scenarios {
  with_game(() => {
    report = run_command("plan sizes cave town --disc 30K {drive}").stdout
    expect report.starts_with("6 assets and 1 duplicate take 15 of the disc's 15 sectors.\n")
    expect report.ends_with("total       4.233 s      4  1.073 s      1  74.7%\n")
  })
}

test "a disc that's a byte too small is refused" with scenarios {
  with_game(() => {
    expect run_command("plan sizes cave --disc 28671")
      == refusal("the assets and their directory need 14 sectors, and the disc has 13")
  })
}

// Assets a, b and so on take a sector each. Each level is a list of names with spaces between them.
fn with_letters(names: Str, levels: [Str], scene: fn()) {
  scenarios.run(main, autostart: false, () => {
    write_file("sizes", names.words().map(name => "2048 {name}\n").join(""))
    for number, level in levels { write_file("t{number + 1}", level.replace(" ", "\n")) }
    scene()
  })
}

test "a DVD's size can be given as it's printed" with scenarios {
  with_letters("a b", ["a b", "a b"], () => {
    expected = """
      2 assets and 0 duplicates take 3 of the disc's 2294921 sectors.

      level  alphabetical  seeks  planned  seeks  saved
      t1          0.003 s      0  0.003 s      0   0.0%
      t2          0.003 s      0  0.003 s      0   0.0%
      total       0.007 s      0  0.007 s      0   0.0%

      """
    expect run_command("plan sizes t1 t2 --disc 4.7GB") == CommandResult { stdout: expected }
  })
}

test "four sectors fit in 8KiB, but not in 8KB" with scenarios {
  with_letters("a b c", ["a b c"], () => {
    expected = """
      3 assets and 0 duplicates take 4 of the disc's 4 sectors.

      level  alphabetical  seeks  planned  seeks  saved
      t1          0.005 s      0  0.005 s      0   0.0%
      total       0.005 s      0  0.005 s      0   0.0%

      """
    expect run_command("plan sizes t1 --disc 8KiB") == CommandResult { stdout: expected }
    expect run_command("plan sizes t1 --disc 8KB")
      == refusal("the assets and their directory need 4 sectors, and the disc has 3")
  })
}

test "a speed in kb is in thousands of bytes" with scenarios {
  with_letters("a b", ["a b"], () => {
    write_file("sizes", "2048000 a\n4096000 b\n")
    expected = """
      2 assets and 0 duplicates take 3001 of the disc's 358400 sectors.

      level  alphabetical  seeks  planned  seeks  saved
      t1          3.000 s      0  3.000 s      0   0.0%
      total       3.000 s      0  3.000 s      0   0.0%

      """
    expect run_command("plan sizes t1 --disc 700M --speed 2048kb")
      == CommandResult { stdout: expected }
  })
}

test "a pack for each level is used if it's faster, and just fits" with scenarios {
  with_letters("a b c d", ["a c", "d a b"], () => {
    expected = """
      4 assets and 1 duplicate take 6 of the disc's 6 sectors.

      level  alphabetical  seeks  planned  seeks  saved
      t1          0.103 s      1  0.003 s      0  96.8%
      t2          0.205 s      2  0.105 s      1  48.8%
      total       0.308 s      3  0.108 s      1  64.9%

      """
    expect run_command("plan sizes t1 t2 --disc 12K") == CommandResult { stdout: expected }
  })
}

test "an asset that no level reads goes after the packs" with scenarios {
  with_letters("a b c d e", ["a b", "d a e"], () => {
    expected = """
      5 assets and 1 duplicate take 7 of the disc's 7 sectors.

      level  alphabetical  seeks  planned  seeks  saved
      t1          0.003 s      0  0.003 s      0   0.0%
      t2          0.305 s      3  0.105 s      1  65.6%
      total       0.308 s      3  0.108 s      1  64.9%

      """
    expect run_command("plan sizes t1 t2 --disc 14K --travel 0")
      == CommandResult { stdout: expected }
  })
}

fn with_animals(scene: fn()) {
  with_letters("a b c d", ["b a c", "d b c"], () => {
    for name in ["ant", "bee", "cat", "dog"] { write_file("assets/{name[..1]}", "{name}\n") }
    scene()
  })
}

test "build writes the packs too" with scenarios {
  with_animals(() => {
    report = """
      4 assets and 2 duplicates take 7 of the disc's 7 sectors.

      level  alphabetical  seeks  planned  seeks  saved
      t1          0.305 s      3  0.005 s      0  98.4%
      t2          0.205 s      2  0.105 s      1  48.8%
      total       0.510 s      5  0.110 s      1  78.4%

      """
    expect run_command("build assets t1 t2 --disc 14K -o game.vol")
      == CommandResult { stdout: report }

    listing = """
      sector  bytes  copies  asset
           1      4       2  b
           2      4       1  a
           3      4       2  c
           4      4       1  d
           5      4       2  b
           6      4       2  c

      """
    expect run_command("list game.vol") == CommandResult { stdout: listing }
  })
}

test "an option that's out of range is refused" with scenarios {
  option = each("--disc 0", "--disc 8T", "--disc big", "--speed 0", "--seek=-1s", "--travel -1")
  with_game(() => {
    expect run_command("plan sizes cave {option}").exit_code == 2
  })
}

// With no reads, this used to overflow in the planner.
test "a drive that's too slow is refused, even if nothing is read" with scenarios {
  with_game(() => {
    write_file("empty", "")
    expect run_command("plan sizes {each("cave", "empty")} --travel {Int.max_value()}")
      == refusal("with this drive, the load times could add up to more than 36 years")
  })
}

test "a trace may come from Windows" with scenarios {
  with_game(() => {
    expected = run_command("plan sizes cave")
    write_file("cave", "\u{feff}cave.ogg\r\nfont\r\ncave.map\r\n")
    expect run_command("plan sizes cave") == expected
  })
}

test "a mistake in the input names its file and line" with scenarios {
  with_game(() => {
    write_file("typo", "font\nfnot\n")
    expect run_command("plan sizes typo") == refusal("typo: line 2: there's no asset named fnot")
    expect run_command("plan cave town")
      == refusal("cave: line 1: expected a size in bytes (under 8 TiB), a space and a name")
    write_file("twice", "1 font\n2 font\n")
    expect run_command("plan twice cave") == refusal("twice: font is listed twice")
    expect run_command("plan sizes nowhere") == refusal("nowhere: no such file or folder")
    expect run_command("plan sizes").exit_code == 2
  })
}

test "build follows the plan, and can fill the disc exactly" with scenarios {
  with_game(() => {
    expect run_command("build assets cave town --disc 30K -o game.vol")
      == run_command("plan sizes cave town --disc 30K")

    volume = read_file_bytes("game.vol") else panic("no volume")
    expect volume.size == 30 * 1024
    expect List.filled_by(15, sector => volume[sector * 2048]) == "DCCCfccTTTTTft\0".bytes
  })
}

test "a build that's refused leaves the last volume" with scenarios {
  with_game(() => {
    write_file("game.vol", "old")
    expect run_command("build assets cave --disc 8K -o game.vol").exit_code == 1
    expect run_command("build assets sizes -o game.vol").exit_code == 1
    expect read_file("game.vol") == "old"
  })
}

test "a volume can't overwrite an input, or become an asset" with scenarios {
  out = each("town", "./town", "assets/font", "assets/game.vol")
  with_game(() => {
    before = read_file(out.trim_prefix("./"))
    expect run_command("build assets cave town -o {out}")
      == refusal("{out}: the volume can't be a trace, or be among the assets")
    expect read_file(out.trim_prefix("./")) == before
  })
}

test "a volume never goes into the part of a sector that ends the disc" with scenarios {
  with_game(() => {
    expect run_command("build assets cave town --disc 30719 -o game.vol").exit_code == 0
    expect read_file_bytes("game.vol")?.size == 14 * 2048
  })
}

test "whatever fails, the volume is the old one or the new one" with scenarios {
  with_game(() => {
    expect run_command("build assets cave -o game.vol").exit_code == 0
    check_all_or_nothing("build assets cave town -o game.vol")
  })
}

test "two builds at once act as if one ran after the other" with scenarios {
  with_game(
    () => check_concurrent("build assets cave -o game.vol", "build assets town -o game.vol")
  )
}

// The volume has the font at sectors 4 and 12, and is 15 sectors long.
fn with_volume(scene: fn(List<u8>)) {
  with_game(() => {
    expect run_command("build assets cave town -o game.vol").exit_code == 0
    scene(read_file_bytes("game.vol") else panic("no volume"))
  })
}

test "read opens the copy that's nearest the head" with scenarios {
  with_volume(_ => {
    for (head, sector) in [(0, 4), (7, 4), (8, 12), (99, 12)] {
      expect run_command("read game.vol font --head {head}") == CommandResult {
        stdout: "f".repeat(100),
        stderr: "reading the copy at sector {sector}\n",
      }
    }

    expect run_command("read game.vol town.ogg").stdout == "T".repeat(9000)
    expect run_command("read game.vol unused")
      == CommandResult { stderr: "reading the copy at sector 14\n" }
    expect run_command("read game.vol fnot") == refusal("game.vol: there's no asset named fnot")
  })
}

test "check finds a copy that differs, and read really uses that copy" with scenarios {
  with_volume(good => {
    expect run_command("check game.vol").exit_code == 0

    var bytes = good
    bytes[12 * 2048 + 99] = '!'
    write_file("game.vol", bytes)
    expect run_command("check game.vol")
      == refusal("game.vol: the copies of font at sectors 4 and 12 differ")
    expect run_command("read game.vol font --head 7").stdout.ends_with("ff")
    expect run_command("read game.vol font --head 8").stdout.ends_with("f!")
  })
}

test "a damaged volume is refused" with scenarios {
  with_volume(good => {
    write_file("short", good[..good.size - 1])
    expect run_command("check short")
      == refusal("short: it has 30719 bytes, but its directory describes 15 sectors")
    write_file("stub", good[..100])
    expect run_command("check stub") == refusal("stub: its directory is cut short")
    expect run_command("check assets/font") == refusal("assets/font: it isn't a volume")
    expect run_command("check assets/unused") == refusal("assets/unused: it isn't a volume")
  })
}

test "the volume's list is the plan's" with scenarios {
  with_volume(_ => {
    expected = """
      sector  bytes  copies  asset
           1   5000       1  cave.ogg
           4    100       2  font
           5   4096       1  cave.map
           7   9000       1  town.ogg
          12    100       2  font
          13   2048       1  town.map
          14      0       1  unused

      """
    expect run_command("list game.vol") == CommandResult { stdout: expected }
    expect run_command("plan sizes cave town --list") == CommandResult { stdout: expected }
  })
}

test "the volume gives the times that were planned, and can time new traces" with scenarios {
  with_volume(_ => {
    planned = run_command("plan sizes cave town {drive}").stdout
    (_, times) = planned.cut_text("\n\n")
    expect run_command("replay game.vol cave town {drive}").stdout == times

    write_file("menu", "font\n")
    expect run_command("replay game.vol menu {drive}").stdout
      .ends_with("total       1.051 s      1  1.031 s      1   1.9%\n")
  })
}

test "a volume whose directory takes several sectors reads back" with scenarios {
  with_game(() => {
    // These sort last, and add 6,380 bytes to the directory, which then takes four sectors.
    for i in 100..129 { write_file("assets/{"z".repeat(201)}{i}", "extra {i}") }

    expect run_command("build assets cave town -o game.vol").exit_code == 0
    expect run_command("check game.vol").exit_code == 0
    for (head, sector) in [(0, 7), (10, 7), (11, 15)] {
      expect run_command("read game.vol font --head {head}") == CommandResult {
        stdout: "f".repeat(100),
        stderr: "reading the copy at sector {sector}\n",
      }
    }

    expect run_command("read game.vol {"z".repeat(201)}128").stdout == "extra 128"
    expect run_command("list game.vol").stdout.lines()[1] == "     4   5000       1  cave.ogg"
  })
}

// ## Limits

fn missed(stdout: Str, complaints: [Str]) -> CommandResult {
  CommandResult {
    exit_code: 3,
    stdout,
    stderr: complaints.map(line => "discplan: {line}\n").join(""),
  }
}

test "the longest name gives a trace its limit, and the duplicates follow" with scenarios {
  with_letters("a b c d", [], () => {
    write_file("lv/t1", "a\nc\n")
    write_file("lv/t2", "d\na\nb\n")
    write_file("limits", "103ms lv/t2\r\n\r\n2ms lv/\r\n")
    expected = """
      4 assets and 1 duplicate take 6 of the disc's 6 sectors.

      level  alphabetical  seeks  planned  seeks  saved    limit  over
      lv/t1       0.102 s      1  0.002 s      0  98.0%  0.002 s     -
      lv/t2       0.203 s      2  0.103 s      1  49.3%  0.103 s     -
      total       0.305 s      3  0.105 s      1  65.6%        -     -

      """
    options = "--disc 12K --travel 0 --speed 2048000 --limit 1ms --limits limits"
    expect run_command("plan sizes lv/t1 lv/t2 {options}") == CommandResult { stdout: expected }
  })
}

test "the total may be longer than the packs', to meet a limit" with scenarios {
  with_letters("a b c d", ["a c", "d a b"], () => {
    write_file("limits", "50ms t2\n")
    expected = """
      4 assets and 0 duplicates take 5 of the disc's 6 sectors.

      level  alphabetical  seeks  planned  seeks   saved    limit  over
      t1          0.103 s      1  0.203 s      2  -96.8%        -     -
      t2          0.205 s      2  0.005 s      0   97.6%  0.050 s     -
      total       0.308 s      3  0.208 s      2   32.4%        -     -

      """
    expect run_command("plan sizes t1 t2 --disc 12K --limits limits")
      == CommandResult { stdout: expected }
  })
}

test "a limit is missed if meeting it would be slower than alphabetical order" with scenarios {
  with_letters("a b c", ["a b c", "a b c", "c b a"], () => {
    write_file("limits", "50ms t3\n")
    expected = """
      3 assets and 0 duplicates take 4 of the disc's 4 sectors.

      level  alphabetical  seeks  planned  seeks  saved    limit     over
      t1          0.005 s      0  0.005 s      0   0.0%        -        -
      t2          0.005 s      0  0.005 s      0   0.0%        -        -
      t3          0.305 s      3  0.305 s      3   0.0%  0.050 s  0.256 s
      total       0.315 s      3  0.315 s      3   0.0%        -  0.256 s

      """
    complaint = "t3 is 0.256 s over its limit of 0.050 s"
    command = "plan sizes t1 t2 t3 --disc 8K"
    expect run_command("{command} --limits limits") == missed(expected, [complaint])
    expect run_command("{command} --limits limits --list")
      == missed(run_command("{command} --list").stdout, [complaint])
  })
}

// With no seeks, the level takes exactly 2 ms. It has one of a second.
test "a limit is met, or impossible, by the exact time" with scenarios {
  with_letters("a", ["a a"], () => {
    command = "plan sizes t1 --disc 4K --seek 1s --travel 0 --speed 2048000"
    expect run_command("{command} --limit 1002ms").exit_code == 0
    expect run_command("{command} --limit 1001999us").stderr
      == "discplan: t1 is 0.001 s over its limit of 1.002 s\n"
    expect run_command("{command} --limit 2ms").stderr
      == "discplan: t1 is 1.000 s over its limit of 0.002 s\n"
    expect run_command("{command} --limit 1999us").stderr.contains("impossible")
  })
}

test "a trace that's named twice counts twice" with scenarios {
  with_letters("a", ["a"], () => {
    result = run_command("plan sizes t1 t1 --limit 0s --speed 2048000")
    expect result.stdout.ends_with("-  0.002 s\n") and result.stderr.lines().size == 2
  })
}

test "an empty file of limits still adds the columns" with scenarios {
  with_letters("a", ["a"], () => {
    write_file("limits", "\u{feff}\r\n")
    expect run_command("plan sizes t1 --limits limits").stdout
      .ends_with("total       0.002 s      0  0.002 s      0   0.0%      -     -\n")
  })
}

test "a limit is written and bounded like a seek" with scenarios {
  time = each("0", "1h", "1m30s", "1.5s", "PT5M", "2000ns", "1500ns", "5", "-1s", "3601s", "")
  with_letters("a", [""], () => {
    write_file("limits", "{time} t1\n")
    code = run_command("plan sizes t1 --seek={time}").exit_code
    expect run_command("plan sizes t1 --limit={time}").exit_code == code
    expect run_command("plan sizes t1 --limits limits").exit_code == if code == 0 { 0 } else { 1 }
  })
}

fn with_town(scene: fn()) {
  scenarios.run(main, autostart: false, () => {
    for name in ["ant", "bee", "cat"] { write_file("assets/{name[..1]}", "{name}\n") }
    write_file("town/take1", "b\na\n")
    write_file("town/take2", "b\na\n")
    write_file("cave", "c\na\n")
    write_file("limits", "150ms town/\n")
    scene()
  })
}

const build_town = "build assets town/take1 town/take2 cave --disc 10K"

test "a mistake in the limits names their file and line" with scenarios {
  with_town(() => {
    write_file("sizes", "2048 a\n2048 b\n")
    for (text, problem) in [
      ("20s town/\n20s town\n", "line 2: town covers no trace"),
      ("20s town/\n\n1s town/\n", "line 3: town/ is listed twice"),
      ("20 town/", "line 1: expected a time from 0s to 1h, a space and a trace's name"),
    ] {
      write_file("limits", text)
      expect run_command("plan sizes town/take1 --limits limits") == refusal("limits: {problem}")
    }

    expect run_command("plan sizes town/take1 --limits nowhere")
      == refusal("nowhere: no such file or folder")
  })
}

test "a build meets its limits, and so does a replay of its volume" with scenarios {
  with_town(() => {
    times = """
      level       alphabetical  seeks  planned  seeks  saved    limit  over
      town/take1       0.203 s      2  0.103 s      1  49.2%  0.150 s     -
      town/take2       0.203 s      2  0.103 s      1  49.2%  0.150 s     -
      cave             0.203 s      2  0.003 s      0  98.4%  0.050 s     -
      total            0.610 s      6  0.210 s      2  65.6%        -     -

      """
    summary = "3 assets and 1 duplicate take 5 of the disc's 5 sectors.\n"
    options = "--limit 50ms --limits limits"
    expect run_command("{build_town} {options} -o game.vol")
      == CommandResult { stdout: "{summary}\n{times}" }
    expect run_command("replay game.vol town/take1 town/take2 cave {options}")
      == CommandResult { stdout: times }
  })
}

test "a build that misses a limit writes no volume" with scenarios {
  with_town(() => {
    expected = """
      3 assets and 1 duplicate take 5 of the disc's 5 sectors.

      level       alphabetical  seeks  planned  seeks  saved    limit     over
      town/take1       0.203 s      2  0.003 s      0  98.4%  0.003 s  0.001 s
      town/take2       0.203 s      2  0.003 s      0  98.4%  0.003 s  0.001 s
      cave             0.203 s      2  0.103 s      1  49.2%  0.003 s  0.101 s
      total            0.610 s      6  0.110 s      1  82.0%        -  0.102 s

      """
    why = "of 0.003 s, which is impossible: it would be 0.001 s over even with no seeks"
    outcome = missed(expected, [
      "town/take1 is 0.001 s over its limit {why}",
      "town/take2 is 0.001 s over its limit {why}",
      "cave is 0.101 s over its limit {why}",
    ])
    expect run_command("{build_town} --limit 3ms -o game.vol") == outcome
    expect read_file("game.vol") is none

    write_file("game.vol", "old")
    expect run_command("{build_town} --limit 3ms -o game.vol") == outcome
    expect read_file("game.vol") == "old"
  })
}

test "a volume can't replace the file of limits" with scenarios {
  out = each("limits", "./limits")
  with_town(() => {
    expect run_command("{build_town} --limits limits -o {out}")
      == refusal("{out}: the volume can't be the file of limits")
    expect read_file("limits") == "150ms town/\n"
  })
}

test "replay judges the volume as it is" with scenarios {
  with_town(() => {
    expect run_command("{build_town} --limit 50ms --limits limits -o game.vol").exit_code == 0
    expected = """
      level       alphabetical  seeks  planned  seeks  saved    limit     over
      town/take1       0.203 s      2  0.103 s      1  49.2%  0.150 s        -
      town/take2       0.203 s      2  0.103 s      1  49.2%  0.150 s        -
      cave             0.203 s      2  0.003 s      0  98.4%  0.003 s  0.001 s
      total            0.610 s      6  0.210 s      2  65.6%        -  0.001 s

      """
    command = "replay game.vol town/take1 town/take2 cave --limits limits"
    why = "which is impossible: it would be 0.001 s over even with no seeks"
    expect run_command("{command} --limit 3333us")
      == missed(expected, ["cave is 0.001 s over its limit of 0.003 s, {why}"])
    expect run_command("{command} --limit 3334us").exit_code == 0
  })
}

// ## Blocks

// On this drive, a seek across 15 sectors is within the 36 years, but one across 16 isn't.
const slowest_travel = (1 << 60) / 15 - 100_000_000

const volume_commands: List<Text> = [
  "list game.vol",
  "check game.vol",
  "read game.vol font --head 7",
  "read game.vol font --head 20",
  "read game.vol unused",
  "replay game.vol cave town",
  "replay game.vol cave town --limit 50ms",
  "replay game.vol empty --travel {slowest_travel}",
]

test "zeros that were added by hand change no answer" with scenarios {
  zeros = List.filled(each(1, 17, 511) * 2048, u8(0))
  with_volume(good => {
    write_file("empty", "")
    expected = volume_commands.map(command => run_command(command))
    expect expected.map(answer => answer.exit_code) == [0, 0, 0, 0, 0, 0, 3, 0]

    write_file("game.vol", good + zeros)
    expect volume_commands.map(command => run_command(command)) == expected
  })
}

test "every command refuses anything else after the last copy" with scenarios {
  (size, last, problem) = each(
    (100, 0, "it has 30820 bytes, but its directory describes 15 sectors"),
    (1 << 20, 0, "it has 1079296 bytes, but its directory describes 15 sectors"),
    (
      4096,
      1,
      "it has 34816 bytes, but its directory describes 15 sectors, and the rest isn't all zeros",
    ),
  )
  with_volume(good => {
    write_file("game.vol", good + List.filled(size - 1, u8(0)) + [u8(last)])
    for command in volume_commands {
      expect run_command(command) == refusal("game.vol: {problem}")
    }
  })
}

test "plan counts the zeros among the volume's sectors" with scenarios {
  (options, share) = each(
    ("--disc 4.7GB --block 32K", "32 of the disc's 2294921"),
    ("--block 12K", "18 of the disc's 358400"),
    ("--block 34K", "34 of the disc's 358400"),
    ("--block 2K", "18 of the disc's 358400"),
    ("--block 1M --disc 1M", "512 of the disc's 512"),
  )
  with_letters("a b", ["a b"], () => {
    write_file("sizes", "2048 a\n30721 b\n")
    expected = """
      2 assets and 0 duplicates take {share} sectors.

      level  alphabetical  seeks  planned  seeks  saved
      t1          0.028 s      0  0.028 s      0   0.0%
      total       0.028 s      0  0.028 s      0   0.0%

      """
    expect run_command("plan sizes t1 {options}") == CommandResult { stdout: expected }
    expect run_command("plan sizes t1 {options} --list") == run_command("plan sizes t1 --list")
  })
}

test "any other size of block is a wrong command line" with scenarios {
  size = each("32KB", "0", "1K", "3K", "1026K", "2M", "big")
  command = each("plan sizes cave", "build assets cave -o game.vol")
  with_game(() => {
    result = run_command("{command} --block {size}")
    expect result.exit_code == 2 and result.stdout == ""
    expect result.stderr.contains("--block has to be a multiple of 2K, from 2K to 1M")
  })
}

test "the commands that read a volume don't take a block" with scenarios {
  with_volume(_ => {
    for command in volume_commands { expect run_command("{command} --block 2K").exit_code == 2 }
  })
}

// With its duplicate, the volume fills the disc's 15 sectors. It would take 14 without it.
test "a plan is refused if its zeros would run off the disc" with scenarios {
  with_game(() => {
    command = "plan sizes cave town {each("", "--list", "--limit 1ms")} --disc 30K"
    expect run_command("{command} --block 4K") == refusal(
      "in whole blocks the volume needs 16 sectors, and the disc has 15. "
        + "To plan for only its whole blocks, give --disc 28K"
    )
    expect run_command("{command} --block 32K")
      == refusal("in whole blocks the volume needs 16 sectors, and the disc has 15")
    expect run_command("plan sizes cave town --disc 28K --block 4K").stdout
      .starts_with("6 assets and 0 duplicates take 14 of the disc's 14 sectors.\n")
  })
}

test "a volume that's built with a block reads back" with scenarios {
  with_animals(() => {
    report = """
      4 assets and 2 duplicates take 16 of the disc's 32 sectors.

      level  alphabetical  seeks  planned  seeks  saved
      t1          0.305 s      3  0.005 s      0  98.4%
      t2          0.205 s      2  0.105 s      1  48.8%
      total       0.510 s      5  0.110 s      1  78.4%

      """
    expect run_command("build assets t1 t2 --disc 64K --block 32K -o game.vol")
      == CommandResult { stdout: report }

    listing = """
      sector  bytes  copies  asset
           1      4       2  b
           2      4       1  a
           3      4       2  c
           4      4       1  d
           5      4       2  b
           6      4       2  c

      """
    expect run_command("list game.vol") == CommandResult { stdout: listing }
    expect run_command("read game.vol c --head 15")
      == CommandResult { stdout: "cat\n", stderr: "reading the copy at sector 6\n" }

    times = """
      level  alphabetical  seeks  planned  seeks  saved    limit  over
      t1          0.305 s      3  0.005 s      0  98.4%  0.110 s     -
      t2          0.205 s      2  0.105 s      1  48.8%  0.110 s     -
      total       0.510 s      5  0.110 s      1  78.4%        -     -

      """
    expect run_command("replay game.vol t1 t2 --limit 110ms") == CommandResult { stdout: times }
    expect run_command("check game.vol")
      == CommandResult { stdout: "The directory is sound, and each asset's copies are the same.\n" }
  })
}

// Without its padding, the volume takes 7 sectors.
test "build pads the usual volume if that fits, and else leaves the last one" with scenarios {
  disc = each(7, 8, 9, 512)
  (block, padded) = each((1, 7), (2, 8), (3, 9), (7, 7), (512, 512))
  with_animals(() => {
    options = "t1 t2 --disc {disc * 2}K"
    expect run_command("build assets {options} -o game.vol").exit_code == 0
    usual = read_file_bytes("game.vol") else panic("no volume")

    result = run_command("build assets {options} --block {block * 2}K -o game.vol")
    expect result == run_command("plan sizes {options} --block {block * 2}K")
    expect result.exit_code == if padded <= disc { 0 } else { 1 }
    zeros = if padded <= disc { (padded - 7) * 2048 } else { 0 }
    expect read_file_bytes("game.vol") == usual + List.filled(zeros, u8(0))
  })
}

test "a build that misses a limit still counts its zeros" with scenarios {
  with_animals(() => {
    result = run_command("build assets t1 t2 --block 32K --limit 1ms -o game.vol")
    expect result.exit_code == 3 and result.stdout.contains(" take 16 of ")
    expect read_file("game.vol") is none
  })
}

test "whatever fails, a padded volume is the old one or the new one" with scenarios {
  with_animals(() => {
    expect run_command("build assets t1 t2 -o game.vol").exit_code == 0
    check_all_or_nothing("build assets t1 t2 --block 32K -o game.vol")
  })
}
