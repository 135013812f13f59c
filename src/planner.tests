import random
import ./catalog { parse_sizes }
import ./disc { Disc, Sectors }
import ./model {
  Loop, Sample, busy_sample, model_packs, model_sectors, model_time, model_volume_sectors,
  model_worth, plain_order, wide_game, with_spare,
}
import ./replay { load_level, load_time }
import ./traces { Traces, parse_trace }

// Each level is a list of names with spaces between them.
fn game_of(sizes: Str, levels: [Str], sectors: Sectors) -> Game {
  catalog = parse_sizes(sizes)
  var traces = Traces()
  for level in levels {
    traces.add("level", parse_trace(level.replace(" ", "\n"), catalog))
  }

  Game(catalog, traces, Disc { sectors, seek: 1000, travel: 1, transfer: 1 })
}

fn planned_names(game: Game) -> Text {
  plan(game).order.map(asset => game.catalog.assets[asset].name).join(" ")
}

test "the assets have to fit, with their directory" {
  sizes = "2049 a\n1 b"
  expect planned_names(game_of(sizes, ["b a"], 4)) == "b a"
  expect plan(game_of(sizes, ["b a"], 3)) fails DoesNotFit { needed: 4, available: 3 }
}

test "alphabetical order is kept if the chains would be slower" {
  // The chain is b a, but most levels start with a, which is best left under the head.
  expect planned_names(game_of("1 a\n1 b", ["b a", "a", "a", "a"], 3)) == "a b"
}

test "a game may have no assets or no reads" {
  expect planned_names(game_of("", [""], 1)) == ""
  expect planned_names(game_of("1 b\n1 a", [""], 9)) == "a b"
}

test "an asset that two levels share is copied into each, if there's room" {
  sizes = "1 a\n1 b\n1 c\n1 d\n1 x"
  levels: List<Str> = ["a x b", "c x d"]
  expect planned_names(game_of(sizes, levels, 6)) == "a x b c d"
  expect planned_names(game_of(sizes, levels, each(7, 1000))) == "a x b c x d"
}

test "a shared run is copied whole" {
  game = game_of("1 a\n1 b\n1 c\n1 d\n1 x\n1 y\n1 z", ["a x y z b", "c x y z d"], 11)
  expect planned_names(game) == "a x y z b c x y z d"
}

test "an asset that's read twice in a row is copied, if there's room" {
  expect planned_names(game_of("1 a\n1 b", ["a a b"], 1000)) == "a a b"
}

test "with room to spare, a level that repeats any stretch needs no seek" (level: Loop) {
  game = level.game()
  expect load_level(plan(game), game.traces.reads).seeks == 0
}

test "scarce space goes to small assets before a large one" {
  sizes = "1 a\n1 b\n1 c\n1 d\n1 e\n1 f\n1 g\n1 h\n4096 large\n1 x\n1 y"
  levels: List<Str> = ["a large x y b", "c large d", "e x f", "g y h"]
  expect planned_names(game_of(sizes, levels, 15)) == "a large x y b c d e x f g y h"
}

test "scarce space goes to the copy that's read the most" {
  sizes = "1 a\n1 b\n1 c\n1 d\n1 e\n1 f\n1 x\n1 y"
  levels: List<Str> = ["a x y b", "a x y b", "a x y b", "c x d", "e y f", "e y f"]
  expect planned_names(game_of(sizes, levels, 10)) == "a x y b c d e y f"
}

test "scarce space doesn't go to an asset just because one level keeps repeating it" {
  // A copy of r would save one seek, and a copy of x would save two in each of two levels.
  sizes = "1 a\n1 b\n1 c\n1 d\n4096 r\n4096 x"
  repeats = "r ".repeat(20)
  levels: List<Str> = ["a x b", "a x b", "a x b", "c x d", "c x d", repeats]
  expect planned_names(game_of(sizes, levels, 11)) == "a x b c x d r"
}

test "a copy's entry in the directory has to fit too" {
  // With five copies, these names fill the directory's first sector exactly.
  x = "x".repeat(1936)
  sizes = "1 a\n1 b\n1 c\n1 d\n1 {x}"
  (first, second) = ("a {x} b", "c {x} d")
  expect plan(game_of(sizes, [first, second], each(6, 7))).order.size == 5
  expect plan(game_of(sizes, [first, second], 8)).order.size == 6
}

test "a run that's too long for the disc doesn't hide a shorter one that fits" {
  expect planned_names(game_of("1 a", ["a a a"], 3)) == "a a"
}

test "a repeated stretch is copied as many times as there's room for" (level: Loop, spare: u8) {
  game = with_spare(level.game(), spare)
  copies = spare / level.stretch().sum(asset => model_sectors(game, asset))
  expect load_level(plan(game), game.traces.reads).seeks == max(level.times - 1 - copies, 0)
}

// Plans the game with this many sectors to spare, and returns how many duplicates it made.
fn check_rules(roomy: Game, spare: Int) -> Int {
  game = with_spare(roomy, spare)
  plain = plain_order(game)
  order = plan(game).order

  expect model_volume_sectors(game, order) <= game.disc.sectors
  for asset in plain { expect order.has(asset) }
  expect model_time(game, order) <= model_time(game, plain)
  packs = model_packs(game)
  if model_volume_sectors(game, packs) <= game.disc.sectors {
    expect model_time(game, order) <= model_time(game, packs)
  }

  for slot in 0..order.size {
    if model_worth(game, order, slot) is some(saving) { expect saving > 0 }
  }

  order.size - plain.size
}

test "a plan keeps the rules, by the model" (sample: Sample, spare: u8) {
  _ = check_rules(sample.game(), spare)
}

test "it keeps them when many duplicates compete" {
  for seed in 0..200 {
    var rng = random.new(seed)
    _ = check_rules(busy_sample(edit rng).game(), rng.below(80))
  }
}

test "it keeps them with dozens of assets, and a directory of several sectors" {
  set_time_limit(120s)
  var duplicates = 0
  for seed in 0..30 {
    var rng = random.new(seed)
    duplicates += check_rules(wide_game(edit rng), rng.below(120))
  }

  expect duplicates > 300
}

test "it keeps them when the packs just fit, or just don't" {
  set_time_limit(120s)
  for seed in 0..200 {
    var rng = random.new(seed)
    game = if seed < 15 { wide_game(edit rng) } else { busy_sample(edit rng).game() }
    spare =
      model_volume_sectors(game, model_packs(game)) - model_volume_sectors(game, plain_order(game))
    _ = check_rules(game, spare)
    if spare > 0 { _ = check_rules(game, spare - 1) }
  }
}

// Each pass weighs every copy, so their number decides how long planning takes.
test "the packs' waste goes in a few passes, even if levels read the same assets in any order" {
  set_time_limit(120s)
  var rng = random.new(1), names = List.filled_by(1000, asset => "{asset}"), levels = List<Text>()
  sizes = names.map(name => "1 {name}").join("\n")
  for _ in 0..25 {
    rng.shuffle(edit names)
    levels.push(names.join(" "))
  }

  game = game_of(sizes, levels.map(level => level[..]), 60_000)
  var best = timed(game, Layout(game.catalog, packed_order(game))), passes = 0
  while sweep_useless_copies(game, edit best) { passes += 1 }
  expect passes <= 20
}

test "no time overflows on the slowest drive that's accepted" {
  for seed in 0..50 {
    var rng = random.new(seed)
    game = busy_sample(edit rng).game(100)
    per_read = (1 << 60) / max(game.traces.reads.size, 1)
    for (seek, travel) in [(per_read, 0), (0, per_read / 100), (per_read / 2, per_read / 200)] {
      slow = Game(game.catalog, game.traces, Disc { sectors: 100, seek, travel, transfer: 0 })
      expect load_time(slow, plan(slow)) <= load_time(slow, alphabetical(slow.catalog))
    }
  }
}
