#!/usr/bin/env python3
"""Plans games of a real size, and judges the layouts with a replay that's written here."""
import bisect
import os
import random
import subprocess


def add_asset(rng, sizes, typical):
    name = f"{rng.getrandbits(32):08x}-{len(sizes)}"
    sizes[name] = int(typical * rng.lognormvariate(0, 1.2))
    return name


def make_game(rng, level_count, bundle_count, bundles_per_level):
    """Each level has 150 assets of its own, and reads shared bundles, some far more than others."""
    sizes = {}
    bundles = [
        [add_asset(rng, sizes, 8000) for _ in range(rng.choice([1, 1, 2, 3, 5]))]
        for _ in range(bundle_count)
    ]
    popularity = [(rank + 1) ** -0.8 for rank in range(bundle_count)]
    levels = []
    for _ in range(level_count):
        parts = [[add_asset(rng, sizes, 36000)] for _ in range(150)]
        parts += rng.choices(bundles, popularity, k=bundles_per_level)
        rng.shuffle(parts)
        levels.append([name for part in parts for name in part])
    return sizes, levels


def make_tangled_game(rng, own_count):
    """Each of 40 levels reads 800 of the same 2,000 assets, in any order, and a few of its own."""
    sizes = {}
    shared = [add_asset(rng, sizes, 8000) for _ in range(2000)]
    levels = []
    for _ in range(40):
        level = [add_asset(rng, sizes, 16000) for _ in range(own_count)] + rng.sample(shared, 800)
        rng.shuffle(level)
        levels.append(level)
    return sizes, levels


def make_shuffled_game(rng, asset_count, size, level_count, reads_per_level):
    """The assets are all one size, and each level reads some of them in any order."""
    sizes = {f"a{number:05}": size for number in range(asset_count)}
    return sizes, [rng.sample(list(sizes), reads_per_level) for _ in range(level_count)]


def plan(sizes, levels, disc_mb, travel, seconds):
    """Returns the first copy's sector, and the names in their order on the disc."""
    with open("sizes", "w") as file:
        file.writelines(f"{size} {name}\n" for name, size in sizes.items())
    traces = [f"level{number}" for number in range(len(levels))]
    for trace, level in zip(traces, levels):
        with open(trace, "w") as file:
            file.write("\n".join(level))

    options = ["--list", f"--disc={disc_mb}M", f"--travel={travel}"]
    command = [os.environ["PROGRAM"], "plan", "sizes", *traces, *options]
    listing = subprocess.run(command, check=True, stdout=subprocess.PIPE, text=True, timeout=seconds)
    rows = [line.split() for line in listing.stdout.splitlines()[1:]]
    return int(rows[0][0]), [row[3] for row in rows]


def seek_time(sectors, levels, order, travel):
    """In nanoseconds, with a seek of 100 ms. The time to read the bytes is the same in any layout."""
    starts, end = {}, 0
    for name in order:
        starts.setdefault(name, []).append(end)
        end += sectors[name]

    time = 0
    for level in levels:
        head = 0
        for name in level:
            at = bisect.bisect_left(starts[name], head)
            start = min(starts[name][max(at - 1, 0) : at + 1], key=lambda s: (abs(s - head), -s))
            if start != head:
                time += 100_000_000 + travel * abs(start - head)
            head = start + sectors[name]
    return time


def pack_order(sizes, levels):
    packs = [name for level in levels for name in dict.fromkeys(level)]
    return packs + sorted(set(sizes) - set(packs))


def volume_sectors(sectors, order):
    directory = 28 + sum(12 + len(name) for name in sectors) + 4 * len(order)
    return -(-directory // 2048) + sum(sectors[name] for name in order)


def check(sizes, levels, disc_mb, percent_left, removals, travel=500, seconds=120):
    sectors = {name: max(-(-size // 2048), 1) for name, size in sizes.items()}
    first_sector, order = plan(sizes, levels, disc_mb, travel, seconds)
    assert set(order) == set(sizes)
    assert first_sector + sum(sectors[name] for name in order) <= disc_mb * 512

    time = seek_time(sectors, levels, order, travel)
    alphabetical = seek_time(sectors, levels, sorted(sizes), travel)
    assert time * 100 <= alphabetical * percent_left, (time, alphabetical)

    packs = pack_order(sizes, levels)
    if volume_sectors(sectors, packs) <= disc_mb * 512:
        assert time <= seek_time(sectors, levels, packs, travel), "the packs are faster"

    tried = 0
    for slot in random.Random(2).sample(range(len(order)), len(order)):
        without = order[:slot] + order[slot + 1 :]
        if order[slot] in without:
            assert seek_time(sectors, levels, without, travel) > time, f"slot {slot} is wasted"
            tried += 1
            if tried == removals:
                return
    raise AssertionError("there are too few duplicates")


# A CD with some room to spare, and then with plenty.
cd_game = make_game(random.Random(1), 30, 1000, 200)
check(*cd_game, disc_mb=430, percent_left=15, removals=100)
check(*cd_game, disc_mb=700, percent_left=1, removals=100)

# About 40,000 assets and 260,000 reads.
check(*make_game(random.Random(1), 150, 8000, 700), disc_mb=3072, percent_left=15, removals=5)

# Ten levels that share one run of 20,000 assets. Weighing its copies once took minutes.
run = [f"shared-{number}" for number in range(20_000)]
levels = [[f"intro-{number}", *run, f"outro-{number}"] for number in range(10)]
check({name: 1 for level in levels for name in level}, levels, 700, percent_left=1, removals=5)

# These have tens of thousands of useless copies to drop. Each takes a second or two.
for seed, own_count, percent_left in [(1, 20, 35), (2, 30, 30), (2, 50, 25)]:
    tangled_game = make_tangled_game(random.Random(seed), own_count)
    for travel in [500, 0]:
        check(*tangled_game, 700, percent_left, removals=5, travel=travel, seconds=40)

# A pack for each level has under a fifth of the seeks that alphabetical order does.
for seed in [1, 2, 3]:
    shuffled_game = make_shuffled_game(random.Random(seed), 1000, 20_000, 20, 500)
    check(*shuffled_game, 700, percent_left=20, removals=20)
