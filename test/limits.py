#!/usr/bin/env python3
"""Gives limits to games of 20 levels, and judges the layouts with a replay that's written here."""
import bisect
import itertools
import os
import random
import resource
import subprocess

SECOND = 10**9
SECTOR_TIME = 1_666_667
TRACES = [f"level{number}" for number in range(20)]


def make_game(rng, spread, has_repeats):
    """Each level reads the same 40 assets, and then 150 of its own among 200 of 1,250 shared ones."""
    sectors = {}

    def add_assets(count, average):
        names = [f"{rng.getrandbits(48):012x}" for _ in range(count)]
        for name in names:
            sectors[name] = 1 + int(average / 2048 * rng.lognormvariate(-(spread**2) / 2, spread))
        return names

    common, shared = add_assets(40, 30_000), add_assets(1250, 30_000)
    popularity = list(itertools.accumulate(1 / rank for rank in range(1, 1251)))
    levels = []
    for _ in TRACES:
        picks = rng.choices(shared, cum_weights=popularity, k=5000)
        reads = add_assets(150, 80_000) + (picks if has_repeats else list(dict.fromkeys(picks)))[:200]
        rng.shuffle(reads)
        levels.append(common + reads)
    return sectors, levels


def level_times(sectors, levels, order):
    starts, end = {}, 0
    for name in order:
        starts.setdefault(name, []).append(end)
        end += sectors[name]

    times = []
    for level in levels:
        head = time = 0
        for name in level:
            at = bisect.bisect_left(starts[name], head)
            start = min(starts[name][max(at - 1, 0) : at + 1], key=lambda s: (abs(s - head), -s))
            if start != head:
                time += SECOND // 10 + 500 * abs(start - head)
            time += SECTOR_TIME * sectors[name]
            head = start + sectors[name]
        times.append(time)
    return times


def plan(disc, *options, exit_code=0):
    """Returns the first copy's sector, the names in their order, and the processor time it took."""
    command = [os.environ["PROGRAM"], "plan", "sizes", *TRACES, "--list", f"--disc={disc * 2048}"]
    before = resource.getrusage(resource.RUSAGE_CHILDREN)
    listing = subprocess.run([*command, *options], capture_output=True, text=True)
    assert listing.returncode == exit_code, listing.stderr
    after = resource.getrusage(resource.RUSAGE_CHILDREN)
    rows = [line.split() for line in listing.stdout.splitlines()[1:]]
    seconds = after.ru_utime + after.ru_stime - before.ru_utime - before.ru_stime
    return int(rows[0][0]), [row[3] for row in rows], seconds


def write_game(sectors, levels):
    with open("sizes", "w") as file:
        file.writelines(f"{size * 2048} {name}\n" for name, size in sectors.items())
    for trace, level in zip(TRACES, levels):
        with open(trace, "w") as file:
            file.write("\n".join(level))


def write_limits(limits):
    with open("limits", "w") as file:
        file.writelines(f"{limit // 1000}us {TRACES[at]}\n" for at, limit in limits.items())


def check(rng, sectors, levels):
    """Returns how many times as long each plan with limits took as the one without."""
    write_game(sectors, levels)
    disc = sum(sectors.values()) * 11 // 10
    _, usual_order, usual_seconds = plan(disc)
    usual = level_times(sectors, levels, usual_order)
    with_no_seeks = [SECTOR_TIME * sum(sectors[name] for name in level) for level in levels]
    assert plan(disc, "--limit=1h")[1] == usual_order

    singled_out = [usual.index(max(usual)), *rng.sample(range(20), 2)]
    cases = [{number: with_no_seeks[number] + SECOND // 2} for number in singled_out]
    common_limit = max(usual) * 98 // 100
    if max(with_no_seeks) + SECOND <= common_limit:
        cases.append(dict.fromkeys(range(20), common_limit))

    ratios = []
    for limits in cases:
        write_limits(limits)
        first_sector, order, seconds = plan(disc, "--limits=limits")
        times = level_times(sectors, levels, order)
        assert all(times[number] <= limit for number, limit in limits.items())
        assert sum(times) * 100 <= sum(usual) * 104, (sum(times), sum(usual))
        assert set(order) == set(sectors)
        assert first_sector + sum(sectors[name] for name in order) <= disc
        ratios.append(seconds / usual_seconds)

    assert plan(disc, "--limits=limits")[1] == order, "the same inputs gave another layout"

    # Four levels at once need most of the spare space, so the total isn't held to 4% here.
    limits = {number: with_no_seeks[number] + SECOND // 2 for number in range(4, 20, 4)}
    write_limits(limits)
    times = level_times(sectors, levels, plan(disc, "--limits=limits")[1])
    assert all(times[number] <= limit for number, limit in limits.items())
    return ratios


ratios = []
for seed, (spread, has_repeats) in enumerate(itertools.product([0, 0.6, 1.2], [False, True])):
    rng = random.Random(seed)
    ratios += check(rng, *make_game(rng, spread, has_repeats))
assert len(ratios) == 24, "a game had no common limit to try"

# One run takes too little time to measure well, so this goes by their average.
assert sum(ratios) / len(ratios) <= 30, ratios

# Where levels read the same assets over and over, wasted copies take many passes to drop.
ratios = []
for seed in [1, 2, 3]:
    rng = random.Random(seed)
    sectors = {f"a{number}": 10 for number in range(300)}
    write_game(sectors, [rng.choices(list(sectors), k=1000) for _ in range(10)] + [[]] * 10)
    write_limits(dict.fromkeys(range(1, 10), SECOND))
    ratios.append(plan(358_400, "--limits=limits", exit_code=3)[2] / plan(358_400)[2])
assert sum(ratios) / len(ratios) <= 30, ratios
