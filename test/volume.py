#!/usr/bin/env python3
"""Builds a volume of thousands of assets on a tight disc, and reads it with a parser of its own."""
import os
import random
import struct
import subprocess
import zlib
from pathlib import Path


def discplan(*arguments):
    command = [os.environ["PROGRAM"], *map(str, arguments)]
    return subprocess.run(command, check=True, capture_output=True, timeout=120)


def sectors_for(size):
    return max(-(-size // 2048), 1)


def parse(volume):
    """Returns the directory's size in bytes, the assets' sizes by name, and each copy's name."""
    magic, size, asset_count, copy_count = struct.unpack_from("<8sQII", volume)
    assert magic == b"DISCVOL1"
    at, sizes = 24, {}
    for _ in range(asset_count):
        asset_size, name_size = struct.unpack_from("<QI", volume, at)
        sizes[volume[at + 12 : at + 12 + name_size].decode()] = asset_size
        at += 12 + name_size

    *numbers, checksum = struct.unpack(f"<{copy_count + 1}I", volume[at:size])
    assert checksum == zlib.crc32(volume[: size - 4])
    names = list(sizes)
    return size, sizes, [names[number] for number in numbers]


rng = random.Random(1)
files = {}
for number in range(3000):
    name = f"{rng.choice(['maps', 'Sounds', 'été/deep', '.hidden'])}/asset {number}"
    files[name] = rng.randbytes(rng.choice([0, 1, 2047, 2048, 2049, rng.randrange(20_000)]))
    Path("assets", name).parent.mkdir(parents=True, exist_ok=True)
    Path("assets", name).write_bytes(files[name])

names = list(files)
traces = [f"level{number}" for number in range(20)]
for number, trace in enumerate(traces):
    reads = names[number * 100 : number * 100 + 100] + rng.choices(names[2000:2300], k=100)
    rng.shuffle(reads)
    Path(trace).write_text("\n".join(reads), encoding="utf-8")

disc_bytes = (sum(sectors_for(len(data)) for data in files.values()) + 800) * 2048 + 2047
discplan("build", "assets", *traces, "--disc", disc_bytes, "-o", "game.vol")
discplan("check", "game.vol")
volume = Path("game.vol").read_bytes()
assert disc_bytes - 10 * 2048 < len(volume) <= disc_bytes, "the duplicates should fill the disc"

directory_bytes, sizes, order = parse(volume)
assert sectors_for(directory_bytes) > 40
assert list(sizes.items()) == [(name, len(files[name])) for name in sorted(files, key=str.encode)]
assert set(order) == set(files)

expected, starts = bytearray(volume[:directory_bytes]), {}
expected += bytes(-len(expected) % 2048)
for name in order:
    starts.setdefault(name, []).append(len(expected) // 2048)
    expected += files[name].ljust(sectors_for(len(files[name])) * 2048, b"\0")
assert volume == expected

# Halfway between two copies is where a wrong offset would open the wrong one.
for name in rng.sample([name for name in names if len(starts[name]) > 1], 30):
    middle = (starts[name][0] + starts[name][1]) // 2
    for head in [0, middle - 1, middle, middle + 1, len(volume) // 2048]:
        nearest = min(starts[name], key=lambda start: (abs(start - head), -start))
        read = discplan("read", "game.vol", name, "--head", head)
        assert read.stdout == files[name]
        assert read.stderr.decode() == f"reading the copy at sector {nearest}\n"

# The planner runs on all cores, and that mustn't show in the volume.
discplan("build", "assets", *traces, "--disc", disc_bytes, "-o", "again.vol")
assert Path("again.vol").read_bytes() == volume

# On a disc of whole blocks, the padding always fits, and only adds zeros.
for block in [6 << 10, 32 << 10, 1 << 20]:
    options = [*traces, "--disc", disc_bytes + -disc_bytes % block]
    discplan("build", "assets", *options, "-o", "plain.vol")
    report = discplan("build", "assets", *options, "--block", block, "-o", "padded.vol").stdout
    plain, padded = Path("plain.vol").read_bytes(), Path("padded.vol").read_bytes()
    assert padded == plain + bytes(-len(plain) % block)
    assert f" take {len(padded) // 2048} of ".encode() in report

    # The same zeros may be added by hand, up to the last sector under 1M.
    Path("by hand.vol").write_bytes(plain + bytes((1 << 20) - 2048))
    last_copy = ["read", parse(plain)[2][-1], "--head", len(padded) // 2048]
    for command, *rest in [["list"], ["check"], ["replay", *traces], last_copy]:
        wanted = discplan(command, "plain.vol", *rest)
        for name in ["padded.vol", "by hand.vol"]:
            answer = discplan(command, name, *rest)
            assert (answer.stdout, answer.stderr) == (wanted.stdout, wanted.stderr)
