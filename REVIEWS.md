# Reviews

## 2027-01-08, after `--block`

One bug was found, which is slow planning. No wrong answer, panic or lost volume was seen, apart from
the cases that are listed for the owner.

**What was tried**
- About 14,700 small random games, with odd drives, limits and blocks. A separate model judged each
  plan, exit code and overrun. It also checked each byte of the 4,500 volumes that were built, and
  that the four reading commands gave the same answers without the padding.
- 1,755 limits of the kinds that the limits ticket says must be met. All were, within 4% of the total.
- Sizes at each edge of `--block` and `--disc`, 511 and 512 sectors of zeros, other endings, and
  volumes that were cut short.
- Odd file names, an empty folder, pipes, and links to the inputs and the volume.
- Two builds at once, a killed build, an asset cut short during a build, and a volume replaced during
  a read.
- Games of 15 or so shapes, on a CD, a DVD and a Blu-ray, and some with limits.

This gen.py writes the games below, as `python3 gen.py ASSETS LEVELS READS` in an empty folder:

    import random, sys
    n, levels, reads = map(int, sys.argv[1:])
    r = random.Random(1)
    names = [f"a{i:05}" for i in range(n)]
    open("sizes", "w").write("".join(f"20000 {a}\n" for a in names))
    for k in range(levels):
        open(f"t{k:02}", "w").write("\n".join(sorted(r.sample(names, reads))) + "\n")

### Bug: a 40 MB game takes over two minutes to plan for a DVD
- **Input:** `python3 gen.py 2000 20 1900`, and then `discplan plan sizes t* --disc 4.7GB`. Each of
  20 levels reads 95% of the same 2,000 assets, in the order of their names, as a game that loads
  from a sorted manifest would. The drive is the default one, and there are no limits.
- **The right answer:** a plan within seconds. There are only 38,000 reads. The same game takes 0.1 s
  on the default disc, and README.md gives about 30 s for a million reads. It isn't one of the slow
  games that README.md lists and the owner accepted.
- **What it did:** it printed nothing for 135 s, on four otherwise idle cores, and then gave a plan
  with a total of 714.002 s.
- **Others like it,** on the same disc: `5000 20 4500` took 97 s and `10000 20 9000` took 121 s, with
  other plans running beside them. The first took over two minutes with assets of mixed sizes too.
  Ten levels of 700 reads, each recorded 12 times with a few reads swapped or missing, took 39 s.

### For the owner to decide
These break no rule, but could hurt a user. README.md or NOTES.md names the first four.
1. **If the packs don't quite fit, the plan can be far slower than handwork, with half the disc
   unused.** `gen.py 5000 30 1500` on the default disc gets a total of 3,258 s, in 159,876 of 358,400
   sectors. Packs for just the first 23 levels, and then the other assets, fit and take 1,774 s. With
   `--disc 900M` the plan takes 803 s.
2. **`--block` can refuse a game that would fit.** Four assets, a to d, take a sector each, and the
   levels read `a c` and `d a b`. `--disc 12K --block 10K` exits with 1, though `--disc 10K` works.
   This is NOTES.md's open question. It seems rare on a DVD: none of 12 generated games that nearly
   filled `--disc 4.7GB --block 32K` was refused. Where even one copy of each asset is too much for
   the whole blocks, the message still offers a `--disc`, which is then refused too.
3. **`check` passes a volume whose asset is damaged, if it has only one copy.** With one byte of it
   changed, `check` exits with 0, and so does `read`, which prints the wrong bytes.
4. **Limits can take longer than the 28 times that README.md saw.** One level of 3,000 assets,
   recorded 30 times, took 0.1 s to plan, and 6.4 s with `--limit 60s`.
5. **`build` replaces whatever file `-o` names, if it isn't an input.** If the volume's name is left
   out, as in `build assets -o levels/*.txt`, the first trace is overwritten. The volume is planned
   without that level, and the exit code is 0.

## 2027-01-08, a second look

The code is the same, so the bug above is still there. Two more were found. One is slow planning with
limits, and the other is a rare kind of file name. No panic or lost volume was seen.

**What was tried**
- 24,500 random games whose levels repeat, reverse and interleave their reads, with up to 400 assets,
  discs up to 8T, and drives at the edge of 36 years. A separate model judged each refusal, and each
  plan with and without limits: its fit, total, overrun and exit code, and up to five of its
  duplicates. Those that were run again on one core gave the same plan.
- The planning time of about 30 more shapes, and of about 800 random games of up to 30,000 reads.
- A dozen games, each under a range of limits, to compare the answers.
- A volume of 8.7 GB, with two copies of a 4.35 GB asset. Both read back exactly, and `check` found
  one changed byte near the end.
- Writes that fail early or at the last byte, 3,000 folders with only 32 open files allowed, folders
  300 deep, a volume among the assets, and closed or full outputs.
- Ways to disguise an input as `-o`, odd spellings of sizes and times, repeated options, and traces
  in UTF-16 or with bare CRs.

This games.py writes the games below, as `python3 games.py KIND ASSETS LEVELS READS` in an empty
folder:

    import random, sys
    kind, (n, levels, reads) = sys.argv[1], map(int, sys.argv[2:])
    r = random.Random(1)
    props = [random.Random(p).sample(range(300), 75) for p in range(5)]
    level = {
        "props": lambda: list(range(300, n)) + sum(r.choices(props, k=reads // 75), []),
        "any": lambda: r.choices(range(n), k=reads),
        "cycle": lambda: [a % n for a in range(reads)],
    }[kind]
    open("sizes", "w").write("".join(f"20000 a{a:05}\n" for a in range(n)))
    for k in range(levels):
        open(f"t{k:02}", "w").write("".join(f"a{a:05}\n" for a in level()))

### Bug: a limit takes planning from 0.2 s to two minutes
- **Input:** `python3 games.py props 5300 5 15000`, and then
  `discplan plan sizes t* --disc 4.7GB --limit 340s`. The game has 106 MB. Each of five levels reads
  the same 5,000 assets, and then 200 props of five kinds, each of which reads its 75 assets again.
  The limit is 3% under the slowest level's usual time, and isn't called impossible.
- **The right answer:** a plan within seconds. It takes 0.2 s without the limit, and README.md gives
  up to 28 times that. The ticket says that the bound of 30 times needn't be enforced, but this is
  over 500 times. With the same limit on the default disc, it takes 0.5 s to reach the very same
  total, overrun and number of duplicates.
- **What it did:** it printed nothing for 112 s in one run and 145 s in another, on four otherwise
  idle cores, and exited with 3. Unlike the first review's game, this one is slow only with a limit.
- **Others like it,** on the same disc: ten such levels took 190 s, against 0.4 s with no limit.
  Fifty levels that each read 2,000 assets from four queues, taking turns at random, took 86 s with
  `--limit 2m`, against 0.2 s.

### Bug, minor: a trace can't use some valid file names
- **Input:** a file whose name is valid UTF-8, and has one of the private-use characters from
  U+10FE80 to U+10FEFF. Few users will have one.

      mkdir assets; echo hi > "assets/$(printf 'x\364\217\273\251')"; ls assets > trace
      discplan build assets trace -o game.vol

- **The right answer:** a volume, since an asset's name is its path, and the trace has exactly that.
  NOTES.md only changes the bytes of a name that aren't UTF-8.
- **What it did:** it exited with 1, saying `line 1: there's no asset named x\x{e9}`. If no trace
  reads the file, the build succeeds, and the directory gives it a name of 17 bytes in place of its 5.

### For the owner to decide
These break no rule, but could hurt a user. README.md or NOTES.md allows for all but the third.
1. **Loosening a limit can make a build fail.** With `games.py any 1000 20 1000` on the default disc,
   `--limit 40s` is met, and so are 50s, 60s and 70s. `--limit 80s` exits with 3, with four levels
   over and two thirds of the disc unused, and `build` writes no volume. The volume that's built for
   40s passes `replay --limit 80s`. A user who misses a limit would cut assets, and wouldn't think to
   ask for a tighter one.
2. **A level that rereads its assets can be planned six times slower than it need be,** with 99% of
   the disc unused. `games.py any 50 1 2000` gets 200.713 s and 1,672 seeks. With `--limit 1m`, the
   program itself finds 33.333 s and no seeks.
3. **If `--limits` is given twice, the first file is ignored without a word.** With `1ms level` in a
   and `1h level` in b, `build` with `--limits a --limits b` exits with 0. `--limit` and `--disc`
   also take their last value, but here a studio with two files of limits could ship a slow level.
4. **Two assets that are read in turn are slow to plan,** like README.md's one asset that's read many
   times in a row. `games.py cycle 2 1 20000` took 12 s, and `cycle 2 1 60000` took 155 s or more
   with `--disc 4.7GB`.
5. **An asset whose whole name is white space is never counted as read,** since its lines in a trace
   are blank. A level that reads three such files of 100 KB takes 0.000 s, and meets `--limit 0s`.
