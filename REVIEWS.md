# Reviews

## 2027-01-08, after `--block`

One bug was found, which is slow planning. No wrong answer, panic or lost volume was seen, apart from
the cases that are listed for the owner.

**What was tried**
- About 14,700 small random games, with odd drives, limits and blocks. A separate model judged each
  plan, exit code and overrun. It also checked each byte of the 4,500 volumes that were built, and
  that the four reading commands gave the same answers without the padding.
- 1,755 limits of the kinds that the limits ticket says must be met. All were, within 4% of the total.
- Sizes at each edge of `--block` and `--disc`, 511 and 512 sectors of zeros, other endings, and
  volumes that were cut short.
- Odd file names, an empty folder, pipes, and links to the inputs and the volume.
- Two builds at once, a killed build, an asset cut short during a build, and a volume replaced during
  a read.
- Games of 15 or so shapes, on a CD, a DVD and a Blu-ray, and some with limits.

This gen.py writes the games below, as `python3 gen.py ASSETS LEVELS READS` in an empty folder:

    import random, sys
    n, levels, reads = map(int, sys.argv[1:])
    r = random.Random(1)
    names = [f"a{i:05}" for i in range(n)]
    open("sizes", "w").write("".join(f"20000 {a}\n" for a in names))
    for k in range(levels):
        open(f"t{k:02}", "w").write("\n".join(sorted(r.sample(names, reads))) + "\n")

### Bug: a 40 MB game takes over two minutes to plan for a DVD
- **Input:** `python3 gen.py 2000 20 1900`, and then `discplan plan sizes t* --disc 4.7GB`. Each of
  20 levels reads 95% of the same 2,000 assets, in the order of their names, as a game that loads
  from a sorted manifest would. The drive is the default one, and there are no limits.
- **The right answer:** a plan within seconds. There are only 38,000 reads. The same game takes 0.1 s
  on the default disc, and README.md gives about 30 s for a million reads. It isn't one of the slow
  games that README.md lists and the owner accepted.
- **What it did:** it printed nothing for 135 s, on four otherwise idle cores, and then gave a plan
  with a total of 714.002 s.
- **Others like it,** on the same disc: `5000 20 4500` took 97 s and `10000 20 9000` took 121 s, with
  other plans running beside them. The first took over two minutes with assets of mixed sizes too.
  Ten levels of 700 reads, each recorded 12 times with a few reads swapped or missing, took 39 s.

### For the owner to decide
These break no rule, but could hurt a user. README.md or NOTES.md names the first four.
1. **If the packs don't quite fit, the plan can be far slower than handwork, with half the disc
   unused.** `gen.py 5000 30 1500` on the default disc gets a total of 3,258 s, in 159,876 of 358,400
   sectors. Packs for just the first 23 levels, and then the other assets, fit and take 1,774 s. With
   `--disc 900M` the plan takes 803 s.
2. **`--block` can refuse a game that would fit.** Four assets, a to d, take a sector each, and the
   levels read `a c` and `d a b`. `--disc 12K --block 10K` exits with 1, though `--disc 10K` works.
   This is NOTES.md's open question. It seems rare on a DVD: none of 12 generated games that nearly
   filled `--disc 4.7GB --block 32K` was refused. Where even one copy of each asset is too much for
   the whole blocks, the message still offers a `--disc`, which is then refused too.
3. **`check` passes a volume whose asset is damaged, if it has only one copy.** With one byte of it
   changed, `check` exits with 0, and so does `read`, which prints the wrong bytes.
4. **Limits can take longer than the 28 times that README.md saw.** One level of 3,000 assets,
   recorded 30 times, took 0.1 s to plan, and 6.4 s with `--limit 60s`.
5. **`build` replaces whatever file `-o` names, if it isn't an input.** If the volume's name is left
   out, as in `build assets -o levels/*.txt`, the first trace is overwritten. The volume is planned
   without that level, and the exit code is 0.
