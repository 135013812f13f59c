# Notes

## Open questions
- What should `--block` do when the zeros would take the volume past the disc's end? That can happen
  if the disc isn't a whole number of blocks, as 4.7GB isn't of 32K, and the plan nearly fills it.
  Rule 2 outranks the padding, so for now `plan` and `build` refuse with exit 1, and name the `--disc`
  that has only the whole blocks. They could plan again for that disc by themselves, but then
  `--block` would move copies and change load times, and rule 8 would need another exception.

## Rules that must always hold
1. Every copy of an asset has the same bytes, and they're the bytes of my file.
2. The volume is never larger than my disc, counting its directory and padding, and the zeros that
   `--block` adds. That holds when I give its size in GB as it's printed there.
3. Every asset is on the volume, even one that no level reads.
4. No duplicate is wasted: leaving any one out would make the total load time longer.
5. My traces never take longer in total than they would with alphabetical placement.
6. The file system opens the copy that's nearest the head.
7. A build that fails leaves my last volume as it was, and no build overwrites one of its inputs.
   The one exception is a disk that fails just after the new volume is in place. The build may then
   exit with 1 and leave the whole new volume.
8. If a pack per level fits on my disc with its directory, my traces never take longer in total than
   they would with those packs. README.md says exactly what that layout is. The one exception is a
   layout that's less over my limits, in sum, than the one that I'd get with no limits.
9. If a command that's given limits succeeds, every trace loads within its limit on that layout. A
   build that misses one leaves my last volume as it was.
10. Giving limits never leaves my traces further over them, in sum, than giving none. If the layout
    that I'd get with no limits meets them all, it's the plan.
11. Rules 2, 4 and 5 outrank my limits. So a duplicate that would meet a limit, but wouldn't lower
    the total, isn't kept.
12. A volume that's built with `--block` is a whole number of blocks, and everything after its last
    copy is zeros.
13. `list`, `read`, `check` and `replay` give the same answers on a padded volume as on that volume
    without its padding.

## Other rules that a user would notice
- Without limits, only the total is promised. One level may get slower so that others get faster.
  With them, a level that has no limit, or has time to spare, may get much slower.
- Each trace counts once. To give a level more weight, name its trace more than once. It then counts
  that often in the sum of overruns too, and has that many lines on standard error if it's over.
- The planner lowers the sum of overruns, and not the number of levels that miss. A level whose
  limit is impossible still counts in that sum, so it can take time from the others.
- In a limits file, the time ends at the first space, so write `1m30s` and not `1m 30s`. The rest of
  the line is the name, and `./a` isn't `a`.
- A name in a limits file covers a trace even if a longer name wins for it. Only the first wrong line
  is reported. A file with no lines gives no limits, but the table still gains its columns.
- `list`, `read` and `check` refuse `--limit` and `--limits`.
- If the padded volume wouldn't fit, no report or list is printed, and the exit code is 1 even if a
  limit is missed too.
- The "less than 1M" of zeros that may follow a volume is in bytes, so it's at most 511 sectors.
- A level starts with the head just after the directory, which is taken to be in memory already.
- Nothing is cached, so an asset that a level reads twice is read from the disc twice.
- Alphabetical means by the names' bytes, so `Z` comes before `a`. That layout has no duplicates.
- If the chains would be slower than alphabetical order, duplicates are added to that order.
- The packs are chosen only if they're faster as they stand, and a tie goes to the chains. Their
  wasted copies are then dropped, and no more are added. If they don't all fit, none is tried.
- An empty asset takes one sector. A disc's size is rounded down to whole sectors.
- PB is a power of 1,000 like the other units with a B. The limit is 8T, so `8TB` is under it.
- A copy's distance is measured to its first sector, and a tie goes to the copy ahead of the head.
- No size is too large to be duplicated. Spare space goes first to the copies that save the most
  time per sector, which are the popular small ones.
- A duplicate "lowers the total" if the same volume would be slower with that one copy left out and
  the gap closed. So one that no level opens stays if closing its gap would lengthen the total.
- No copy is the original, so any of an asset's copies may be dropped while another remains.
- The planner stops adding copies once a round saves no more than 0.01% of the total load time, or
  when the copies that it tries would draw other reads off their routes. So it may leave space
  unused though one more copy would help, and `--speed` can change the layout.
- A build that's killed may leave a hidden `.saving~` file beside the volume, until the next build.
- `build` prints its report just before it replaces the volume, so only the exit code says that it
  succeeded. If the report can't be printed, the build fails.
- The same inputs always give the same volume, so planning has no time limit.
- Names must match exactly. Input files are UTF-8, and may have blank lines, CR LF or a byte-order
  mark. They have no comments.
- In a file's name, a byte that isn't UTF-8 becomes a private-use character in the asset's name.
- A trace that names an unknown asset is refused, and so is a name that a sizes file lists twice.
- The volume can't be put among the assets, even through a link.
- Hidden files are assets too. A link or a device among the assets is refused, not skipped.
- A drive so slow that the traces, or one seek, could take over 36 years is refused.
- A volume has a checksum for its directory, but none for its assets. So `check` can't see damage to
  an asset that has only one copy.
