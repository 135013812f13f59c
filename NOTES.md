# Notes

## Open questions
- **Is there a size above which an asset isn't "small"?** SPEC.md gives none, so there's no cut-off.
  Spare space goes first to the copies that save the most time per sector, which are the popular
  small ones. A large asset is copied only with room that they leave.
- **What does "lowers the total" compare?** We take the strict reading: the finished volume, against
  the same volume with that one copy left out and the gap closed.
- **Where is the head when a level starts?** The traces don't say which level came before, so it's
  at the first sector after the directory. The directory is taken to be in memory already.

## Rules that must always hold
1. Every copy of an asset has the same bytes, and they're the bytes of my file.
2. The volume is never larger than my disc, counting its directory and padding.
3. Every asset is on the volume, even one that no level reads.
4. No duplicate is wasted: leaving any one out would make the total load time longer.
5. My traces never take longer in total than they would with alphabetical placement.
6. The file system opens the copy that's nearest the head.
7. A build that fails leaves my last volume as it was, and no build overwrites one of its inputs.
