#!/bin/sh
# Tries the built program on a small game.
set -eu

printf '100 font\n5000 map\n' > sizes
printf 'map\nfont\n' > level
"$PROGRAM" plan sizes level > report
grep -q '2 assets' report
