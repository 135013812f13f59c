#!/bin/sh
# Builds a volume that nearly fills the default disc, with a large duplicate, and reads it back.
set -eu

mkdir assets
for name in cave-in cave-out town-in town-out; do echo "$name" > "assets/$name"; done
for level in cave town; do printf '%s\n' "$level-in" movie "$level-out" > "$level"; done

# The movie is mostly a hole, so that only the volume takes room.
head -c 5000 /dev/urandom > assets/movie
truncate -s 349M assets/movie
head -c 5000 /dev/urandom >> assets/movie

"$PROGRAM" build assets cave town -o game.vol > report
grep -q '^5 assets and 1 duplicate take 357387 of ' report
[ "$(wc -c < game.vol)" -eq $((357387 * 2048)) ]
"$PROGRAM" check game.vol > out

"$PROGRAM" read game.vol movie --head 0 2> first | cmp - assets/movie
"$PROGRAM" read game.vol movie --head 358400 2> second | cmp - assets/movie
grep -q 'sector 2$' first
grep -q 'sector 178695$' second
"$PROGRAM" read game.vol town-out 2> err | cmp - assets/town-out
rm game.vol

# The largest block adds 501 sectors of zeros.
"$PROGRAM" build assets cave town --block 1M -o game.vol > report
grep -q '^5 assets and 1 duplicate take 357888 of ' report
[ "$(wc -c < game.vol)" -eq $((699 << 20)) ]
tail -c $((501 * 2048)) game.vol | cmp -n $((501 * 2048)) - /dev/zero
"$PROGRAM" check game.vol > out
"$PROGRAM" read game.vol town-out 2> err | cmp - assets/town-out
rm game.vol
