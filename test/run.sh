#!/bin/sh
# Builds a volume with the real program and a real disk, and reads it back.
set -eu

refuses() {
  message=$1
  shift
  code=0
  "$PROGRAM" "$@" > out 2> err || code=$?
  [ "$code" = 1 ] && grep -qF -- "$message" err || { echo "$*: exit $code: $(cat err)"; exit 1; }
}

# The shared asset is larger than the chunks that it's read in.
mkdir -p assets/cave assets/town
head -c 2500000 /dev/urandom > 'assets/shared music'
for name in cave/map cave/sky town/map town/sky; do head -c 5000 /dev/urandom > "assets/$name"; done
for level in cave town; do printf '%s\n' "$level/sky" 'shared music' "$level/map" > "$level"; done

"$PROGRAM" build assets cave town --disc 5M -o game.vol > report
grep -q '^5 assets and 1 duplicate ' report
[ "$(wc -c < game.vol)" -le 5242880 ]
"$PROGRAM" check game.vol > out

"$PROGRAM" read game.vol 'shared music' --head 0 2> first > out
cmp out 'assets/shared music'
"$PROGRAM" read game.vol 'shared music' --head 2000 2> second > out
cmp out 'assets/shared music'
grep -q 'sector 4$' first
grep -q 'sector 1231$' second

# Damage near the end of the second copy is found.
cp game.vol bad.vol
printf 'some damage here' | dd of=bad.vol bs=1 seek=$((1231 * 2048 + 2499984)) conv=notrunc 2> err
refuses 'at sectors 4 and 1231 differ' check bad.vol

# A build that can't print its report has failed, so it leaves the last volume.
cp game.vol last.vol
code=0
"$PROGRAM" build assets cave -o game.vol > /dev/full 2> err || code=$?
[ "$code" = 1 ]
cmp game.vol last.vol

# A link can't hide that the volume would replace an input, and no asset is silently left out.
ln -s assets/cave/map link.vol
refuses 'among the assets' build assets cave -o link.vol
ln -s assets/new dangling.vol
refuses 'among the assets' build assets cave -o dangling.vol
ln -s later.vol fair.vol
"$PROGRAM" build assets cave -o fair.vol > report
"$PROGRAM" check later.vol > out
ln -s cave trace.vol
refuses "can't be a trace" build assets cave -o trace.vol
echo '1h cave' > limits
ln -s limits limits.vol
refuses "can't be the file of limits" build assets cave --limits limits -o limits.vol
cp assets/cave/map map
ln assets/cave/map hard.vol
"$PROGRAM" build assets cave -o hard.vol > report
cmp map assets/cave/map
ln -s cave/map assets/alias
refuses 'alias' build assets cave -o game.vol
