#!/bin/sh
# Prints the sums for test/sums.sh, from a copy of the program that runs every tick. Run it from the
# project's top. It takes about a minute.
set -e

project=$PWD
copy=$(mktemp -d)
trap 'rm -rf "$copy"' EXIT
cp -R package.stet src "$copy"
cd "$copy"
rm src/*.tests src/main.counts

# Every shortcut asks `steady_lamp_ticks` how many ticks it may run, so the copy's answer is none.
# The sums are taken on one core, where no turn is replayed from a scout either.
awk '
  /^inline fn Satellite.steady_lamp_ticks/ { is_inside = 1 }
  is_inside && /^  if / { print "  if until >= 0 { return 0 }" }
  /^}/ { is_inside = 0 }
  { print }
' "$project/src/satellite.stet" > src/satellite.stet
if cmp -s "$project/src/satellite.stet" src/satellite.stet; then
  echo "couldn't turn the shortcuts off, since steady_lamp_ticks has changed" >&2
  exit 1
fi

stet build -o every_tick >&2
PROGRAM=$copy/every_tick sh "$project/test/sums.sh" --print
