#!/bin/sh
# Checks every line that the built program, $PROGRAM, lists for three large missions. It starts in
# an empty folder.
#
# The sums are those of this program with its shortcuts off, so that it runs every tick. If a change
# is meant to alter what the craft does, slow/print_sums.sh prints the new ones, to be pasted here.
set -e

# Flies the file `mission` on one core and on several. With --print, it only prints the sum.
expect_sum() {
  if [ "$mode" = --print ]; then
    STET_CORES=1 "$PROGRAM" mission --show moves > out
    echo "expect_sum '$(cksum < out)'"
    return
  fi

  for cores in 1 4; do
    STET_CORES=$cores "$PROGRAM" mission --show moves > out
    [ "$(cksum < out)" = "$1" ] || { echo "on $cores cores, the sum is $(cksum < out)"; exit 1; }
  done
}

mode=$1
draw='function draw(n) { seed = (seed * 16807 + 11) % 2147483647; return seed % n }'

# 60 days of 40 repeating targets, after the given lines.
repeating() {
  printf 'run for=60d\n%b\n' "$1"
  awk "$draw"' BEGIN {
    split("5 7 10 15 20 30 60", minutes)
    split("0.5 1 2 5 10 20", exposures)
    for (i = 0; i < 40; i++) {
      period = 60 * minutes[1 + draw(7)]; from = draw(period); to = from + 15 + draw(166)
      at = draw(3600) / 10; exposure = exposures[1 + draw(6)]; tolerance = (1 + draw(20)) / 10
      printf "target t%d at=%.1f from=%ds to=%ds every=%ds", i, at, from, to, period
      printf " exposure=%ss tolerance=%.1f\n", exposure, tolerance
    }
  }'
}

repeating 'lamp at=180 watts=1.5' > mission
expect_sum '2995595515 43738785'
repeating 'lamp at=30 watts=0.9\ncraft drift=-3 spin=200' > mission
expect_sum '2227922870 50451394'

# 60 days of 100,000 one-off targets.
{
  printf 'run for=60d\nlamp at=180\n'
  awk "$draw"' BEGIN {
    for (i = 0; i < 100000; i++) {
      at = draw(36000) / 100; from = draw(5183000); to = from + 30 + draw(571)
      printf "target t%d at=%.2f from=%ds to=%ds exposure=%ds\n", i, at, from, to, 1 + draw(5)
    }
  }'
} > mission
expect_sum '3858478579 15523088'
