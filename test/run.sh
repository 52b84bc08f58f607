#!/bin/sh
# Runs the built program, $PROGRAM, on long and large missions. It starts in an empty folder.
# test/sums.sh checks the whole list of three more.
set -e

# Flies the file `mission`, and checks the first line of its totals.
expect_totals() {
  "$PROGRAM" mission --show totals > out
  [ "$(head -n 1 out)" = "$1" ] || { echo "expected '$1', but got: $(cat out)"; exit 1; }
}

# The longest run, with a picture each day.
cat > mission <<END
run for=36500d
lamp at=180
target door at=100 from=1m to=2m every=1d
END
expect_totals '36,500 pictures taken, 0 opportunities lost'

# Nearly the longest exposure that the largest battery can pay for, and then days of one in the
# dark, where the gyro's drift spoils it.
cat > mission <<END
run for=36500d
lamp at=180 watts=1000
battery joules=1000000000 reserve=0
target lit at=20 exposure=5700d
target dark at=180 exposure=5d tolerance=90 from=6000d
END
expect_totals '1 picture taken, 1 opportunity lost'

# A week of circling the room without a break.
cat > mission <<END
run for=7d
lamp at=180 watts=5
target a at=0 to=40s every=40s
target b at=120 to=40s every=40s
target c at=240 to=40s every=40s
END
expect_totals '45,360 pictures taken, 0 opportunities lost'

# 100,000 targets whose windows are all open at once.
{
  printf 'run for=100d\nlamp at=180\n'
  awk 'BEGIN { for (i = 0; i < 100000; i++) print "target t" i " at=" i * 37 % 360 }'
} > mission
expect_totals '100,000 pictures taken, 0 opportunities lost'

# 100,000 must-haves, each just behind an ordinary window that would cost it its picture.
{
  printf 'run for=100d\nlamp at=180\n'
  awk 'BEGIN {
    for (i = 0; i < 100000; i++) {
      printf "target trifle at=90 from=%ds to=%ds exposure=30s\n", i * 80 + 20, i * 80 + 55
      printf "target comet at=0 from=%ds to=%ds must=on\n", i * 80 + 40, i * 80 + 45
    }
  }'
} > mission
expect_totals '100,000 pictures taken, 100,000 opportunities lost'
grep -qx 'Must-haves: 100,000 of 100,000 taken' out

# One long exposure that 100,000 must-haves leave time for, and the one after them doesn't.
{
  printf 'run for=100d\nlamp at=180\nbattery joules=1000000000\n'
  printf 'target poster at=0 exposure=40d\ntarget comet at=0 from=39d to=39d1m must=on\n'
  awk 'BEGIN { for (i = 1; i <= 100000; i++) print "target moon at=0 must=on from=" i * 30 "s" }'
} > mission
start=$(date +%s)
expect_totals '100,002 pictures taken, 0 opportunities lost'
[ $(($(date +%s) - start)) -le 10 ] || { echo "looking past 100,000 must-haves was slow"; exit 1; }

# A year of orbits, with the given lines. Each would take a minute if its eclipses ran every tick.
expect_quick_year() {
  printf 'run for=365d\neclipse from=55m to=90m every=90m\n%b\n' "$1" > mission
  cat >> mission <<END
target door at=90 from=20m to=25m every=1d
target shelf at=200 from=70m to=4h every=1d exposure=5s
target plant at=10 from=10h to=11h every=1d
END
  start=$(date +%s)
  expect_totals "$2"
  [ $(($(date +%s) - start)) -le 10 ] || { echo "a year was slow with: $1"; exit 1; }
}

all='1,095 pictures taken, 0 opportunities lost'
expect_quick_year 'lamp at=180' "$all"
expect_quick_year 'lamp at=180\nbattery joules=100' "$all"
expect_quick_year 'lamp at=180\nbattery joules=100\ncraft friction=off' "$all"
expect_quick_year 'lamp at=180\ncraft fans=off' "$all"
expect_quick_year 'lamp at=180 watts=0.05\ncraft friction=off' '0 pictures taken, 1,095 opportunities lost'

# The disk fills up while 100,000 pictures are being listed.
if [ -c /dev/full ]; then
  printf 'run for=100000m\nlamp at=180\ntarget door at=90 to=1m every=1m\n' > mission
  code=0
  "$PROGRAM" mission > /dev/full 2> err || code=$?
  [ "$code" = 3 ]
  grep -q 'the output is incomplete' err
fi

printf '\377' > mission
code=0
"$PROGRAM" mission 2> err || code=$?
[ "$code" = 1 ]
grep -q "isn't UTF-8" err
