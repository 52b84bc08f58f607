#!/bin/sh
# Runs the built program, $PROGRAM, on long and large missions. It starts in an empty folder.
set -e

# Flies the file `mission`, and checks the first line of its totals.
expect_totals() {
  "$PROGRAM" mission --show totals > out
  [ "$(head -n 1 out)" = "$1" ] || { echo "expected '$1', but got: $(cat out)"; exit 1; }
}

# The longest run, with a picture each day.
cat > mission <<END
run for=36500d
lamp at=180
target door at=100 from=1m to=2m every=1d
END
expect_totals '36,500 pictures taken, 0 opportunities lost'

# A week of circling the room without a break.
cat > mission <<END
run for=7d
lamp at=180 watts=5
target a at=0 to=40s every=40s
target b at=120 to=40s every=40s
target c at=240 to=40s every=40s
END
expect_totals '45,360 pictures taken, 0 opportunities lost'

# 100,000 targets whose windows are all open at once.
{
  printf 'run for=100d\nlamp at=180\n'
  awk 'BEGIN { for (i = 0; i < 100000; i++) print "target t" i " at=" i * 37 % 360 }'
} > mission
expect_totals '100,000 pictures taken, 0 opportunities lost'

printf '\377' > mission
code=0
"$PROGRAM" mission 2> err || code=$?
[ "$code" = 1 ]
grep -q "isn't UTF-8" err
