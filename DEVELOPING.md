# Working on desksat

README.md says what the program does and what is proved, and NOTES.md has its other rules. A change
has to pass `stet prove --thorough`, and then `stet test --thorough --scripts`.

## Where things are

| In src/ | What it does |
|-|-|
| main, mission_file, report | The command reads a mission, and prints its events and totals. |
| flight | It takes one decision at a time, and carries it out. |
| windows, agenda | They say what a window is, and which is the most urgent. |
| planner | It decides about one window: to shoot, to visit the lamp first, or to skip it. |
| giving_way | It holds a picture back for the sake of a later window. |
| readiness, forecast, estimates | They work out when the craft could leave, and at what cost. |
| satellite, steering, craft | They are the sensors, the control loop and the physics. |
| shortcuts, dwelling, path, launch, braking, easing | They run many ticks at once. |
| scouts, tape, turns | They fly ahead on other cores, and reuse those turns. |
| model, proofs/ | They say what a tick does, and hold the longer proofs. |

## What has to stay apart

Some code looks like a copy of other code, because it's what that code is checked against. Merging
the two would let one slip change both. That goes for src/model.stet, every `spec fn` such as
`Rig.impulse` and `creeps`, and the tests' plain versions. There are plain versions of a whole
flight (`plain_log` in src/every_tick.tests, and `plain_fly` in src/scouts.tests), and of pictures
and rests, the agenda, the reader, the rows and the forecast of charge.

If a change is meant to alter what the craft does, test/sums.sh needs new sums. slow/print_sums.sh
makes them, from a build that runs every tick.

## Speed

A tick is 10 ms, and an angle is a wrapping 32-bit integer. Few ticks are run one at a time:
- Time spent parked, holding a bearing or cruising is passed over in a few steps.
- Braking is predicted from a chart, and checked 16 ticks at a time (src/braking.stet).
- In a long mission, up to four other cores fly stretches that lie ahead, from a guessed state. The
  real flight reuses each of their turns that starts as its own does (src/scouts.stet). They only
  start once no eclipse is left. One core takes the least CPU time in all.

About 2 MB of the memory in README.md's table is the program's code.

src/main.counts holds the branch counts that the build is tuned by. After rewriting the busiest
code, make it again with `stet build --profile -- COMMAND`. Work that COMMAND leaves out can get
slower, so have it run tmp/main on a mix of missions, on one core and on several. Include those of
test/sums.sh, and others with must-haves, eclipses, a dim lamp, no fans, a tumble and a long
exposure.
