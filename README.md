# desksat

A simulated toy satellite on a turntable, for practicing mission planning. You give it a lamp,
targets and time windows. It turns by spinning a flywheel the other way, sheds that speed with fans,
recharges at the lamp, and lists the pictures that it took and the opportunities that it lost.

    stet build -o tmp/desksat
    tmp/desksat missions/office.txt

```text
      time  battery   flywheel  event    target     details
0:00:37.07      69%    -64 rpm  picture  bookshelf  shot at 0:00:35.07, within 0.001°
0:01:02.00      74%   -162 rpm  picture  door       shot at 0:01:00.00, within 0.093°
0:01:02.00      74%   -162 rpm  LOST     clock      0:01:00.00 to 0:01:10.00: no time to turn and shoot
0:01:50.00      57%    261 rpm  picture  poster     shot at 0:01:30.00, within 0.242°
0:01:50.00      57%    261 rpm  LOST     plant      0:02:00.00 to 0:03:00.00: would use the reserve (needs 68.885 J, 38.648 to spare)
0:04:02.00      96%   -162 rpm  picture  door       shot at 0:04:00.00, within 0.093°
0:05:10.00      85%    229 rpm  LOST     keyhole    0:05:00.00 to 0:06:00.00: strayed out of tolerance (0.159° off)
0:06:20.50      98%    180 rpm  picture  cat        shot at 0:06:20.00, within 0.079°
0:06:54.15      69%     99 rpm  picture  window     shot at 0:06:24.15, within 0.360°
0:07:03.48      68%   -162 rpm  picture  door       shot at 0:07:01.48, within 0.039°

7 pictures taken, 3 opportunities lost
  1: strayed out of tolerance
  1: no time to turn and shoot
  1: would use the reserve
At 0:10:00.00 the battery is at 100% and the flywheel at 0 rpm.
```

Each line shows the time, the battery and the flywheel at the moment that a window was settled.
`--show moves` adds the controller's decisions, and `--show totals` prints only the totals. With no
file, it reads standard input:

    printf 'run for=1m\nlamp at=180\ntarget door at=90\n' | tmp/desksat --show moves

It exits with 0 if the mission was flown, even with losses, 1 for a mistake in the mission, 2 for a
wrong option or an unreadable file, and 3 if output was lost.

## Missions

A mission has a `run` line, a `lamp` line, any number of `target NAME` lines, and optionally a
`battery`, a `craft` and an `eclipse` line. Settings are written `key=value`, and `#` starts a
comment. Angles are degrees counterclockwise, from -360 to 360. Numbers have up to three places.
Times look like `0`, `2.5s`, `1h30m` or `7d`, in steps of 0.01 s and up to `36500d`.

| Line | Setting | Default | Meaning |
|-|-|-|-|
| `run` | `for` | needed | how long the run lasts |
| `lamp` | `at` | needed | its direction |
| | `watts` | 1 | what the panel makes when it faces the lamp, 0.001 to 1000 |
| `battery` | `joules` | 300 | its capacity, 0.001 to 1000000000 |
| | `charge` | 100 | percent full at the start |
| | `reserve` | 20 | percent that pictures may not use |
| `craft` | `heading` | 0 | where the camera points at the start |
| | `spin` | 0 | degrees a second at the start, -720 to 720 |
| | `drift` | 0.5 | the gyro's error in degrees a minute, -10 to 10 |
| | `fans`, `friction` | on | `on` or `off` |
| `eclipse` | `from` | 0 | when the lamp goes out, which must be before the run ends |
| | `to` | needed | when it comes back, which must be after `from` |
| | `every` | never | repeats the eclipse until the run ends, and must be longer than it |
| `target NAME` | `at` | needed | its direction |
| | `from`, `to` | the whole run | the window, which must hold the whole exposure |
| | `every` | never | repeats the window until the run ends, and needs `to` |
| | `exposure` | 1s | how long the shutter is open |
| | `tolerance` | 1 | degrees that the camera may be off, 0.001 to 90 |
| | `must` | off | `on` makes each of its windows a must-have |

## The craft

- The camera is on the front. The solar panel and the sun sensor are on the back.
- It turns at up to 30° a second, and a half turn takes about 8 s. The flywheel has 1/200 of the
  craft's inertia, so its top speed of 3000 rpm can absorb a spin of just under 90° a second.
- The turntable's friction leaves about 590 rpm in the flywheel for each lap in one direction,
  however slow. Straying in an eclipse and turning back leaves next to nothing. The fans shed 100
  rpm a second.
- The sun sensor gives the exact heading within 60° of the lamp. Elsewhere the craft steers by its
  gyro, so a long exposure or a tight tolerance can stray without the controller knowing.
- The electronics draw 0.1 W, the motor up to 0.4 W, the fans 0.6 W and the camera 1.5 W.

Must-haves aside, the controller takes the window that closes first. Its estimate of the cost covers
the turn, the exposure and the way back to the lamp, at full motor power and with no light. If
there's time, it first goes to the lamp to recharge, to shed speed, to slow its own spin or to
correct the gyro. It also rests there whenever it has nothing to do. If only a fast flywheel is in
the way of a window, it waits to see what a rest does for that. It plans one picture at a time, so a
better mission can often save a window that it loses.

## Must-haves

`must=on` marks a target that the mission is for, so that a trifle doesn't take its time:

    target comet at=0 from=30s to=50s exposure=5s must=on

A window comes up 11.78 s, the longest turn, before it opens.

- **Must-haves go first** among the windows that have come up, and within each kind the one that
  closes first does. A must-have only gives way to another must-have. The craft sets out for no
  ordinary picture until it's settled, which means taken or lost. That holds even while it waits for
  a recharge or through an eclipse.
- **An ordinary picture has to end in time** for every must-have that hasn't come up, which is
  11.78 s before that one's last possible start. For the comet above, that's by 33.22 s. Otherwise
  the window waits until the next must-have is settled, even if it's then too late. `--show moves`
  gives that as `waiting for a more urgent window to pass`.
- **It also has to leave the next must-have its charge.** It waits in the same way if that one could
  be paid for without it but not after it. Any recharging that fits in that one's time counts.
- **If there's no time for the lamp first,** the craft goes straight to a must-have.

A must-have can still be lost, and is then listed with its reason. **It can't use the reserve,** or
what an eclipse needs. For charge, the controller only looks ahead to the next one. It goes by its
estimates, which can be a few joules out, or further with a nearly full flywheel or after a large
drift.

The totals gain a line such as `Must-haves: 3 of 4 taken`. Those windows count in the other totals
too.

## Eclipses

`eclipse from=55m to=90m every=90m` puts the lamp out for the last 35 minutes of each 90-minute
orbit. The run's end cuts an eclipse short. missions/orbits.txt has three orbits to practice on:

    tmp/desksat missions/orbits.txt --show moves

In an eclipse the panel makes nothing, and the electronics take 6 J a minute. The controller knows
the schedule. It rests where it believes it would charge, and doesn't search for the lamp. Turns and
exposures may run across either edge, and a flat craft revives if the returning lamp lights its
panel enough.

**Drift spoils pictures quickly.** The sun sensor sees nothing, so the gyro drifts at every heading.
At the default 0.5° a minute, a picture with the default tolerance of 1° strays if it ends more than
two minutes into an eclipse, and after 35 minutes the craft is 17.5° off. In general, the minutes
that you have are the tolerance divided by the drift.

**A picture has to leave enough for the electronics,** as well as the reserve. If it's planned to
end in an eclipse, its cost includes 0.1 W for the rest of that one. Otherwise it includes 0.1 W for
all of the next, less what the craft would gain at the lamp before then. A loss shows that part, as
in `(needs 186.775 J with 117.000 for the eclipse, 180.571 to spare)`. The fans also leave what the
rest of an eclipse needs.

**The craft waits for the lamp** if a picture needs a recharge or a gyro correction, and its window
lasts long enough. It waits through as many eclipses as it takes, even with a flat battery, and more
urgent windows get their turn meanwhile. In an eclipse, `--show moves` gives that as `waiting for
the lamp to come back`. If waiting can't help, a window that can't be paid for is lost, and a
picture that the drift may spoil is tried anyway.

The totals count the eclipses that began, and give the lowest charge at the end of any, as in
`3 eclipses, with the battery down to 34% at 1:30:00.00`.

## Limits

These are known, and REVIEWS.md has a mission for each.

- A must-have whose window is no longer than its exposure can be lost for time if it comes up while
  the craft is turning back to the lamp, even though the picture before it ended in good time.
- An ordinary picture that never fits between must-haves holds up the less urgent ones that would.
- A must-have that waits through an eclipse holds up every ordinary window meanwhile.
- A must-have at the end of an eclipse can be lost by a narrow margin. It's judged by an estimate,
  and isn't tried until its last possible start.
- The craft leaves the lamp 11.78 s before a window opens, and drifts while it waits. That can spoil
  a picture with a tolerance of about 0.1°.
- A target just 60° from the charging heading may count as out of the sun sensor's view, depending
  on how it's written. With the lamp at 180, `at=-60` waits through an eclipse for a correction, but
  `at=300` may be shot in the dark.
- A picture that ends just as the drift reaches its tolerance, as at two minutes into an eclipse by
  default, neither counts nor waits for the lamp.
- The smallest drifts are rounded down a lot: `drift=0.001` is flown as about half of that.
- A larger battery can strand the craft in a long eclipse, since it follows its gyro further from
  the lamp before it goes flat. The losses then only say `would use the reserve`.
- The fans don't use the reserve. So a craft that starts with a fast spin and a low battery can
  stall with its panel turned from the lamp, and go flat for good.

## Speed

A tick is 10 ms, and an angle is a wrapping 32-bit integer. The output is exactly what running every
tick would give, but few ticks are run one at a time:
- Time spent parked, holding a bearing or cruising is passed over in a few steps.
- Braking is predicted from a chart, and checked 16 ticks at a time (src/braking.stet).
- In a long mission, up to four other cores fly stretches that lie ahead, from a guessed state. The
  real flight reuses each of their turns that starts as its own does (src/scouts.stet). Set
  `STET_CORES=1` to use one core, which takes the least CPU time in all. The other cores only start
  once no eclipse is left.

These were measured on a machine with four cores, with the list written to a file:

| Mission | Four cores | One core | Memory on four |
|-|-|-|-|
| 60 days of 40 repeating targets, with 280,000 windows | 0.12 s | 0.3 s | 3 MB |
| The same, with exposures that keep the battery near its reserve | 0.19 s | 0.3 s | 3 MB |
| 60 days of 100,000 one-off targets | 0.07 s | 0.15 s | 7 MB |
| A year of 90-minute orbits, with three daily targets | 0.3 s | 0.3 s | 3 MB |

Memory depends on the number of targets, and not on the length of the run. About 2 MB of it is the
program's code. A craft that tumbles, turns with a nearly full flywheel, or is trying to move on an
all but flat battery is still flown tick by tick. That takes 0.1 to 0.9 s for each day of it. Under
a lamp of 0.1 to 0.13 W, a craft that goes flat does the last of those after each eclipse, so a year
of orbits can take from 5 s to a minute. Eclipses also take longer with a larger drift.

src/main.counts holds the branch counts that the build is tuned by. After rewriting the busiest
code, make it again with `stet build --profile -- COMMAND`, on a mix of missions.

## How sure is it?

Proved, for every mission and any number of cores:
- **Each picture and each rest leaves just the state that running every tick would.** That covers
  all the shortcuts and reused turns under "Speed". src/model.stet says what a tick does, and
  `Satellite.tick` is proved to do the same.
- With fans and friction off, the craft and the flywheel keep exactly the angular momentum that they
  started with. The flywheel then only changes by the motor's torques, in a shortcut too.
- An exposure is reported as a picture if, and only if, the true heading was within tolerance at
  every tick of it, including both ends. It lies inside the window that it's reported for, and the
  error that's reported is the worst of those ticks.
- Each of the mission's windows gets exactly one outcome, and nothing else gets one. Storing a
  target doesn't change its name or its settings.
- No target is attempted if its estimated cost would use the reserve, and no attempt ends with the
  battery below the reserve. The electronics can still drain it at other times, as under a dim lamp.
- An exposure that ends in an eclipse leaves the reserve, plus enough to run the electronics until
  that eclipse ends.
- While the schedule has the lamp out, the battery never gains charge and the gyro is never
  corrected. The lowest charge at an eclipse's end is the one that running every tick would give.
- The flywheel stays within its top speed, and the battery between nothing and its capacity.
- Once a must-have has come up, the craft sets out for no ordinary picture until that must-have is
  taken or lost. It does finish a picture that it had already set out for.
- The craft sets out for no ordinary picture that's planned to end less than the longest turn before
  the last possible start of any must-have that's still to be settled.
- For lack of time, the rules for giving way only hold a picture back for a window that opens less
  than the longest turn after the picture would end. That the flight follows those rules is only
  tested, and pictures that are queued behind a waiting one wait too, however short they are.
- Taking a picture, resting and deciding on a window allocate no memory.

Where the proofs stop:
- They start from a mission that has been read, and end at the events that the report is given.
  Each window is proved to get one outcome, in `Flight.finish`. That the report is then given each
  outcome just once, and no others, is only tested.
- They don't say that a window is used if it could be, even a must-have. A controller that lost
  every window for lack of time would pass them.
- They don't rule out a crash, or a run that never ends. That no number overflows, that every index
  is in range, and that times stay in order and within the run are checked as the program runs.
- The braking chart isn't proved. Each tick that it predicts is checked as it runs, and one that
  fails is worked out again. The check is proved, so a wrong chart can only make a run slower, or
  stop it on one of the range checks above. Likewise a scout's bad guess only wastes its work.

Only tested:
- reading the mission, starting from its heading and charge, and the printed text and totals
- the size of the physical effects, and of the estimates, and that turns finish within those
- that the longest turn is 11.78 s, and that windows come up that long before they open, in order
- that the controller takes the pictures that it can. "Limits" has cases where it doesn't.
- how long an ordinary picture waits for a must-have, and that must-haves only give way to each
  other
- that an ordinary picture leaves the next must-have its charge
- that a window which waits its turn doesn't change the plan that's under way
- the size of a cost's part for an eclipse, when the craft waits for the lamp, and the number of
  eclipses in the totals
- that a whole flight has the events of a plain one, which runs every tick (src/every_tick.tests).
  That's tried on drawn missions of several hours, with and without eclipses, on shorter ones with
  must-haves, and on exposures and rests of two and three days.

The tests also keep plain versions of the agenda, the reader, the rows and the forecast of charge, and
compare the fast ones with them. The longer proofs are in src/proofs/.
