# desksat

desksat simulates a toy satellite on a turntable, so that a student team can practice planning
missions. You write a mission, which says where a lamp is, what to photograph around the room, and
when. The program flies it, and lists the pictures that were taken and the opportunities that were
lost, with the reason for each loss.

It helps to know these words first:

- The **flywheel** is a heavy wheel inside the craft. The craft turns one way by spinning it the
  other way. It has a top speed, so small fans are used to shed the speed that builds up in it.
- A **window** is a span of time in which a target may be photographed. Each window is one
  opportunity, and is **settled** once its picture is taken or lost.
- The **reserve** is the part of the battery that pictures may not use. The battery recharges when
  the craft turns its solar panel to the lamp.
- The **controller** is the craft's own software. It chooses when to turn, shoot and recharge.

## A first mission

This mission is in missions/first.txt. It lasts two minutes, and asks for three pictures. Each `at`
is a direction in degrees, `from` and `to` are the window, and `exposure` is how long the shutter
stays open.

```text
run for=2m
lamp at=180
target door at=90 from=10s to=30s exposure=2s
target cat at=0 from=1m to=1m5s exposure=2s
target clock at=200 from=1m to=1m8s exposure=2s
```

Build the program with the Stet toolchain, and give it the file:

    stet build -o tmp/desksat
    tmp/desksat missions/first.txt

It prints this:

```text
      time  battery   flywheel  event    target  details
0:00:12.00      98%   -146 rpm  picture  door    shot at 0:00:10.00, within 0.078°
0:01:02.00      99%      0 rpm  picture  cat     shot at 0:01:00.00, within 0.001°
0:01:02.00      99%      0 rpm  LOST     clock   0:01:00.00 to 0:01:08.00: no time to turn and shoot

2 pictures taken, 1 opportunity lost
  1: no time to turn and shoot
At 0:02:00.00 the battery is at 100% and the flywheel at 0 rpm.
```

Each line shows the time, the battery and the flywheel at the moment that a window was settled. For
a picture, `within` is the furthest that the camera strayed from its target. The clock was lost
because the craft couldn't turn round from the cat in time. Change its `to=1m8s` to `to=1m20s`, and
all three pictures are taken. missions/office.txt is a harder plan to mend.

A window can be lost for four reasons:

| The list says | What happened |
|-|-|
| `no time to turn and shoot` | The craft couldn't have finished the picture before the window closed. |
| `would use the reserve` | The battery was too low, and recharging couldn't have paid for it in time. |
| `flywheel too fast to turn` | The flywheel was too near its top speed to make the turn. |
| `strayed out of tolerance` | The shutter opened, but the camera was further off than the target allows. |

Add `--show moves` to see the controller's decisions too, or `--show totals` to see only the totals.
If you name no file, the program reads the mission from standard input.

It exits with 0 if the mission was flown, even with losses. It exits with 1 for a mistake in the
mission, with 2 for a wrong option or an unreadable file, and with 3 if output was lost.

## Writing a mission

A mission has a `run` line, a `lamp` line, any number of `target NAME` lines, and optionally a
`battery`, a `craft` and an `eclipse` line. Settings are written `key=value`, and `#` starts a
comment. Angles are degrees counterclockwise, from -360 to 360. Numbers have up to three places.
Times look like `0`, `2.5s`, `1h30m` or `7d`, in steps of 0.01 s and up to `36500d`.

| Line | Setting | Default | Meaning |
|-|-|-|-|
| `run` | `for` | needed | how long the run lasts |
| `lamp` | `at` | needed | its direction |
| | `watts` | 1 | what the panel makes when it faces the lamp, 0.001 to 1000 |
| `battery` | `joules` | 300 | its capacity, 0.001 to 1000000000 |
| | `charge` | 100 | percent full at the start |
| | `reserve` | 20 | percent that pictures may not use |
| `craft` | `heading` | 0 | where the camera points at the start |
| | `spin` | 0 | degrees a second at the start, -720 to 720 |
| | `drift` | 0.5 | the gyro's error in degrees a minute, -10 to 10 |
| | `fans`, `friction` | on | `on` or `off` |
| `eclipse` | `from` | 0 | when the lamp goes out, which must be before the run ends |
| | `to` | needed | when it comes back, which must be after `from` |
| | `every` | never | repeats the eclipse until the run ends, and must be longer than it |
| `target NAME` | `at` | needed | its direction |
| | `from`, `to` | the whole run | the window, which must hold the whole exposure |
| | `every` | never | repeats the window until the run ends, and needs `to` |
| | `exposure` | 1s | how long the shutter is open |
| | `tolerance` | 1 | degrees that the camera may be off, 0.001 to 90 |
| | `must` | off | `on` makes each of its windows a must-have, which goes before the others |

## The craft

Its sizes and speeds were chosen to suit a desk toy, and weren't measured on one.

- The camera is on the front. The solar panel and a sun sensor are on the back.
- It turns at up to 30° a second, and a half turn takes about 8 s. The flywheel has 1/200 of the
  craft's inertia, so its top speed of 3000 rpm can absorb a spin of just under 90° a second.
- The turntable's friction leaves about 590 rpm in the flywheel for each lap in one direction,
  however slow. Straying a little and turning back leaves next to nothing. The fans shed 100 rpm a
  second.
- The sun sensor gives the exact heading while the panel is within 60° of the lamp. Elsewhere the
  craft steers by a gyro, which slowly drifts from the truth until the sun sensor corrects it. So a
  long exposure or a tight tolerance can stray without the controller knowing.
- The electronics draw 0.1 W, the motor up to 0.4 W, the fans 0.6 W and the camera 1.5 W.

## How the controller plans

The longest turn takes 11.78 s, so a window **comes up** for planning that long before it opens. It
can therefore be listed as lost before it has opened. Of the windows that have come up, the
controller takes the one that closes first, unless there's a must-have among them.

It then estimates what the picture would cost the battery. That covers the turn, the exposure and
the way back to the lamp, at full motor power and with no light. If there's time, the craft first
goes to the lamp to recharge, to shed speed, to slow its own spin or to correct the gyro. It also
rests there whenever it has nothing to do. If only a fast flywheel is in the way of a window, it
waits to see what a rest does for that.

The controller plans one picture at a time, so a better mission can often save a window that it
loses.

## Must-haves

`must=on` marks a target that the mission is for, so that an ordinary picture doesn't take its time:

    target comet at=0 from=30s to=50s exposure=5s must=on

- **Must-haves go first** among the windows that have come up, and within each kind the one that
  closes first does. A must-have only gives way to another must-have. The craft sets out for no
  ordinary picture until the must-have is settled. That holds even while it waits for a recharge or
  through an eclipse.
- **An ordinary picture has to end in time** for every must-have that hasn't come up, which is
  11.78 s before the last moment that its shutter could open. That moment is its last possible
  start. For the comet above it's 45 s, so the picture has to end by 33.22 s. Otherwise the window
  waits until the next must-have is settled, even if it's then too late. `--show moves` says
  `waiting for a more urgent window to pass`.
- **It also has to leave the next must-have its charge.** It waits in the same way if that one could
  be paid for without it but not after it. Any recharging that fits in that one's time counts.
- **If there's no time for the lamp first,** the craft goes straight to a must-have.

A must-have can still be lost, and is then listed with its reason. **It can't use the reserve,** or
what an eclipse needs. For charge, the controller only looks ahead to the next one. It goes by its
estimates, which can be a few joules out, or further with a nearly full flywheel or after a large
drift.

The totals gain a line such as `Must-haves: 3 of 4 taken`. Those windows count in the other totals
too.

## Eclipses

An eclipse is a time when the lamp is out. The line `eclipse from=55m to=90m every=90m` puts it out
for the last 35 minutes of each 90-minute orbit. missions/orbits.txt has three orbits to practice
on:

    tmp/desksat missions/orbits.txt --show moves

In an eclipse the panel makes nothing, and the electronics take 6 J a minute. The controller knows
the schedule. It rests where it believes it would charge, and doesn't search for the lamp. Turns and
exposures may run across either edge, and a flat craft revives if the returning lamp lights its
panel enough.

**Drift spoils pictures quickly.** The sun sensor sees nothing, so the gyro drifts at every heading.
At the default 0.5° a minute, a picture with the default tolerance of 1° strays if it ends more than
two minutes into an eclipse, and after 35 minutes the craft is 17.5° off. In general, the minutes
that you have are the tolerance divided by the drift.

**A picture has to leave enough for the electronics,** as well as the reserve. If it's planned to
end in an eclipse, its cost includes 0.1 W for the rest of that one. Otherwise it includes 0.1 W for
all of the next, less what the craft would gain at the lamp before then. A loss shows that part, as
in `(needs 186.775 J with 117.000 for the eclipse, 180.571 to spare)`. The fans also leave what the
rest of an eclipse needs.

**The craft waits for the lamp** if a picture needs a recharge or a gyro correction, and its window
lasts long enough. It waits through as many eclipses as it takes, even with a flat battery, and more
urgent windows get their turn meanwhile. In an eclipse, `--show moves` gives that as `waiting for
the lamp to come back`. If waiting can't help, a window that can't be paid for is lost, and a
picture that the drift may spoil is tried anyway.

The totals count the eclipses that began, and give the lowest charge at the end of any, as in
`3 eclipses, with the battery down to 34% at 1:30:00.00`.

## Limits

These are the known cases where the controller loses a picture that it might have taken, or the
simulation is off. The examples have the lamp at 180, and those with an eclipse have
`eclipse from=55m to=90m`.

- A must-have whose window is no longer than its exposure can be lost for lack of time, if it comes
  up while the craft is turning back to the lamp. That can happen even though the picture before it
  ended in good time. One more second in its window can be enough to save it.
- An ordinary picture that never fits between must-haves holds up the less urgent ones that would.
  With a must-have every minute, a 60 s exposure waits until it's lost, and so does a 10 s one
  that's queued behind it.
- A must-have that waits through an eclipse holds up every ordinary window meanwhile, even those
  that could be shot in the dark.
- A must-have at the end of an eclipse can be lost by a narrow margin, as `at=0 from=90m to=90m2s
  tolerance=20` is. The controller gives up on the strength of an estimate, and doesn't keep trying
  until the last possible start.
- The craft leaves the lamp 11.78 s before a window opens, and drifts while it waits. That can spoil
  a picture with a tolerance of about 0.1°.
- A target at the very edge of the sun sensor's view may count as outside it, depending on how its
  direction is written. `at=-60` waits through an eclipse for the gyro to be corrected, but `at=300`
  may be shot in the dark, and stray.
- A picture that ends just as the drift reaches its tolerance neither counts nor waits for the lamp.
  With the default settings, that's one which ends exactly two minutes into an eclipse.
- The smallest drifts are rounded down a lot, so `drift=0.001` is flown as about half of that.
- A larger battery can strand the craft in an eclipse of many hours. The craft follows its gyro
  further from the lamp before it goes flat, and the returning light then misses its panel. The
  losses that follow only say `would use the reserve`.
- The fans don't use the reserve. So a craft that starts with a fast spin and a low battery, such as
  `spin=150` and `charge=10`, can stall with its panel turned from the lamp, and go flat for good.

## Speed

The simulation moves in **ticks** of 0.01 s. Its output is exactly what running every tick would
give, but it takes shortcuts through most of them, and shares a long mission among several cores.
Set `STET_CORES=1` to keep it to one core.

These were measured on a machine with four cores, with the list written to a file:

| Mission | Four cores | One core | Memory on four |
|-|-|-|-|
| 60 days of 40 repeating targets, with 280,000 windows | 0.12 s | 0.3 s | 3 MB |
| The same, with exposures that keep the battery near its reserve | 0.19 s | 0.3 s | 3 MB |
| 60 days of 100,000 one-off targets | 0.07 s | 0.15 s | 7 MB |
| A year of 90-minute orbits, with three daily targets | 0.3 s | 0.3 s | 3 MB |

Memory depends on the number of targets, and not on the length of the run. Some missions are much
slower, because they have to be flown tick by tick. That's so while a craft tumbles, turns with a
nearly full flywheel, or tries to move on an all but flat battery, and it takes 0.1 to 0.9 s for
each day of that. A craft that can never stop, as with `spin=120 fans=off friction=off`, tumbles for
the whole run. Under a lamp of 0.1 to 0.13 W, a craft that goes flat struggles to move after each
eclipse, so a year of orbits can take from 5 s to a minute. Eclipses also take longer with a larger
drift.

## What is proved, and what is only tested

Stet's compiler can prove that a rule holds for every input. A test only tries some inputs.

These rules are proved, for every mission and any number of cores:

- Each picture and each rest leaves just the state that running every tick would, whatever shortcuts
  are taken.
- With fans and friction off, the craft and the flywheel keep exactly the angular momentum that they
  started with. The flywheel then only changes by what the motor does.
- An exposure is reported as a picture if, and only if, the true heading was within tolerance at
  every tick of it, including both ends. It lies inside the window that it's reported for, and the
  error that's reported is the worst of those ticks.
- Each of the mission's windows gets exactly one outcome, and nothing else gets one. Storing a
  target doesn't change its name or its settings.
- No target is attempted if its estimated cost would use the reserve, and no attempt ends with the
  battery below the reserve. The electronics can still drain it at other times, as under a dim lamp.
- An exposure that ends in an eclipse leaves the reserve, plus enough to run the electronics until
  that eclipse ends.
- While the schedule has the lamp out, the battery never gains charge and the gyro is never
  corrected. The lowest charge at an eclipse's end is the one that running every tick would give.
- The flywheel stays within its top speed, and the battery between nothing and its capacity.
- Once a must-have has come up, the craft sets out for no ordinary picture until that must-have is
  taken or lost. It does finish a picture that it had already set out for.
- The craft sets out for no ordinary picture that's planned to end less than the longest turn before
  the last possible start of any must-have that's still to be settled.
- For lack of time, the rules for giving way only hold a picture back for a window that opens less
  than the longest turn after the picture would end. That the flight follows those rules is only
  tested, and pictures that are queued behind a waiting one wait too, however short they are.
- Taking a picture, resting and deciding on a window allocate no memory.

The proofs leave these things out:

- They start from a mission that has been read, and end before anything is printed. Each window is
  proved to get one outcome, but it's only tested that the list then shows each outcome just once,
  and no others.
- They don't say that a window is used if it could be, even a must-have. A controller that lost
  every window for lack of time would pass them.
- They don't rule out a crash, or a run that never ends. The program checks as it runs that no
  number overflows, that every index is in range, and that times stay in order and within the run.
- Two of the shortcuts start from guesses that aren't proved: how the craft will brake, and what
  state it will be in later on. Each guess is checked before it's used, and the check is proved. So
  a wrong guess can only make a run slower, or stop it on one of the checks above.

These things are only tested:

- The mission is read correctly, the craft starts from its heading and charge, and the printed text
  and totals are right.
- The physical effects and the estimates have the right sizes, and turns finish within their
  estimates.
- The longest turn is 11.78 s, and windows come up that long before they open, in order.
- The controller takes the pictures that it can. "Limits" has cases where it doesn't.
- An ordinary picture waits for a must-have for as long as it should, and leaves the next one its
  charge. Must-haves only give way to each other.
- A window that waits its turn doesn't change the plan that's under way.
- A cost has the right part for an eclipse, the craft waits for the lamp when it should, and the
  totals have the right number of eclipses.
- A whole flight has the same events as a plain version that runs every tick. That's tried on random
  missions of several hours, with and without eclipses, on shorter ones with must-haves, and on
  exposures and rests of two and three days.

## Changing the program

NOTES.md has the rules that must always hold, and the finer points of the controller's behavior.
DEVELOPING.md says how the code is laid out, checked and tuned.
