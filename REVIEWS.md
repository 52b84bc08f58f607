# Reviews

Bugs 1, 5, 6 and 7 have since been mended, and questions 1 and 2 answered with a yes. The owner is
leaving the rest as they are, and README.md gives them as limits.

## 2027-01-09, after must-haves
Tried:
- 40,000 drawn missions with must-haves, some of them at the end of the longest run. Each window was
  listed once, each picture lay inside its window, and no ordinary picture broke the ticket's order
  or its 11.78 s rule. Nothing crashed or hung.
- 150,000 small missions, where a lost must-have was flown again with a narrower window, or without
  a target that hadn't been attempted.
- 1,500 missions of 20 days on one core and on four, which agreed, and a million targets in a
  century, which took 1.3 s.
- Wrong `must=` values, odd names, CR LF, a byte-order mark, a file cut short, one given twice, a
  link, a folder, and the program's own output as a mission. All were handled properly.

Each mission below also has the line `lamp at=180`, and `run for=10m` unless it has its own.

### Bugs, worst first
**1. A must-have is lost because a less urgent one comes up while the craft heads for the lamp.**

    target poster at=180 from=20s to=45s exposure=20s
    target comet at=90 from=46s to=61s exposure=5s tolerance=0.3 must=on
    target moon at=0 from=56s must=on

- Right: the comet and then the moon. The ticket has a must-have shot whenever the craft can get to
  it in time, and the moon is open until the run ends. Without the moon, or if it's ordinary, the
  comet is shot at 0:00:54.77.
- Seen: `finding the lamp first` for the comet at 0:00:40.00. At 0:00:44.22, just as the moon comes
  up, the comet is lost with `no time to turn and shoot`. `Must-haves: 1 of 2 taken`.
- It can also spoil the picture. With the poster `at=90`, the comet `to=56s exposure=2s` and the
  moon `from=53s`, the visit is dropped at 0:00:41.22 and the comet strays by 0.309°. Without the
  moon it's within 0.036°.

**2. An ordinary picture that ends in good time still costs a must-have its picture.**

    target poster at=120 from=20s to=40s exposure=10s
    target comet at=240 from=44s to=49s exposure=5s must=on

- Right: the comet, shot at 0:00:44.00. The poster ends 14 s before that, which is more than the
  longest turn. The craft can get there: with the comet `to=50s` it shoots at 0:00:44.00 from the
  same state. So it does if the poster has `exposure=12s`, and ends later.
- Seen: the comet is lost at 0:00:32.22 with `no time to turn and shoot`, while the craft is on its
  way back to the lamp. `Must-haves: 0 of 1 taken`.
- NOTES.md allows that a window that could barely be met may be lost. But this is the loss that the
  ticket's 11.78 s is there to prevent, and it needs neither the full flywheel nor the large drift
  that README.md warns of. It was 18 of 2,880 such pairs, all with a window just as long as the
  exposure.

**3. `at=300` and `at=-60` are the same direction, but only one gets its picture.**

    run for=3h
    battery joules=1000
    eclipse from=55m to=90m
    target comet at=300 from=80m to=2h exposure=30s tolerance=0.2

- Right: it waits for the lamp, and is shot at 1:30:03.38 within 0.001°, as with `at=-60`. Its
  mirror image `at=60` waits too. README.md has the sun sensor work within 60° of the lamp, and a
  picture wait for a correction if its window is long enough.
- Seen: it's shot at once in the dark, and lost with `strayed out of tolerance (12.748° off)`.

**4. The smallest drifts are flown as much less than was asked for.** This one is minor.

    run for=2d
    battery joules=1000000
    craft drift=0.001
    target star at=180 exposure=1000m tolerance=0.6

- Right: it strays, since 1,000 minutes at 0.001° a minute is 1°.
- Seen: a picture, `within 0.503°`. Likewise `drift=0.002` gives 1.509° in place of 2°, and
  `drift=0.01` gives 9.556° in place of 10°.

### For the owner to decide
The ticket, README.md or NOTES.md allows each of these, but a user could be hurt by it.

1. **An ordinary picture can spend the charge that a must-have needs.** After `poster at=180
   exposure=95s`, `comet at=0 from=2m to=3m exposure=60s must=on` is lost to the reserve. It's taken
   if it's alone. Should charge be set aside for the next must-have?
2. **A must-have with a long window hides a short one behind it.** `poster at=0 to=2m exposure=60s`
   waits for `comet at=0 from=30s to=50s exposure=5s must=on`. Add `moon at=0 from=25s must=on`, and
   the poster goes ahead and the comet is lost. Should the craft look past the next must-have?
3. **A picture that never fits between must-haves blocks those that would.** With `comet at=0
   from=50s to=55s every=1m exposure=5s must=on`, `poster at=0 to=5m exposure=60s` waits for five
   minutes. `door at=0 to=5m exposure=10s`, listed after it, gets no plan line and is lost with `no
   time to turn and shoot`, though the craft was idle for most of that time. Should it go ahead?
4. **A must-have that waits for the lamp stops everything else.** In a run of 2h with `eclipse
   from=55m to=90m`, `comet at=90 from=60m must=on` costs `door at=0 from=61m to=62m every=5m
   tolerance=20` six windows. Without `must=on`, those six and the comet are all taken. The ticket's
   first rule asks for this. Should it hold while the must-have can only wait?
5. **A craft at the lamp sets out 11.78 s early, and drifts while it waits.** `comet at=90 from=1m
   exposure=5s tolerance=0.1 must=on` strays by 0.118°, with nine minutes of its window left. With
   `from=0` there's no wait, and it's within 0.061°. Should it leave just in time? That would change
   the output of missions without must-haves too.
6. **Must-haves at the end of an eclipse are lost by narrow margins.** In a run of 2h with `eclipse
   from=55m to=90m`, `comet at=60 from=89m56s to=90m46s exposure=20s must=on` is lost to the reserve,
   but it's taken with the narrower `from=90m17s`. And `comet at=0 from=90m to=90m2s tolerance=20
   must=on` is lost for lack of time, though the craft is only 17.5° off. Should a must-have be
   tried until its last possible start?

## 2027-01-09, a second look
The review above was mostly about must-haves. This one is about the rest, and its numbers carry on
from that one's. Tried:
- About 450,000 drawn missions, with first spins, low batteries, dim lamps, eclipses, fans or
  friction off, and settings at their limits. None crashed. 150,000 of them had one target, which
  was tried again with narrower windows if it was lost. Another 100,000 were flown again with the
  room turned, and only 5 of those took or lost different pictures.
- Runs of up to ten years, a century of orbits (20 s), and 500,000 windows that are open at once
  (0.6 s). The slowest took about 0.1 s for each day, which README.md allows.
- 30,000 odd target lines, each with and without a leading space, which were read alike. Also a name
  of 40 MB, a line with a million settings, and wrong options.
- 400 MB of output to a stalled pipe, a non-blocking pipe, a socket and a terminal. It all arrived,
  and under 4 MB was held while it waited. A full disk gives exit code 3.

Each mission below also has the line `lamp at=180`, and `run for=10m` unless it has its own. Mending
any of these bugs will change the output of some missions without must-haves (NOTES.md's rule 10).

### Bugs, worst first
**5. With a fast flywheel, a window is given up although there's plenty of time for it.**

    run for=2h
    battery charge=10
    craft spin=89 fans=off
    target door at=180

- Right: a picture. NOTES.md has a target lost to the reserve only if its window is too short to
  recharge in, and this one lasts two hours. With the narrower `from=5m` it's shot at 0:05:00.00.
- Seen: it's lost at 0:00:06.94 with `would use the reserve`. The battery then charges to 100%.
- It happens with fans too. With `battery charge=10` and `craft spin=80`, `door at=0 from=1m to=2m`
  is lost to the reserve at 0:00:48.22. With `from=70s` it's shot at 0:01:10.07, with 49 s to spare.
- And with a full battery. With just `craft spin=200`, `door at=0 to=1m` is lost at 0:00:18.70 with
  `flywheel too fast to turn`. With `from=30s` it's shot at 0:00:30.00.
- All three are lost with `must=on` as well, though the ticket has a must-have shot whenever the
  craft can get to it in time. NOTES.md only allows for estimates that are a few seconds out.

**6. An ordinary picture is spoiled because a less urgent window comes up on the way to the lamp.**

    target poster at=150 from=20s to=35s exposure=10s
    target comet at=270 from=36s to=66s exposure=20s tolerance=0.3
    target moon at=0 from=43s

- Right: all three, as with the moon `from=60s`, when the comet is shot at 0:00:43.73 within 0.185°.
  The moon is open until the run ends, and README.md has the craft correct its gyro first if there's
  time.
- Seen: `finding the lamp first` for the comet at 0:00:30.00. At 0:00:31.22, just as the moon comes
  up, the craft turns to the comet instead, and it's lost with `strayed out of tolerance (0.403°
  off)`.
- This looks like bug 1, but has no must-have, so a cure for must-haves alone would leave it.

**7. In eclipses, friction fills the flywheel of a craft that has hardly turned.**

    run for=30d
    craft fans=off drift=0.01
    eclipse from=55m to=90m every=90m
    target door at=270 from=20m to=25m every=1d

- Right: 30 pictures, as with `drift=0`. README.md has friction leave about 590 rpm for each lap in
  one direction. This craft drifts 0.35° in an eclipse, which is worth 0.6 rpm, and then turns back.
- Seen: each eclipse leaves 58 rpm for good. The flywheel is full within four days, and 26 of the 30
  windows are lost with `flywheel too fast to turn`.
- At the default drift each orbit leaves 30 rpm, and 24 are lost. So the better gyro does worse.

**8. A picture that ends just two minutes into an eclipse neither counts nor waits.** This one is
minor, but round numbers and the default settings lead straight to it.

    run for=3h
    eclipse from=55m to=90m
    target door at=90 from=56m50s exposure=10s

- Right: a picture, at once or after the eclipse. README.md has the craft wait for a correction if
  the window is long enough. With `from=56m49s` it's shot at once, and with `from=56m51s` it waits
  and is shot at 1:30:05.57.
- Seen: it's shot at once, and lost with `strayed out of tolerance (1.001° off)`.

### For the owner to decide
7. **A larger battery can kill the craft.** In a run of 7d with `eclipse from=16h to=24h every=1d`,
   `door at=0 from=2h to=3h every=1d` gets all 7 pictures with the default 300 J. With `battery
   joules=1000`, or 1500, 2000 or 2500, it gets 1. The craft follows its gyro for longer before it
   goes flat, and never revives. The losses only say `would use the reserve`. NOTES.md allows it.
   Should the craft stop following its gyro in a long eclipse, or the totals say that it's stranded?
8. **The reserve can keep the fans from saving the craft.** In a run of 2h with `battery charge=10`
   and `craft spin=150`, `door at=0` gets four lines of `shedding the flywheel's speed first`, while
   the flywheel stays at 3000 rpm and the battery runs down. Within ten minutes it's flat for good.
   With `reserve=5` the door is shot at 0:01:55.56. NOTES.md has the fans run only above the
   reserve. Should they use it when the craft can't otherwise face the lamp?
