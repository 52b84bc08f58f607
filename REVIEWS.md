# Reviews

## 2027-01-09, after must-haves
Tried:
- 40,000 drawn missions with must-haves, some of them at the end of the longest run. Each window was
  listed once, each picture lay inside its window, and no ordinary picture broke the ticket's order
  or its 11.78 s rule. Nothing crashed or hung.
- 150,000 small missions, where a lost must-have was flown again with a narrower window, or without
  a target that hadn't been attempted.
- 1,500 missions of 20 days on one core and on four, which agreed, and a million targets in a
  century, which took 1.3 s.
- Wrong `must=` values, odd names, CR LF, a byte-order mark, a file cut short, one given twice, a
  link, a folder, and the program's own output as a mission. All were handled properly.

Each mission below also has the line `lamp at=180`, and `run for=10m` unless it has its own.

### Bugs, worst first
**1. A must-have is lost because a less urgent one comes up while the craft heads for the lamp.**

    target poster at=180 from=20s to=45s exposure=20s
    target comet at=90 from=46s to=61s exposure=5s tolerance=0.3 must=on
    target moon at=0 from=56s must=on

- Right: the comet and then the moon. The ticket has a must-have shot whenever the craft can get to
  it in time, and the moon is open until the run ends. Without the moon, or if it's ordinary, the
  comet is shot at 0:00:54.77.
- Seen: `finding the lamp first` for the comet at 0:00:40.00. At 0:00:44.22, just as the moon comes
  up, the comet is lost with `no time to turn and shoot`. `Must-haves: 1 of 2 taken`.
- It can also spoil the picture. With the poster `at=90`, the comet `to=56s exposure=2s` and the
  moon `from=53s`, the visit is dropped at 0:00:41.22 and the comet strays by 0.309°. Without the
  moon it's within 0.036°.

**2. An ordinary picture that ends in good time still costs a must-have its picture.**

    target poster at=120 from=20s to=40s exposure=10s
    target comet at=240 from=44s to=49s exposure=5s must=on

- Right: the comet, shot at 0:00:44.00. The poster ends 14 s before that, which is more than the
  longest turn. The craft can get there: with the comet `to=50s` it shoots at 0:00:44.00 from the
  same state. So it does if the poster has `exposure=12s`, and ends later.
- Seen: the comet is lost at 0:00:32.22 with `no time to turn and shoot`, while the craft is on its
  way back to the lamp. `Must-haves: 0 of 1 taken`.
- NOTES.md allows that a window that could barely be met may be lost. But this is the loss that the
  ticket's 11.78 s is there to prevent, and it needs neither the full flywheel nor the large drift
  that README.md warns of. It was 18 of 2,880 such pairs, all with a window just as long as the
  exposure.

**3. `at=300` and `at=-60` are the same direction, but only one gets its picture.**

    run for=3h
    battery joules=1000
    eclipse from=55m to=90m
    target comet at=300 from=80m to=2h exposure=30s tolerance=0.2

- Right: it waits for the lamp, and is shot at 1:30:03.38 within 0.001°, as with `at=-60`. Its
  mirror image `at=60` waits too. README.md has the sun sensor work within 60° of the lamp, and a
  picture wait for a correction if its window is long enough.
- Seen: it's shot at once in the dark, and lost with `strayed out of tolerance (12.748° off)`.

**4. The smallest drifts are flown as much less than was asked for.** This one is minor.

    run for=2d
    battery joules=1000000
    craft drift=0.001
    target star at=180 exposure=1000m tolerance=0.6

- Right: it strays, since 1,000 minutes at 0.001° a minute is 1°.
- Seen: a picture, `within 0.503°`. Likewise `drift=0.002` gives 1.509° in place of 2°, and
  `drift=0.01` gives 9.556° in place of 10°.

### For the owner to decide
The ticket, README.md or NOTES.md allows each of these, but a user could be hurt by it.

1. **An ordinary picture can spend the charge that a must-have needs.** After `poster at=180
   exposure=95s`, `comet at=0 from=2m to=3m exposure=60s must=on` is lost to the reserve. It's taken
   if it's alone. Should charge be set aside for the next must-have?
2. **A must-have with a long window hides a short one behind it.** `poster at=0 to=2m exposure=60s`
   waits for `comet at=0 from=30s to=50s exposure=5s must=on`. Add `moon at=0 from=25s must=on`, and
   the poster goes ahead and the comet is lost. Should the craft look past the next must-have?
3. **A picture that never fits between must-haves blocks those that would.** With `comet at=0
   from=50s to=55s every=1m exposure=5s must=on`, `poster at=0 to=5m exposure=60s` waits for five
   minutes. `door at=0 to=5m exposure=10s`, listed after it, gets no plan line and is lost with `no
   time to turn and shoot`, though the craft was idle for most of that time. Should it go ahead?
4. **A must-have that waits for the lamp stops everything else.** In a run of 2h with `eclipse
   from=55m to=90m`, `comet at=90 from=60m must=on` costs `door at=0 from=61m to=62m every=5m
   tolerance=20` six windows. Without `must=on`, those six and the comet are all taken. The ticket's
   first rule asks for this. Should it hold while the must-have can only wait?
5. **A craft at the lamp sets out 11.78 s early, and drifts while it waits.** `comet at=90 from=1m
   exposure=5s tolerance=0.1 must=on` strays by 0.118°, with nine minutes of its window left. With
   `from=0` there's no wait, and it's within 0.061°. Should it leave just in time? That would change
   the output of missions without must-haves too.
6. **Must-haves at the end of an eclipse are lost by narrow margins.** In a run of 2h with `eclipse
   from=55m to=90m`, `comet at=60 from=89m56s to=90m46s exposure=20s must=on` is lost to the reserve,
   but it's taken with the narrower `from=90m17s`. And `comet at=0 from=90m to=90m2s tolerance=20
   must=on` is lost for lack of time, though the craft is only 17.5° off. Should a must-have be
   tried until its last possible start?
