# Notes

## Rules that must always hold
1. With fans and friction off, the craft and the flywheel together keep exactly the angular momentum
   that they started with.
2. A picture counts only if the camera really pointed within tolerance for the whole exposure,
   whatever the controller believed.
3. No target, even a must-have, is attempted if its estimated cost would use the reserve, and no
   picture leaves the battery below the reserve. An exposure that ends in an eclipse also leaves
   enough to run the electronics until that eclipse ends.
4. Every window is listed exactly once, as a picture or as lost, and a picture is taken inside its
   window.
5. The hardware never does the impossible: the flywheel stays within its top speed, and the battery
   holds between nothing and its capacity.
6. A long run is as exact as a short one. The output is that of running every tick, whatever
   shortcuts are taken and however many cores there are. The state doesn't grow.
7. While the lamp is out, the battery never gains charge and the gyro is never corrected.
8. The craft never sets out for an ordinary picture while a must-have has come up and isn't settled.
   Nor does it for one that's planned to end too late for any must-have, or to spend the charge that
   the next one needs.
9. A window that comes up and waits its turn doesn't change the plan that's under way.

## Other rules

### Windows
- The end of the run cuts a window or an eclipse short, for costs and totals too. A target whose
  first window opens at or after the end is a mistake in the mission.
- A target's repeats can't overlap. Several targets may have the same name.
- A window's last possible start is its close less its exposure. One that's shorter than its
  exposure is just lost, and its opening counts as its last possible start.
- Ties go to the target that's listed first, whether two windows of one kind close together or two
  must-haves open together.
- A picture that strayed isn't taken again, since the controller can't tell.

### Giving way
- In the first half of its window, a picture gives way to the next window to open, if it would end
  less than the longest turn before that one's last possible start and could still be taken after it
  closes. For a must-have, that's the next must-have to open. The controller looks no further ahead,
  and only checks the time, so the picture that waited can then be lost to the reserve.
- While a window waits, for any reason, the less urgent ones wait behind it. More urgent ones go
  ahead of it if they fit.
- The charge that an ordinary picture would leave a must-have is reckoned as its cost is. So a
  picture near the lamp may wait although it would have done no harm, and under a dim lamp it may
  wait for a must-have that's days off. It doesn't wait for the charge of a must-have that it would
  leave out of reach anyway, as with a full flywheel.

### Estimates and visits to the lamp
- Estimates are on the safe side, so a window that could barely be met may be lost. A turn's is
  about a second too long, and whether waiting can help is a few seconds and a joule or two out.
- If a turn hasn't settled in time, the shutter still opens if the controller believes that it's
  within a fifth of a degree. Otherwise the turn is planned again.
- A visit to the lamp charges only enough for the picture that it's for, and its plan allows for
  what friction adds to the flywheel on the way there. It's only cut short if a more urgent window
  sends the craft on a turn or a visit of its own, and not if that one is lost on the spot.
- The controller knows its first heading, and how large the gyro's drift is, but not its direction.
  If the lamp is lit and isn't where it expects, it searches the room.
- A picture in the sun sensor's view waits for a correction if it would run far enough into an
  eclipse for the drift to spoil it. One that's out of view doesn't wait through an eclipse for a
  correction if the drift in its exposure alone is more than its tolerance.

### The flywheel and the battery
- The fans run only while the craft rests. They start above 500 rpm, and above 1500 rpm the craft
  sheds before its next picture if there's time.
- A window isn't given up for speed that a rest could take away in time. The craft rests and looks
  again, at most once a second. That's so if the flywheel, the fans or friction could stop it, and:
  - it spins faster than 31° a second, or faster than 1° a second with the flywheel in the way, even
    if the battery can't pay to stop it, or
  - the flywheel would be above 1500 rpm with the craft still, and it could be ready but for that.
    Without fans, this only lasts until the craft has stopped, which can take a few minutes. It then
    recharges where it is, if it needs to, and the window is lost if the flywheel is still too fast.
- The craft never takes the long way round, even if that leaves it stuck in the dark, and doesn't
  wait for an eclipse or the drift to change which way is shorter.
- The flywheel's own bearing has no friction. Rounding leaves up to about 0.4 rpm in it for each 35
  minutes that the craft follows its gyro, which can add up over months without fans.
- A tick that the battery can't pay for runs no motor, fan or camera. A flat craft only revives if
  its panel makes more than 0.1 W, so one that stops with its panel turned from the lamp stays there
  for the rest of the run.

### Timing and output
- A tick has the light of the moment that it starts, and the sun sensor is read as it ends. So the
  last correction before an eclipse is 0.01 s before `from`, and the next can be at `to`.
- `--show moves` has a line each time that a window is planned. A waiting craft plans again whenever
  it looks at its speed again, or the lamp goes out or comes back. An ordinary window that waits for
  a must-have gets just one line for that wait.
- The totals compare the exact charges at the ends of eclipses, and not the rounded percentages.
- The list is written about 32 KB at a time, even to a terminal.
