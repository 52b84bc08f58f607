# Notes

## Rules that must always hold
1. With fans and friction off, the craft and the flywheel together keep exactly the angular momentum
   that they started with.
2. A picture counts only if the camera really pointed within tolerance for the whole exposure,
   whatever the controller believed.
3. No target is attempted if its estimated cost would use the reserve, and no picture leaves the
   battery below the reserve. That goes for must-haves too, and so does rule 8.
4. Every window is listed exactly once, as a picture or as lost, and a picture is taken inside its
   window.
5. The hardware never does the impossible: the flywheel stays within its top speed, and the battery
   holds between nothing and its capacity.
6. A long run is as exact as a short one. The output is that of running every tick, with or without
   eclipses, whatever shortcuts are taken and however many cores there are. The state doesn't grow.
7. While the lamp is out, the battery never gains charge and the gyro is never corrected.
8. An exposure that ends in an eclipse leaves the reserve, plus enough to run the electronics until
   that eclipse ends.
9. The craft never sets out for an ordinary picture while a must-have has come up and isn't settled.
10. A window that comes up and waits its turn doesn't change the plan that's under way.
11. The craft never sets out for an ordinary picture that's planned to end too late for any
    must-have, or to spend the charge that the next one needs.

## Other rules
- A target whose cost would use the reserve is only lost if its window is too short to recharge in.
- The sizes and speeds in README.md were chosen to suit a desk toy, and weren't measured on one.
- A window comes up about 12 s before it opens, so it can be listed as lost before it has opened.
- Of two windows of one kind that close together, the target that's listed first goes first.
- In the first half of its window, a job gives way to the next window to open, if it could cost that
  one its picture and could still be done afterward. For a must-have, that's the next must-have to
  open. The controller looks no further ahead, and only checks the time, so the job that waited can
  then be lost to the reserve.
- The end of the run cuts a window short. A target whose first window opens at or after the end is a
  mistake in the mission. A window that's shorter than its exposure is just lost. A job only
  gives way to such a window if it would run into its opening.
- A target's repeats can't overlap. Several targets may have the same name.
- A picture that strayed isn't taken again, since the controller can't tell.
- If a turn hasn't settled in time, the shutter still opens if the controller believes that it's
  within a fifth of a degree. Otherwise the turn is planned again.
- Estimates of turns are about a second too long, so a window that could barely be met may be lost.
- A visit to the lamp charges only enough for the picture that it's for. It's only cut short if a
  more urgent window sends the craft on a turn or a visit of its own, and not if that one is lost on
  the spot.
- The fans run only while the craft rests, and only above the reserve. They start above 500 rpm, and
  above 1500 rpm the craft sheds before its next picture if there's time.
- A window isn't given up while the craft still spins faster than 31° a second, or for the
  flywheel's sake while it turns faster than 1° a second, if there's time to slow down and the
  flywheel, the fans or friction could stop it. That holds even if the battery can't pay for them.
- Nor is one given up while the flywheel would be above 1500 rpm with the craft still, if the craft
  could be ready in time but for that. The craft rests and looks again, at most once a second, with
  a line in `--show moves` each time. Less urgent windows wait meanwhile.
- Without fans, that only lasts until the craft has stopped, which can take a few minutes. It then
  recharges where it is, if it needs to. The window is lost if the flywheel is still too fast to
  turn the short way to it. The craft never takes the long way round, even if that leaves it stuck
  in the dark, and doesn't wait for an eclipse or the drift to change which way is shorter.
- A plan for going by the lamp allows for what friction adds to the flywheel on the way there.
- A craft that can never stop, as with `spin=120 fans=off friction=off`, needn't be fast to fly.
- The controller knows its first heading, and how large the gyro's drift is, but not its direction.
  If the lamp isn't where it expects, it searches the room, but never in an eclipse.
- A tick that the battery can't pay for runs no motor, fan or camera. A craft that stops with a flat
  battery and its panel turned from the lamp stays there for the rest of the run. One that's only
  flat because of an eclipse revives, if the returning lamp gives its panel more than 0.1 W.
- The flywheel's own bearing has no friction.
- Rounding still leaves up to about 0.4 rpm in the flywheel for each 35 minutes that the craft
  follows its gyro. Without fans, that can add up over months.
- The list is written about 32 KB at a time, even to a terminal.

## Other rules for eclipses
- A tick has the light of the moment that it starts, and the sun sensor is read as it ends. So the
  last correction is 0.01 s before `from`, and the next can be at `to`.
- A picture's cost has a part for the eclipse that its exposure is planned to end in, or else for
  the next one. An eclipse that the run cuts short only counts up to the run's end, in the totals
  too.
- In an eclipse, the fans leave the reserve and what the electronics need for the rest of it.
- A picture that needs a recharge or a correction waits through as many eclipses as it takes, if its
  window is long enough. More urgent windows go ahead of it, and the others wait behind it.
- A craft that's waiting plans again whenever the lamp goes out or comes back, so `--show moves` has
  a line for each.
- Whether waiting can help is an estimate, which is a few seconds and a joule or two on the safe
  side.
- A picture in the sun sensor's view also waits if it would run far enough into an eclipse for the
  drift to spoil it.
- No picture waits through an eclipse for a correction if it's out of the sun sensor's view, and the
  drift in its exposure alone is more than its tolerance.
- The totals compare the exact charges at the ends of eclipses, and not the rounded percentages.

## Other rules for must-haves
- Of two must-haves that open together, the next is the one that's listed first.
- A must-have's last possible start is its close less its exposure, or its opening if the window is
  too short for that. The end of the run counts as a close.
- An ordinary window that waits for a must-have gets one line in `--show moves` for that wait.
  Ordinary windows that close sooner go ahead of it if they fit, and the others wait behind it.
- Whether the craft can get to a must-have in time is an estimate, as for any window.
- The charge that an ordinary picture would leave a must-have is reckoned as its cost is, at full
  motor power and with no light. So a picture near the lamp may wait although it would have done no
  harm, and under a dim lamp it may wait for a must-have that's days off.
- A picture doesn't wait for the charge of a must-have that it would leave out of reach anyway, as
  with a full flywheel.
