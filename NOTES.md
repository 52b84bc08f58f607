# Notes

## Open questions
- SPEC.md says that a target is skipped when its estimated cost would use the reserve. Is that for
  good? Here the controller recharges and comes back if the window is long enough, and only reports
  the window as lost if it isn't.
- SPEC.md gives no sizes, speeds or file format. Those in README.md were chosen to suit a desk toy,
  and weren't measured on a real one.
- Should a craft whose flywheel is full take the long way round? Here it never does. Without fans,
  `spin=200` can leave it stuck with its panel in the dark, where it goes flat and loses every later
  window. It also gives up on a window at once, though it might have been free to turn later.
- Should a job give way if the battery may not pay for both pictures? Here only the time is checked,
  so under a dim lamp the job that waited can then be lost to the reserve.
- SPEC.md wants long runs to be fast. Does that include a craft that can never stop, such as one
  with `spin=120 fans=off friction=off`? Here that runs every tick, so a year takes about a minute.

## Rules that must always hold
1. With fans and friction off, the craft and the flywheel together keep exactly the angular momentum
   that they started with.
2. A picture counts only if the camera really pointed within tolerance for the whole exposure,
   whatever the controller believed.
3. No target is attempted if its estimated cost would use the reserve, and no picture leaves the
   battery below the reserve.
4. Every window is listed exactly once, as a picture or as lost, and a picture is taken inside its
   window.
5. The hardware never does the impossible: the flywheel stays within its top speed, and the battery
   holds between nothing and its capacity.
6. A long run is as exact as a short one. The output is that of running every tick, whatever
   shortcuts are taken and however many cores there are, and the state doesn't grow.

## Other rules
- A window comes up about 12 s before it opens, so it can be listed as lost before it has opened.
- Of two windows that close together, the target that's listed first goes first.
- In the first half of its window, a job gives way to the next window to open, if it could cost that
  one its picture and could still be done afterward. The controller looks no further ahead.
- The end of the run cuts a window short. A target whose first window opens at or after the end is a
  mistake in the mission. A window that's shorter than its exposure is just lost. A job only
  gives way to such a window if it would run into its opening.
- A target's repeats can't overlap. Several targets may have the same name.
- A picture that strayed isn't taken again, since the controller can't tell.
- If a turn hasn't settled in time, the shutter still opens if the controller believes that it's
  within a fifth of a degree. Otherwise the turn is planned again.
- Estimates of turns are about a second too long, so a window that could barely be met may be lost.
- A visit to the lamp charges only enough for the picture that it's for.
- The fans run only while the craft rests, and only above the reserve. They start above 500 rpm, and
  above 1500 rpm the craft sheds before its next picture if there's time.
- A window isn't given up while the craft still spins faster than 31° a second, or for the
  flywheel's sake while it turns faster than 1° a second, if there's time to slow down and the
  flywheel, the fans or friction could stop it. That holds even if the battery can't pay for them.
- Otherwise, without fans, a window is lost at once if the flywheel is too fast to turn the short
  way to it.
- The controller knows its first heading, and how large the gyro's drift is, but not its direction.
  If the lamp isn't where it expects, it searches the room.
- A tick that the battery can't pay for runs no motor, fan or camera. A craft that stops with a flat
  battery and its panel in the dark stays there for the rest of the run.
- The flywheel's own bearing has no friction, and the lamp never goes out.
- The list is written about 32 KB at a time, even to a terminal.
