# Notes

## Open questions
- SPEC.md says that a target is skipped when its estimated cost would use the reserve. Is that for
  good? Here the controller recharges and comes back if the window is long enough, and only reports
  the window as lost if it isn't.
- SPEC.md gives no sizes, speeds or file format. Those in README.md were chosen to suit a desk toy,
  and weren't measured on a real one.

## Rules that must always hold
1. With fans and friction off, the craft and the flywheel together keep exactly the angular momentum
   that they started with.
2. A picture counts only if the camera really pointed within tolerance for the whole exposure,
   whatever the controller believed.
3. No target is attempted if its estimated cost would use the reserve, and no picture leaves the
   battery below the reserve.
4. Every window is listed exactly once, as a picture or as lost, and a picture is taken inside its
   window.
5. The hardware never does the impossible: the flywheel stays within its top speed, and the battery
   holds between nothing and its capacity.
6. A long run is as exact as a short one. Skipping over idle time changes nothing, and the state
   doesn't grow.
