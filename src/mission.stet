// What a run is given: the hardware, its starting state, and the targets.
import ./angle { Angle }
import ./craft { Rig }
import ./satellite { Drift, Shot }
import ./units { Energy, Ticks, degree_per_second }

pub const top_spin = 720 * degree_per_second
pub type Spin = Int where -top_spin <= it <= top_spin

// `opens` and `closes` are its first window. With a period, that repeats until the run ends.
pub data Target { name: Text, shot: Shot, opens: Ticks, closes: Ticks, period: Ticks? = none }
  where opens < closes and (period is none or period is some(ticks) and ticks >= closes - opens)

pub data Mission {
  length: Ticks,
  rig: Rig,
  heading: Angle,
  spin: Spin,
  drift: Drift,
  charge: Energy,
  reserve: Energy,
  targets: List<Target>,
} where charge <= rig.capacity
