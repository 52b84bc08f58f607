// What a run is given: the hardware, its starting state, and the targets.
import ./angle { Angle }
import ./craft { Rig }
import ./satellite { Drift }
import ./targets { Targets }
import ./units { Energy, Ticks, degree_per_second }

pub const top_spin = 720 * degree_per_second
pub type Spin = Int where -top_spin <= it <= top_spin

pub data Mission {
  length: Ticks,
  rig: Rig,
  heading: Angle,
  spin: Spin,
  drift: Drift,
  charge: Energy,
  reserve: Energy,
  targets: Targets,
} where charge <= rig.capacity
