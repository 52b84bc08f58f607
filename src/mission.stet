// What a run is given: the hardware, its starting state, and the targets.
import ./angle { Angle }
import ./craft { Rig }
import ./satellite { Drift }
import ./targets { Entry, Targets }
import ./units { Energy, Ticks, degree_per_second }
import ./windows { Window }

pub const top_spin = 720 * degree_per_second
pub type Spin = Int where -top_spin <= it <= top_spin

pub data Mission {
  length: Ticks,
  rig: Rig,
  heading: Angle,
  spin: Spin,
  drift: Drift,
  charge: Energy,
  reserve: Energy,
  targets: Targets,
} where charge <= rig.capacity

// Whether one of a target's windows opens at this time.
pub spec fn Mission.has_opening(self, target: Int, time: Int) -> Bool {
  Entry { opens, period, .. } = @targets.entry(target)
  @targets.id_list().has(target)
    and opens <= time < @length
    and if period > 0 { (time - opens) % period == 0 } else { time == opens }
}

// Whether this is one of the mission's own windows. The end of the run cuts one short.
pub spec fn Mission.has_window(self, window: Window) -> Bool {
  entry = @targets.entry(window.target)
  @has_opening(window.target, window.opens)
    and entry.has_shot(window.shot)
    and window.is_must == entry.is_must
    and window.closes == min(window.opens + entry.span, @length)
}

// Whether this list has each of the mission's windows exactly once, and nothing else.
pub spec fn Mission.is_listed_in(self, windows: [Window]) -> Bool {
  every window: Window { windows.count_of(window) == Int(@has_window(window)) }
}
