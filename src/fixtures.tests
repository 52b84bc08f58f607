// What the tests of several modules start from.
import random
import ./angle { Angle }
import ./craft { Craft, Rig }
import ./eclipses { Schedule, only_once }
import ./mission { Mission }
import ./mission_file { Invalid }
import ./satellite { Drift, Satellite }
import ./targets { Targets }
import ./units { Ticks, degree_per_second, joule, longest_time, ticks_per_second }

pub fn degrees(whole: Int) -> Angle { Angle.from_millidegrees(whole * 1000) }
pub fn seconds(whole: Int) -> Ticks { whole * ticks_per_second }

// The panel faces the lamp at a heading of 0.
pub const desk = Rig {
  lamp: degrees(180),
  lamp_power: 1000,
  capacity: 300 * joule,
  has_fans: true,
  has_friction: true,
}

// The desk, with the lamp out between two times. They're in seconds.
pub fn eclipsed(from: Int, to: Int, period: Int? = none, run_end: Int? = none) -> Rig {
  eclipses = Schedule {
    start: seconds(from),
    duration: seconds(to - from),
    period: period.map(whole => seconds(whole)) else only_once,
    cutoff: run_end.map(whole => seconds(whole)) else longest_time,
  }

  Rig { ..desk, eclipses }
}

// `heading` is in degrees, and `spin` in degrees a second.
pub fn launch(
  rig: Rig = desk,
  heading: Int = 0,
  spin: Int = 0,
  joules: Int = 300,
  drift: Drift = 0,
) -> Satellite {
  Satellite(Craft(rig, degrees(heading), spin * degree_per_second, joules * joule), drift)
}

pub fn mission_with(length: Ticks, take targets: Targets) -> Mission {
  Mission {
    length,
    rig: desk,
    heading: degrees(0),
    spin: 0,
    drift: 0,
    charge: 300 * joule,
    reserve: 60 * joule,
    targets,
  }
}

// Reads a mission whose text comes in one piece.
pub fn parse(text: [u8]) -> Mission fails Invalid {
  var piece: List<u8>? = copy text
  mission_file.read_pieces(() => piece.take())
}

pub fn pick<T: Copy>(edit rng: random.Rng, choices: [T]) -> T { choices[rng.below(choices.size)] }
