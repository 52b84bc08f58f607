// How the controller turns the craft, and how long it expects a turn to take.
import ./angle { Offset, full_turn }
import ./craft { Torque, top_torque }
import ./units { degree_per_second, ticks_per_second }

pub const cruise_rate = 30 * degree_per_second

// Braking is planned at less than full torque, which leaves some to correct with.
pub const braking: Int = top_torque * 3 / 4
pub const braking_distance = cruise_rate * cruise_rate / (2 * braking)

// Close to its goal, the craft covers one part in this many of the rest in each tick.
pub const easing = 1 << easing_bits
pub const easing_bits = 3
pub const easing_distance = 2 * braking * easing * easing

// An error this small is left alone, so that the craft can come to a complete stop.
pub const dead_band = 4096

pub const settled_error = full_turn / 360_000
const settled_rate = top_torque / 4
const settling_ticks = ticks_per_second * 3 / 4

// The rate that's wanted for an error within `easing_distance`.
pub inline fn easing_rate(error: Int) -> Int {
  if error.abs() <= dead_band { 0 } else { error / easing }
}

// The rate from which `braking` would just stop the craft in this distance.
pub spec fn curve_rate(distance: Int) -> Int {
  opaque

  claim if 0 <= distance <= braking_distance {
    result >= 0 and result * result <= 2 * braking * distance < (result + 1) * (result + 1)
  }

  (2 * braking * distance.clamp(0, braking_distance)).isqrt()
}

// The steering rule: the rate that the controller wants, with this much of a turn left.
pub spec fn wanted_rate(error: Int) -> Int {
  size = if error.abs() <= dead_band {
    0
  } else if error.abs() <= easing_distance {
    error.abs() / easing
  } else if error.abs() < braking_distance {
    curve_rate(error.abs())
  } else {
    cruise_rate
  }

  if error < 0 { -size } else { size }
}

pub spec fn wanted_torque(error: Int, rate: Int) -> Int {
  max(min(wanted_rate(error) - rate, top_torque), -top_torque)
}

// The fastest that the craft should go with this far left.
fn approach_rate(distance: Size) -> Int {
  claim result == wanted_rate(distance)

  if distance <= easing_distance { return easing_rate(distance) }
  if distance >= braking_distance { return cruise_rate }
  (2 * braking * distance).isqrt()
}

// `error` is the turn that's left to make.
pub fn torque(error: Offset, rate: Int) -> Torque {
  claim result == wanted_torque(error, rate)

  wanted = if error < 0 { -approach_rate(-error) } else { approach_rate(error) }
  (wanted - rate).clamp(-top_torque, top_torque)
}

pub spec fn counts_as_settled(error: Int, rate: Int) -> Bool {
  -settled_error <= error <= settled_error and -settled_rate <= rate <= settled_rate
}

pub fn is_settled(error: Offset, rate: Int) -> Bool {
  claim result == counts_as_settled(error, rate)

  error.abs() <= settled_error and rate.abs() <= settled_rate
}

// How far the craft goes before it can stop.
pub fn stopping_distance(rate: Int) -> Size { rate * rate / (2 * braking) }

pub fn stopping_ticks(rate: Int) -> Size { rate.abs().ceil_div(braking) }

// A generous time to turn this far and settle, from rest, and at no more than `top_rate`.
pub inline fn travel_ticks(distance: Size, top_rate: Int) -> Size {
  require 0 < top_rate <= cruise_rate

  moving_ticks = if distance < 2 * stopping_distance(top_rate) {
    2 * ((distance / braking).isqrt() + 1)  // It has to brake before it reaches that rate.
  } else {
    distance.ceil_div(top_rate) + stopping_ticks(top_rate)
  }

  moving_ticks + settling_ticks
}
