import random
import ./angle { quarter_turn }
import ./course { darkness }
import ./craft { motor_power }
import ./satellite { top_drift }

test "a row's motor power is exact for every torque" {
  for torque in -top_torque..=top_torque { expect row_power(i32(torque)) == motor_power(torque) }
}

fn open_course(error: Int, rate: Int, drift: Int, push: Int, has_friction: Bool) -> Course {
  Course {
    error,
    rate,
    drift,
    push,
    has_friction,
    slice_position: 0,
    charge: 1_000_000,
    capacity: 1_000_000,
    base_power: 0,
    ticks: 1000,
    ahead: half_turn,
    behind: 0,
    fall: half_turn,
    rise: half_turn,
  }
}

// A wrong chart would only make the program slow, so no other test would notice it.
test "a turn gets to the end of the curve in one leg, however it's pushed" {
  (drift, push) = (each(-top_drift, 0, 994), each(-fan_torque, 0, fan_torque))
  has_friction = each(false, true)
  var rng = random.new(1), path = Path.new()
  for _ in 0..40 {
    error = 3 * easing_distance + rng.below(quarter_turn)
    course = open_course(error, 2 * drift.abs(), drift, push, has_friction)
    leg = path.turn(course, darkness) else panic("nothing is in its way")
    expect error - leg.travel - leg.ticks * drift <= easing_distance
  }
}

test "a stop ends where it strays from its chart" {
  course = open_course(braking_distance - 1, cruise_rate, 0, 0, true)
  var path = Path.new()
  expect path.turn(course, darkness) is some(leg) and leg.ticks > 180

  path.charts[chart_index(course)].draw(Course { ..course, has_friction: false })
  expect path.turn(course, darkness) is some(short) and short.ticks == 1
}
