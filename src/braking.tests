import random
import ./angle
import ./craft { fan_torque }
import ./path { Path }
import ./satellite { top_drift }
import ./steering { cruise_rate }

fn root_of(error: Int) -> Int { (2 * braking * error).isqrt() }

test "a threshold is the least error with its root, and what's near it has that or one less" {
  for root in last_root - 1..=cruise_rate by 7 {
    least = Int(threshold(i32(root)))
    expect root_of(least) >= root and root_of(least - 1) < root

    reach = Int(nearness(i32(root)))
    expect root_of(least + reach) == root and root_of(least - reach - 1) == root - 1
  }
}

// A wrong chart would only make the program slow, so no other test would notice it.
test "a turn gets to the end of the curve in one leg, however it's pushed" {
  (drift, push) = (each(-top_drift, 0, 994), each(-fan_torque, 0, fan_torque))
  has_friction = each(false, true)
  var rng = random.new(1), path = Path.new()
  for _ in 0..40 {
    course = Course {
      error: 3 * easing_distance + rng.below(angle.quarter_turn),
      rate: 2 * drift.abs(),
      drift,
      push,
      has_friction,
      slice_position: 0,
      charge: 1_000_000,
      capacity: 1_000_000,
      base_power: 0,
      ticks: 1000,
      ahead: angle.half_turn,
      behind: 0,
      fall: angle.half_turn,
      rise: angle.half_turn,
    }

    leg = path.turn(course, [0; 1024 + row_size]) else panic("nothing is in its way")
    expect course.error - leg.travel - leg.ticks * drift <= easing_distance
  }
}
