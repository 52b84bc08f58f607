// Most turns start from a held bearing, at full torque, and so they all start alike.
import ./course { Course, row_size }
import ./craft { drag, top_torque }
import ./steering { braking, cruise_rate, easing_distance }

// No launch takes this many ticks to reach the cruising rate.
pub const longest_launch = 12 * row_size

// The state as each tick starts, and the least error at the launch for which that tick is still at
// full torque.
pub type Launch {
  pub readonly rates: [i32; longest_launch] = [0; longest_launch],
  pub readonly travels: [u32; longest_launch] = [0; longest_launch],
  pub readonly least_errors: [u32; longest_launch] = [0; longest_launch],
}

pub fn Launch.blank() -> Launch { Launch {} }

// Whether a tick at this believed rate gets full torque, short of `easing_distance`.
pub inline fn is_speeding_up(error: Int, rate: Int) -> Bool {
  faster = rate + top_torque
  faster <= cruise_rate and error > easing_distance and faster * faster <= 2 * braking * error
}

// This suits every course with the same drift, push and friction.
pub fn Launch.draw(edit self, course: Course) {
  // To hold a bearing, the controller cancels what the gyro shows.
  var rate = -course.drift - if course.has_friction { drag(-course.drift) } else { 0 }
  var travel = 0
  for tick in 0..longest_launch {
    faster = rate + course.drift + top_torque
    error = max((faster * faster).ceil_div(2 * braking), easing_distance + 1)
    @rates[tick] = i32(rate)
    @travels[tick] = u32(travel)
    @least_errors[tick] = if faster <= cruise_rate {
      u32(error + travel + tick * course.drift)
    } else {
      u32.max_value()
    }

    rate += top_torque + course.push
    if course.has_friction { rate -= drag(rate) }
    travel += rate
  }
}
