// Most turns start from a held bearing, at full torque, and so they all start alike.
import ./course { Course, row_size }
import ./craft { Torque, after_friction, drag_if, top_torque }
import ./satellite { Drift }
import ./steering { braking, cruise_rate, easing_distance, wanted_torque }

// No launch takes this many ticks to reach the cruising rate.
pub const longest_launch = 12 * row_size

// What a launch depends on.
data Conditions { drift: Drift, push: Torque, has_friction: Bool }

inline fn conditions_of(course: Course) -> Conditions {
  Conditions { drift: course.drift, push: course.push, has_friction: course.has_friction }
}

// The state as each tick starts, and the least error at the launch for which that tick is still at
// full torque.
pub type Launch {
  conditions: Conditions? = none,
  pub readonly rates: [i32; longest_launch] = [0; longest_launch],
  pub readonly travels: [u32; longest_launch] = [0; longest_launch],
  pub readonly least_errors: [u32; longest_launch] = [0; longest_launch],
}
  claim if @conditions is some(known) {
    every tick in 0..longest_launch { is_row(known, @rates, @travels, @least_errors, tick) }
  }

spec fn is_row(known: Conditions, rates: [i32], travels: [u32], errors: [u32], tick: Int) -> Bool {
  require 0 <= tick < min(rates.size, min(travels.size, errors.size))

  Conditions { drift, push, has_friction } = known
  error = errors[tick] - travels[tick] - tick * drift
  (errors[tick] == u32.max_value() or is_speeding_up(error, rates[tick] + drift))
    and if tick == 0 {
      rates[0] == after_friction(-drift, has_friction) and travels[0] == 0
    } else {
      rates[tick] == after_friction(rates[tick - 1] + top_torque + push, has_friction)
        and travels[tick] == travels[tick - 1] + rates[tick]
    }
}

pub fn Launch.blank() -> Launch { Launch {} }

pub inline fn Launch.suits(self, course: Course) -> Bool { @conditions == conditions_of(course) }

// Whether a tick at this believed rate gets full torque, short of `easing_distance`.
pub spec fn is_speeding_up(error: Int, rate: Int) -> Bool {
  faster = rate + top_torque
  faster <= cruise_rate and error > easing_distance and faster * faster <= 2 * braking * error
}

pub inline fn can_speed_up(error: Int, rate: Int) -> Bool {
  faster = rate + top_torque
  faster <= cruise_rate and error > easing_distance and faster * faster <= 2 * braking * error
}

pub fn Launch.new(course: Course) -> Launch {
  claim result.suits(course)

  var rates = [i32(0); longest_launch], travels = [u32(0); longest_launch]
  var least_errors = [u32.max_value(); longest_launch]

  // To hold a bearing, the controller cancels what the gyro shows.
  var rate = -course.drift - drag_if(course.has_friction, -course.drift)
  var travel = 0
  for tick in 0..longest_launch {
    invariant if tick == 0 {
      rate == after_friction(-course.drift, course.has_friction) and travel == 0
    } else {
      rate == after_friction(rates[tick - 1] + top_torque + course.push, course.has_friction)
        and travel == travels[tick - 1] + rate
    }

    faster = rate + course.drift + top_torque
    error = max((faster * faster).ceil_div(2 * braking), easing_distance + 1)
    rates[tick] = i32(rate)
    travels[tick] = u32(travel)
    least_errors[tick] = if faster <= cruise_rate {
      u32(error + travel + tick * course.drift)
    } else {
      u32.max_value()
    }

    rate += top_torque + course.push
    rate -= drag_if(course.has_friction, rate)
    travel += rate
  }

  Launch { conditions: conditions_of(course), rates, travels, least_errors }
}

// A course that starts as a launch does follows it, for as long as its error is large enough.
pub proof fn follows_launch(course: Course, launch: Launch, ticks: Int) {
  spec point = course.after(ticks)

  require course.is_valid(), launch.suits(course), course.rate == launch.rates[0]
  require 0 <= ticks < longest_launch
  require every tick in 0..ticks { launch.least_errors[tick] <= course.error }

  claim point.rate == launch.rates[ticks] and point.travel == launch.travels[ticks]
  claim point.error <= course.error
    and -1000 < point.rate + course.drift <= cruise_rate + top_torque
  claim if launch.least_errors[ticks] <= course.error {
    course.torque_in(ticks) == top_torque and course.is_turning_in(ticks)
  }

  if ticks > 0 { follows_launch(course, launch, ticks - 1) }
  if launch.least_errors[ticks] <= course.error {
    gets_full_torque(point.error, point.rate + course.drift)
  }
}

pub proof fn gets_full_torque(error: Int, rate: Int) {
  require is_speeding_up(error, rate)
  claim wanted_torque(error, rate) == top_torque
}
