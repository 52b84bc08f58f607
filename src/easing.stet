// The last fifth of a degree of a turn, where the controller's rule is simple enough for a tight
// loop.
import ./angle { slice_bits }
import ./course { Course, Sunlight, momentum_goes_one_way, top_easing_rate }
import ./craft {
  Leg, Torque, after_friction, drag, drag_if, forward_drag_shift, friction_divisor, is_creeping,
  motor_power, top_torque,
}
import ./steering {
  dead_band, easing, easing_bits, easing_distance, easing_rate, is_settled, settled_error,
  wanted_torque,
}

// These bound how far the craft can go, so that the loop needn't watch the course's limits.
const longest_leg = 256
const top_drag = drag(top_easing_rate + 2 * top_torque)

// The variables of this file's loops. `step` is the believed rate, and `left` is how many more
// ticks may run.
type Approach {
  error: Int,
  step: Int,
  position: u32,
  charge: Int,
  left: Int,
  total_torque: Int = 0,
  limit: ProofOnly<Int>,  // what `left` started as
}

spec fn Approach.ticks(self) -> Int { @limit - @left }

// Whether this is just what the course has after its ticks, which all started in this zone.
spec fn Approach.is_on(self, course: Course, sunlight: Sunlight) -> Bool {
  point = course.after(@ticks())
  0 <= @left <= @limit
    and @error == point.error
    and @step == point.rate + course.drift
    and @total_torque == point.torque
    and @position == course.position_after(@ticks())
    and @charge == course.charge_after(sunlight, @ticks())
    and every tick in 0..@ticks() {
      course.after(tick).error.abs() <= easing_distance and not course.creeps_in(tick)
    }
}

// `driven` is the believed rate once the torque has acted, and before the fans and friction have.
inline fn Approach.add_tick(
  edit self,
  course: Course,
  sunlight: Sunlight,
  torque: Torque,
  driven: Int,
  slowing: Int,
) {
  spec pushed = driven + course.push - course.drift
  proved require @is_on(course, sunlight), @left > 0, @error.abs() <= easing_distance
  proved require torque == wanted_torque(@error, @step), driven == @step + torque
  proved require pushed - slowing == after_friction(pushed, course.has_friction)
  proved require not course.creeps_in(@ticks())
  claim @is_on(course, sunlight) and @limit == old @limit and @left == old @left - 1

  gain = Int(sunlight[@position >> slice_bits]) - course.base_power - motor_power(torque)
  @charge = min(@charge + gain, course.capacity)
  @total_torque += torque
  @step = driven + course.push - slowing
  @error = (@error - course.push - driven) + slowing
  @position +%= u32.wrap(@step - course.drift)
  @left -= 1
}

// `drag_if` for a craft that's going forward.
inline fn forward_drag(course: Course, driven: Int) -> Int {
  shift = forward_drag_shift(course.has_friction)
  (driven + (course.push - course.drift + friction_divisor - 1)) >> shift
}

// The craft comes off the braking curve too fast for the torque to keep up.
inline fn Approach.slow_down(edit self, course: Course, sunlight: Sunlight, least_error: Size) {
  spec must_be_unsettled = least_error >= settled_error
  proved require @is_on(course, sunlight), least_error >= dead_band, @ticks() == 0
  claim @is_on(course, sunlight) and @limit == old @limit
  claim if must_be_unsettled { course.is_unsettled_for(@ticks()) }

  while @left > 0 and least_error < @error <= easing_distance {
    driven = @step - top_torque
    if driven <= @error / easing or driven + course.push <= course.drift { return }
    @add_tick(course, sunlight, -top_torque, driven, forward_drag(course, driven))
  }
}

// `close_in` only runs while the rate that's wanted is this much more than the drift and the fans
// take away. Anything above 0 keeps the craft going forward, as `forward_drag` needs. This also
// outweighs the drag, which is at most 10 at such rates, so that the error shrinks in every tick. A
// craft that's come to a standstill is left to `Satellite.hold`, which is far quicker at that.
const least_headway = 16

// Runs while the error is in a range outside the dead band, the craft goes forward and the
// controller gets the rate that it wants. It leaves the last of a slow approach to `ease`.
inline fn Approach.close_in(edit self, course: Course, sunlight: Sunlight, least: Int, most: Int) {
  spec stays_unsettled =
    (least > settled_error or most < -settled_error) and course.is_unsettled_for((old self).ticks())
  proved require @is_on(course, sunlight), -easing_distance <= least, most <= easing_distance
  proved require least > dead_band or most < -dead_band
  claim @is_on(course, sunlight) and @limit == old @limit
  claim if stays_unsettled { course.is_unsettled_for(@ticks()) }

  lowest = max(least, easing * (max(course.drift, 0) - course.push + least_headway))
  rounding = if most < 0 { easing - 1 } else { 0 }
  while @left > 0 and lowest <= @error <= most {
    wanted = (@error + rounding) >> easing_bits
    torque = wanted - @step
    slowing = forward_drag(course, wanted)

    // If the torque only cancels the drag, the craft may be creeping, and then `total_torque` isn't
    // what the flywheel gives. This is the cheap part of `is_creeping`, and `ease` asks the rest.
    if not -top_torque <= torque <= top_torque or torque == slowing { return }
    @add_tick(course, sunlight, torque, wanted, slowing)
  }
}

// Runs until the craft is steady or leaves this zone, or has settled if `stops_when_settled`.
pub fn ease(course: Course, sunlight: Sunlight, stops_when_settled: Bool) -> Leg? {
  claim if course.is_valid() and result is some(leg) {
    course.has_leg(sunlight, leg, top_easing_rate)
  }

  claim if stops_when_settled and result is some(leg) { course.is_unsettled_for(leg.ticks) }

  Course { drift, push, .. } = course
  furthest = 2 * easing_distance + longest_leg * drift.abs()
  if min(course.ahead, course.behind) < furthest or course.rate.abs() > top_easing_rate {
    return none
  }

  var limit = min(course.ticks, longest_leg)
  limit = min(limit, course.fall / (top_drag + max(-push, 0)) + 1)
  limit = min(limit, course.rise / (top_drag + max(push, 0)) + 1)

  var approach = Approach {
    error: course.error,
    step: course.rate + drift,
    position: course.slice_position,
    charge: course.charge,
    left: limit,
    limit: proof_only(limit),
  }

  // The usual ticks have loops of their own, in which nothing but the end depends on a comparison.
  least_error = if stops_when_settled { settled_error } else { dead_band }
  approach.slow_down(course, sunlight, least_error)
  loop {
    // It's where the ticks so far would have led, one at a time, and none of them should have
    // stopped.
    invariant approach.is_on(course, sunlight) and approach.limit == limit
    invariant if stops_when_settled { course.is_unsettled_for(approach.ticks()) }

    approach.close_in(course, sunlight, least_error + 1, easing_distance)
    if push > 0 {
      approach.close_in(course, sunlight, -easing_distance, -least_error - 1)
    }

    Approach { error, step, left, .. } = approach
    if left == 0 or not -easing_distance <= error <= easing_distance { break }
    if stops_when_settled and is_settled(error, step) { break }
    wanted = easing_rate(error)
    torque = (wanted - step).clamp(-top_torque, top_torque)
    slowing = drag_if(course.has_friction, step + torque + push - drift)

    // `Satellite.hold` is quicker at steady ticks, and a leg can't have one in which the craft
    // creeps.
    if torque + push == slowing and (step == 0 or wanted == 0) { break }
    if is_creeping(step - drift, torque, push, course.has_friction) { break }
    approach.add_tick(course, sunlight, torque, step + torque, slowing)
  }

  (ticks, rate) = (limit - approach.left, approach.step - drift)
  if ticks == 0 { return none }
  proof if course.is_valid() {
    prove every tick in 0..ticks { course.allows(tick, top_easing_rate) } by {
      stays_slow(course, tick)
      prove tick * (top_drag + max(-push, 0)) <= course.fall
      prove tick * (top_drag + max(push, 0)) <= course.rise
      prove (tick * drift).abs() <= longest_leg * drift.abs()
    }

    prove every tick in 0..ticks { course.is_smooth_at(tick, ticks) } by {
      if push == 0 {
        stays_slow(course, tick)
        prove (tick * drift).abs() <= longest_leg * drift.abs()
      } else {
        momentum_goes_one_way(course, tick, ticks)
      }
    }
  }

  Leg {
    ticks,
    travel: course.error - approach.error - ticks * drift,
    rate,
    torque: approach.total_torque,
    charge: approach.charge,
  }
}

// In this zone the craft stays slow, and so its momentum can only change slowly.
proof fn stays_slow(course: Course, ticks: Int) {
  spec point = course.after(ticks)
  spec momentum = course.momentum_gain(ticks)

  require course.is_valid(), course.rate.abs() <= top_easing_rate, ticks >= 0
  require every tick in 0..ticks { course.after(tick).error.abs() <= easing_distance }

  claim point.rate.abs() <= top_easing_rate
  claim ticks * (course.push - top_drag) <= momentum <= ticks * (course.push + top_drag)
  claim if course.push == 0 {
    if course.has_friction {
      (momentum * (friction_divisor - 1) + point.travel).abs() <= ticks * (friction_divisor - 1)
    } else {
      momentum == 0
    }
  }

  if ticks > 0 { stays_slow(course, ticks - 1) }
}
