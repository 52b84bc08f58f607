// The last fifth of a degree of a turn, where the controller's rule is simple enough for a tight
// loop.
import ./angle { slice_bits }
import ./course { Course, Sunlight }
import ./craft { Leg, drag, motor_power, top_torque }
import ./steering { easing, easing_distance, easing_rate, is_settled, settled_error }

// These bound how far the craft can go, so that the loop needn't watch the course's limits.
const longest_leg = 256
pub const top_easing_rate = 1 << 19
const top_drag = drag(top_easing_rate + 2 * top_torque)

// Runs until the craft is steady or leaves this zone, or has settled if `stops_when_settled`.
pub fn ease(course: Course, sunlight: Sunlight, stops_when_settled: Bool) -> Leg? {
  Course { drift, push, has_friction, capacity, base_power, .. } = course
  furthest = 2 * easing_distance + longest_leg * drift.abs()
  if min(course.ahead, course.behind) < furthest or course.rate.abs() > top_easing_rate {
    return none
  }

  var limit = min(course.ticks, longest_leg)
  limit = min(limit, course.fall / (top_drag + max(-push, 0)) + 1)
  limit = min(limit, course.rise / (top_drag + max(push, 0)) + 1)

  var error: Int = course.error, rate: Int = course.rate, position = course.slice_position
  var ticks = 0, dragged = 0, charge: Int = course.charge
  while ticks < limit {
    believed_rate = rate + drift
    wanted = if settled_error < error <= easing_distance {
      error / easing
    } else {
      if error.abs() > easing_distance { break }
      if stops_when_settled and is_settled(error, believed_rate) { break }
      easing_rate(error)
    }

    // As branches, these let the next tick start before this one's torque is known.
    var torque = wanted - believed_rate, next = wanted + (push - drift)
    if torque < -top_torque {
      (torque, next) = (-top_torque, rate + push - top_torque)
    } else if torque > top_torque {
      (torque, next) = (top_torque, rate + push + top_torque)
    }

    slowing = if has_friction { drag(next) } else { 0 }
    next -= slowing
    if next == rate and (believed_rate == 0 or wanted == 0) { break }

    gain = Int(sunlight[position >> slice_bits]) - base_power - motor_power(torque)
    charge = min(charge + gain, capacity)
    rate = next
    dragged += slowing
    error -= rate + drift
    position +%= u32.wrap(rate)
    ticks += 1
  }

  if ticks == 0 { return none }
  Leg { ticks, travel: course.error - error - ticks * drift, rate, drag: dragged, charge }
}
