// Why a path is what running every tick of its course would give.
part of path

// Whether the path has this tick of the course, and it starts within reach.
spec fn Path.has_tick(self, course: Course, reach: Int, tick: Int) -> Bool {
  0 <= tick < longest_path
    and @positions[tick] == course.position_after(tick)
    and @torques[tick] == course.torque_in(tick)
    and course.is_turning_in(tick)
    and course.after(tick).travel <= reach
}

// Whether the path has every tick so far, and `progress` is where the course is after them.
spec fn Path.is_at(self, course: Course, progress: Progress) -> Bool {
  point = course.after(progress.ticks)
  course.is_valid()
    and progress.ticks <= progress.limit
    and progress.travel == point.travel
    and progress.rate == point.rate
    and point.rate <= top_rate
    and point.error < half_turn
    and every tick in 0..progress.ticks { @has_tick(course, progress.reach, tick) }
}

spec fn Progress.has_limits_of(self, other: Progress) -> Bool {
  @limit == other.limit and @reach == other.reach
}

// Whether some lane of a row has found that the ticks end here, or sooner.
spec fn has_end_by(ends: [Int], tick: Int) -> Bool {
  any k in 0..ends.size { ends[k] <= tick }
}

// From `start`, the craft gets to the cruising rate in one tick, and then keeps to it.
proof fn cruises(course: Course, start: Int, ticks: Int, rate: Int) {
  spec first = course.after(start)
  spec point = course.after(start + ticks)

  require course.is_valid(), start >= 0, ticks >= 0, first.error < half_turn
  require rate == after_friction(cruise_rate - course.drift + course.push, course.has_friction)
  require (cruise_rate - course.drift - first.rate).abs() <= top_torque
  require first.error - (ticks - 1) * (rate + course.drift) >= braking_distance

  claim point.travel == first.travel + ticks * rate
  claim point.error == first.error - ticks * (rate + course.drift)
  claim every tick in start..start + ticks {
    course.is_turning_in(tick)
      and course.after(tick).travel == first.travel + (tick - start) * rate
      and course.after(tick).travel <= point.travel - rate
      and (tick == start or course.torque_in(tick) == cruise_rate - course.drift - rate)
  }

  claim point.error <= first.error
  claim ticks == 0 or point.rate == rate

  if ticks > 0 { cruises(course, start, ticks - 1, rate) }
}
