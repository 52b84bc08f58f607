// Why a path is what running every tick of its course would give.
part of path

// Whether the path has this tick of the course, and it starts within reach.
spec fn Path.has_tick(self, course: Course, reach: Int, tick: Int) -> Bool {
  0 <= tick < longest_path
    and @positions[tick] == course.position_after(tick)
    and @torques[tick] == course.torque_in(tick)
    and course.is_turning_in(tick)
    and course.after(tick).travel <= reach
}

// Whether the path has every tick so far, and `progress` is where the course is after them.
spec fn Path.is_at(self, course: Course, progress: Progress) -> Bool {
  point = course.after(progress.ticks)
  course.is_valid()
    and progress.ticks <= progress.limit
    and progress.travel == point.travel
    and progress.rate == point.rate
    and point.rate.abs() <= top_rate
    and point.error < half_turn
    and every tick in 0..progress.ticks { @has_tick(course, progress.reach, tick) }
}

spec fn Progress.has_limits_of(self, other: Progress) -> Bool {
  @limit == other.limit and @reach == other.reach
}

// Whether some lane of a row has found that the ticks end here, or sooner.
spec fn has_end_by(ends: [Int], tick: Int) -> Bool {
  any k in 0..ends.size { ends[k] <= tick }
}

// From `start`, the craft gets to the cruising rate in one tick, and then keeps to it.
proof fn cruises(course: Course, start: Int, ticks: Int, rate: Int) {
  spec first = course.after(start)
  spec point = course.after(start + ticks)

  require course.is_valid(), start >= 0, ticks >= 0, first.error < half_turn
  require rate == after_friction(cruise_rate - course.drift + course.push, course.has_friction)
  require (cruise_rate - course.drift - first.rate).abs() <= top_torque
  require first.error - (ticks - 1) * (rate + course.drift) >= braking_distance

  claim point.travel == first.travel + ticks * rate
  claim point.error == first.error - ticks * (rate + course.drift)
  claim every tick in start..start + ticks {
    course.is_turning_in(tick)
      and course.after(tick).travel == first.travel + (tick - start) * rate
      and course.after(tick).travel <= point.travel - rate
      and (tick == start or course.torque_in(tick) == cruise_rate - course.drift - rate)
  }

  claim point.error <= first.error
  claim ticks == 0 or point.rate == rate

  if ticks > 0 { cruises(course, start, ticks - 1, rate) }
}

// How far a stop has gone as one of its ticks starts, going by its errors.
spec fn travel_in(stop: Stop, course: Course, progress: Progress, n: Int) -> Int {
  require 0 <= n <= longest_stop

  (course.after(progress.ticks).error - n * course.drift - stop.errors[n + 1]).floor_mod(full_turn)
}

// Whether a tick of a stop passes its check, and has this torque.
spec fn passes_check(stop: Stop, course: Course, progress: Progress, n: Int, torque: Int) -> Bool {
  require 0 <= n <= longest_stop

  (error, guess, least) = (stop.errors[n + 1], stop.guesses[n], stop.thresholds[n])
  error > easing_distance
    and curve.is_near(error, guess, least)
    and travel_in(stop, course, progress, n) <= progress.reach - progress.travel
    and (curve.chosen_root(error, guess, least) - (stop.errors[n] - error) - torque).floor_mod(
      full_turn
    ) == 0
}

// Whether the path has this tick of the stop that starts at `progress`, and it passed its check.
spec fn Path.has_checked(self, course: Course, progress: Progress, n: Int) -> Bool {
  0 <= n < longest_stop
    and progress.ticks + n < @torques.size
    and passes_check(@stop, course, progress, n, @torques[progress.ticks + n])
    and @positions[progress.ticks + n]
      == (
        course.slice_position + progress.travel + travel_in(@stop, course, progress, n)
      ).floor_mod(full_turn)
}

// Whether the stop starts at `progress`, and this many of its ticks are in the tally.
spec fn Path.has_stop(self, course: Course, progress: Progress, tally: Tally, ticks: Int) -> Bool {
  point = course.after(progress.ticks)
  @is_at(course, progress)
    and @stop.errors[1] == point.error
    and @stop.errors[0] == (point.error + point.rate + course.drift).floor_mod(full_turn)
    and (every k in 0..row_size {
      tally.drifted[k] == (point.error - (ticks + k) * course.drift).floor_mod(full_turn)
    })
    and every n in 0..ticks {
      has_end_by(tally.ends, n) or @has_checked(course, progress, n)
    }
}

// A stop whose first ticks have all passed their checks has those of its course.
proof fn brakes(
  path: Path,
  course: Course,
  progress: Progress,
  placement: Placement,
  followed: Int,
  excess: u32,
  ticks: Int,
) {
  spec first = course.after(progress.ticks)
  spec point = course.after(progress.ticks + ticks)
  spec errors = path.stop.errors

  require course.is_valid(), placement.suits(course), 0 <= ticks <= min(followed, longest_stop)
  require path.stop.is_predicted(placement, followed), path.stop.is_followed(followed, excess)
  require progress.travel == first.travel, progress.ticks + ticks <= longest_path
  require errors[1] == first.error, first.error < braking_distance, first.rate.abs() <= top_rate
  require errors[0] == (first.error + first.rate + course.drift).floor_mod(full_turn)
  require every n in 0..ticks { path.has_checked(course, progress, n) }

  claim errors[ticks + 1] == point.error and point.error <= first.error
  claim errors[ticks] == (point.error + point.rate + course.drift).floor_mod(full_turn)
  claim point.rate.abs() <= top_rate and (ticks == 0 or point.rate + course.drift >= 0)
  claim 0 <= point.travel - first.travel <= ticks * top_rate
  claim every tick in progress.ticks..progress.ticks + ticks {
    path.has_tick(course, progress.reach, tick)
  }

  if ticks > 0 {
    n = ticks - 1
    last = course.after(progress.ticks + n)
    brakes(path, course, progress, placement, followed, excess, n)
    prove path.has_checked(course, progress, n)
    curve.follows_curve(path.stop, placement, followed, excess, n)
    root = curve_rate(last.error)
    prove path.torques[progress.ticks + n] == root - last.rate - course.drift
    prove course.torque_in(progress.ticks + n) == root - last.rate - course.drift
    prove point.rate + course.drift == placement.step_at(root)
  }
}

spec fn Path.has_ticks(self, course: Course, ticks: Int) -> Bool {
  ticks <= longest_path and every tick in 0..ticks {
    @positions[tick] == course.position_after(tick)
      and @torques[tick] == course.torque_in(tick)
      and course.is_turning_in(tick)
  }
}

// Friction takes at most `top_drag` in a tick, and about one part in `friction_divisor` of the
// distance.
proof fn friction_is_bounded(course: Course, ticks: Int) {
  spec point = course.after(ticks)
  spec lost = ticks * course.push - course.momentum_gain(ticks)

  require course.is_valid(), ticks >= 0, every tick in 0..ticks { course.is_turning_in(tick) }

  claim point.travel >= 0 and 0 <= lost <= ticks * top_drag
  claim (lost - ticks) * (friction_divisor - 1) <= point.travel
  claim course.has_friction or lost == 0
  claim point.rate.abs() <= top_rate

  if ticks > 0 { friction_is_bounded(course, ticks - 1) }
}

// Whether these limits are enough to keep the momentum within the course's.
spec fn Progress.keeps_to(self, course: Course) -> Bool {
  last = @limit - 1
  @limit <= course.ticks
    and @reach <= course.ahead
    and if course.push > 0 {
      last * fan_torque <= course.rise
    } else if course.push < 0 {
      last * (fan_torque + top_drag) <= course.fall
    } else {
      not course.has_friction
        or last <= 0
        or @reach <= (course.fall - longest_path) * (friction_divisor - 1)
    }
}

proof fn keeps_to_limits(course: Course, progress: Progress, tick: Int) {
  require course.is_valid(), progress.keeps_to(course), 0 <= tick < progress.limit
  require course.after(tick).travel <= progress.reach
  require every earlier in 0..=tick { course.is_turning_in(earlier) }
  claim course.allows(tick, top_rate)

  friction_is_bounded(course, tick)
}

// A tick crosses at most one slice of light.
proof fn crosses_few_slices(course: Course, start: Int, ticks: Int) {
  require start >= 0, ticks >= 0, every tick in start..start + ticks { course.is_turning_in(tick) }
  claim 0 <= course.after(start + ticks).travel - course.after(start).travel <= ticks * slice_size

  if ticks > 0 { crosses_few_slices(course, start, ticks - 1) }
}

proof fn looks_up_light(
  path: Path,
  course: Course,
  sunlight: Sunlight,
  ticks: Int,
  at: Int,
  k: Int,
) {
  require wraps_around(sunlight), path.has_ticks(course, ticks)
  require at >= 0, 0 <= k < row_size, at + k < ticks

  spec first = path.positions[at] >> slice_bits
  spec slice = ((path.positions[at + k] >> slice_bits) -% first) % row_size
  claim sunlight[first + slice] == sunlight[course.position_after(at + k) / slice_size]

  crosses_few_slices(course, at, k)
}

spec fn total_gain(course: Course, sunlight: Sunlight, ticks: Int) -> Int {
  if ticks <= 0 { return 0 }
  total_gain(course, sunlight, ticks - 1) + course.gain_in(sunlight, ticks - 1)
}

spec fn total_surplus(course: Course, sunlight: Sunlight, ticks: Int) -> Int {
  if ticks <= 0 { return 0 }
  total_surplus(course, sunlight, ticks - 1) + max(course.gain_in(sunlight, ticks - 1), 0)
}

spec fn sign_changes(course: Course, sunlight: Sunlight, ticks: Int) -> Int {
  claim result >= 0

  if ticks <= 1 { return 0 }
  is_change = (course.gain_in(sunlight, ticks - 2) < 0) != (course.gain_in(sunlight, ticks - 1) < 0)
  sign_changes(course, sunlight, ticks - 1) + Int(is_change)
}

// The cases in which the totals are enough to give the final charge.
proof fn charge_from_totals(course: Course, sunlight: Sunlight, ticks: Int) {
  spec total = total_gain(course, sunlight, ticks)
  spec surplus = total_surplus(course, sunlight, ticks)
  spec changes = sign_changes(course, sunlight, ticks)
  spec charge = course.charge_after(sunlight, ticks)
  spec starts_down = course.gain_in(sunlight, 0) < 0
  spec ends_down = course.gain_in(sunlight, ticks - 1) < 0

  require course.charge <= course.capacity, ticks > 0

  claim surplus >= max(total, 0)
  claim if course.charge + surplus <= course.capacity
      or surplus == total
      or (changes == 1 and starts_down) {
    charge == min(course.charge + total, course.capacity)
  }

  claim if changes == 0 {
    starts_down == ends_down and surplus == if starts_down { 0 } else { total }
  }

  claim if changes == 1 { starts_down != ends_down }
  claim if changes == 1 and ends_down {
    charge == min(course.charge + surplus, course.capacity) + total - surplus
  }

  if ticks > 1 { charge_from_totals(course, sunlight, ticks - 1) }
}
