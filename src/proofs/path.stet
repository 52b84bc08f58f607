// Why a path is what running every tick of its course would give.
part of path

// Whether the path has this tick of the course, and it starts within reach.
spec fn Path.has_tick(self, course: Course, reach: Int, tick: Int) -> Bool {
  0 <= tick < longest_path
    and @positions[tick] == course.position_after(tick)
    and @torques[tick] == course.torque_in(tick)
    and course.is_turning_in(tick)
    and course.after(tick).travel <= reach
}

// Whether the path has every tick so far, and `progress` is where the course is after them.
spec fn Path.is_at(self, course: Course, progress: Progress) -> Bool {
  point = course.after(progress.ticks)
  course.is_valid()
    and progress.ticks <= progress.limit
    and progress.travel == point.travel
    and progress.rate == point.rate
    and point.rate.abs() <= top_rate
    and point.error < half_turn
    and every tick in 0..progress.ticks { @has_tick(course, progress.reach, tick) }
}

spec fn Progress.has_limits_of(self, other: Progress) -> Bool {
  @limit == other.limit and @reach == other.reach
}

// Whether some lane of a row has found that the ticks end here, or sooner.
spec fn has_end_by(ends: [Int], tick: Int) -> Bool {
  any k in 0..ends.size { ends[k] <= tick }
}

// From `start`, the craft gets to the cruising rate in one tick, and then keeps to it.
proof fn cruises(course: Course, start: Int, ticks: Int, rate: Int) {
  spec first = course.after(start)
  spec point = course.after(start + ticks)

  require course.is_valid(), start >= 0, ticks >= 0, first.error < half_turn
  require rate == after_friction(cruise_rate - course.drift + course.push, course.has_friction)
  require (cruise_rate - course.drift - first.rate).abs() <= top_torque
  require first.error - (ticks - 1) * (rate + course.drift) >= braking_distance

  claim point.travel == first.travel + ticks * rate
  claim point.error == first.error - ticks * (rate + course.drift)
  claim every tick in start..start + ticks {
    course.is_turning_in(tick)
      and course.after(tick).travel == first.travel + (tick - start) * rate
      and course.after(tick).travel <= point.travel - rate
      and (tick == start or course.torque_in(tick) == cruise_rate - course.drift - rate)
  }

  claim point.error <= first.error
  claim ticks == 0 or point.rate == rate

  if ticks > 0 { cruises(course, start, ticks - 1, rate) }
}

// How far a stop has gone as one of its ticks starts, going by its errors.
spec fn travel_in(stop: Stop, course: Course, progress: Progress, n: Int) -> Int {
  require 0 <= n <= longest_stop

  (course.after(progress.ticks).error - n * course.drift - stop.errors[n + 1]).floor_mod(full_turn)
}

// Whether a tick of a stop passes its check, and has this torque.
spec fn passes_check(stop: Stop, course: Course, progress: Progress, n: Int, torque: Int) -> Bool {
  require 0 <= n <= longest_stop

  (error, guess, least) = (stop.errors[n + 1], stop.guesses[n], stop.thresholds[n])
  error > easing_distance
    and curve.is_near(error, guess, least)
    and travel_in(stop, course, progress, n) <= progress.reach - progress.travel
    and (curve.chosen_root(error, guess, least) - (stop.errors[n] - error) - torque).floor_mod(
      full_turn
    ) == 0
}

// Whether the path has this tick of the stop that starts at `progress`, and it passed its check.
spec fn Path.has_checked(self, course: Course, progress: Progress, n: Int) -> Bool {
  0 <= n < longest_stop
    and progress.ticks + n < @torques.size
    and passes_check(@stop, course, progress, n, @torques[progress.ticks + n])
    and @positions[progress.ticks + n]
      == (
        course.slice_position + progress.travel + travel_in(@stop, course, progress, n)
      ).floor_mod(full_turn)
}

// Whether the stop starts at `progress`, and this many of its ticks are in the tally.
spec fn Path.has_stop(self, course: Course, progress: Progress, tally: Tally, ticks: Int) -> Bool {
  point = course.after(progress.ticks)
  @is_at(course, progress)
    and @stop.errors[1] == point.error
    and @stop.errors[0] == (point.error + point.rate + course.drift).floor_mod(full_turn)
    and (every k in 0..row_size {
      tally.drifted[k] == (point.error - (ticks + k) * course.drift).floor_mod(full_turn)
    })
    and every n in 0..ticks {
      has_end_by(tally.ends, n) or @has_checked(course, progress, n)
    }
}

// A stop whose first ticks have all passed their checks has those of its course.
proof fn brakes(
  path: Path,
  course: Course,
  progress: Progress,
  entry: Entry,
  followed: Int,
  excess: u32,
  ticks: Int,
) {
  spec first = course.after(progress.ticks)
  spec point = course.after(progress.ticks + ticks)
  spec errors = path.stop.errors

  require course.is_valid(), entry.suits(course), 0 <= ticks <= min(followed, longest_stop)
  require path.stop.is_predicted(entry, followed), path.stop.is_followed(followed, excess)
  require progress.travel == first.travel, progress.ticks + ticks <= longest_path
  require errors[1] == first.error, first.error < braking_distance, first.rate.abs() <= top_rate
  require errors[0] == (first.error + first.rate + course.drift).floor_mod(full_turn)
  require every n in 0..ticks { path.has_checked(course, progress, n) }

  claim errors[ticks + 1] == point.error and point.error <= first.error
  claim errors[ticks] == (point.error + point.rate + course.drift).floor_mod(full_turn)
  claim point.rate.abs() <= top_rate and (ticks == 0 or point.rate + course.drift >= 0)
  claim 0 <= point.travel - first.travel <= ticks * top_rate
  claim every tick in progress.ticks..progress.ticks + ticks {
    path.has_tick(course, progress.reach, tick)
  }

  if ticks > 0 {
    n = ticks - 1
    last = course.after(progress.ticks + n)
    brakes(path, course, progress, entry, followed, excess, n)
    prove path.has_checked(course, progress, n)
    curve.follows_curve(path.stop, entry, followed, excess, n)
    root = curve_rate(last.error)
    prove root <= cruise_rate
    prove path.torques[progress.ticks + n] == root - last.rate - course.drift
    prove course.torque_in(progress.ticks + n) == root - last.rate - course.drift
    prove point.rate + course.drift == entry.step_at(root)
    prove travel_in(path.stop, course, progress, n) == last.travel - first.travel
    prove path.has_tick(course, progress.reach, progress.ticks + n)
  }
}
