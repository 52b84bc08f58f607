// The body of a turn. The motion comes first, since it doesn't depend on the battery while that
// lasts. Each tick's place and torque are written down, and then added up a row at a time.
part proofs/path

import ./angle { full_turn, half_turn, slice_bits, slice_size }
import ./braking as curve { Chart, Placement, Stop, longest_stop, nearness }
import ./course { Course, Power, Sunlight, momentum_goes_one_way, row_size, top_rate, wraps_around }
import ./craft {
  Leg, after_friction, drag, drag_if, fan_torque, forward_drag_shift, friction_divisor, power_for,
  top_motor_power, top_torque,
}
import ./launch { Launch, can_speed_up, follows_launch, gets_full_torque, longest_launch }
import ./steering {
  braking, braking_distance, cruise_rate, curve_rate, easing_distance, wanted_torque,
}

const longest_path = 1024
type Count = Int where 0 <= it <= longest_path

// Above this rate, no tick can stop the craft or reverse it.
pub const coasting_rate = top_torque + fan_torque

const top_drag = drag(top_rate)

type RowTorque = i32 where -top_torque <= it <= top_torque
type MotorPower = i32 where 0 <= it <= top_motor_power
type Gain = i32 where -2000 <= it <= 1_000_000

// Scratch space, with room to write a whole row at the end.
pub type Path {
  positions: [u32; longest_path + row_size] = [0; longest_path + row_size],
  torques: [RowTorque; longest_path + row_size] = [0; longest_path + row_size],
  gains: [Gain; longest_path + row_size] = [0; longest_path + row_size],
  stop: Stop = Stop.new(),

  // These are drawn when they're first needed, and are indexed by `chart_index`.
  charts: [Chart; 9] = [Chart.blank(); 9],
  launches: [Launch; 9] = [Launch.blank(); 9],
}

pub fn Path.new() -> Path { Path {} }

// In one run, only the directions of the drift and of the push differ from course to course.
inline fn chart_index(course: Course) -> Int { 3 * course.drift.sign() + course.push.sign() + 4 }

// How far a path has got. A tick may start if it's before `limit`, and not beyond `reach`.
type Progress { limit: Count, reach: Int, ticks: Count, travel: Int, rate: Int }

inline fn Progress.new(course: Course) -> Progress {
  claim result.keeps_to(course)
    and result.ticks == 0
    and result.travel == 0
    and result.rate == course.rate

  var limit = min(course.ticks, longest_path), reach = course.ahead
  if course.push > 0 {
    limit = min(limit, course.rise / fan_torque + 1)
  } else if course.push < 0 {
    limit = min(limit, course.fall / (fan_torque + top_drag) + 1)
  } else if course.has_friction {
    // Friction takes a share of the distance, and rounds up in each tick.
    reach = min(reach, max(course.fall - 2 * longest_path, 0) * (friction_divisor - 1))
    if reach == 0 { limit = min(limit, 1) }
  }

  Progress { limit, reach, ticks: 0, travel: 0, rate: course.rate }
}

inline fn Progress.error(self, course: Course) -> Int {
  course.error - @travel - @ticks * course.drift
}

inline fn Progress.is_over(self) -> Bool { @ticks >= @limit or @travel > @reach }

// Whether the craft is going too fast to stop in time, or the wrong way.
inline fn must_slow_down(course: Course, error: Int, believed_rate: Int) -> Bool {
  claim if result { wanted_torque(error, believed_rate) == -top_torque }

  slower = believed_rate - top_torque
  believed_rate - course.drift > coasting_rate
    and -half_turn < error < braking_distance
    and error.abs() > easing_distance
    and slower * slower > 2 * braking * error
}

inline fn wants_torque(course: Course, torque: Int, error: Int, believed_rate: Int) -> Bool {
  if torque > 0 {
    can_speed_up(error, believed_rate)
  } else {
    must_slow_down(course, error, believed_rate)
  }
}

// Runs at full torque, one way or the other, for as long as the controller wants that.
inline fn Path.ramp(edit self, course: Course, edit progress: Progress, torque: Int) {
  proved require @is_at(course, progress), torque.abs() == top_torque
  proved require torque < 0 or progress.rate + top_torque + course.push > 2 * course.drift.abs()
  claim @is_at(course, progress) and progress.has_limits_of(old progress)

  Progress { limit, reach, .. } = progress
  change = torque + course.push
  var ticks = progress.ticks
  var travel = progress.travel
  var rate = progress.rate
  var error = progress.error(course)

  // The next rate before friction, plus what makes its drag round up. Only this carries over from
  // one tick's drag to the next, which keeps the chain short.
  offset = change + friction_divisor - 1
  shift = forward_drag_shift(course.has_friction)
  var raised = rate + offset
  while ticks < limit
      and travel <= reach
      and wants_torque(course, torque, error, rate + course.drift) {
    invariant @is_at(course, Progress { limit, reach, ticks, travel, rate })
    invariant error == course.after(ticks).error and raised == rate + offset
    invariant torque < 0 or rate + change > 2 * course.drift.abs()

    proof if torque > 0 { gets_full_torque(error, rate + course.drift) }
    prove course.torque_in(ticks) == torque
    @positions[ticks] = course.slice_position +% u32.wrap(travel)
    @torques[ticks] = i32(torque)
    raised = (raised + change) - (raised >> shift)
    rate = raised - offset
    travel += rate
    error -= rate + course.drift
    ticks += 1
  }

  (progress.ticks, progress.travel, progress.rate) = (ticks, travel, rate)
}

inline fn Path.speed_up(edit self, course: Course, edit progress: Progress) {
  proved require @is_at(course, progress)
  claim @is_at(course, progress) and progress.has_limits_of(old progress)

  // Unless the first tick goes forward, the error could grow until it wraps around.
  if progress.rate + top_torque + course.push <= 2 * course.drift.abs() { return }
  @ramp(course, edit progress, top_torque)
}

inline fn is_run(launch: Launch, error: u32, reach: u32, tick: Size) -> Bool {
  require tick < longest_launch

  (launch.least_errors[tick] <= error) & (launch.travels[tick] <= reach)
}

// The same as `speed_up`, for a path that starts from a held bearing.
inline fn Path.launch(edit self, course: Course, edit progress: Progress) {
  spec chosen = (old @launches)[chart_index(course)]
  proved require chosen.suits(course), course.rate == chosen.rates[0], progress.ticks == 0
  proved require @is_at(course, progress)
  claim @is_at(course, progress) and progress.has_limits_of(old progress)

  launch = @launches[chart_index(course)]
  (error, reach) = (u32(course.error), u32(progress.reach))
  var counts = [u32(longest_launch - 1); row_size]
  for at in 0..longest_launch by row_size {
    invariant every k in 0..row_size { counts[k] < longest_launch }

    invariant every tick in 0..at {
      is_run(launch, error, reach, tick) or has_end_by(counts, tick)
    }

    var positions = [u32(0); row_size]
    for k in 0..row_size {
      positions[k] = course.slice_position +% launch.travels[at + k]
    }

    for k in 0..row_size {
      counts[k] = min(
        counts[k],
        if is_run(launch, error, reach, at + k) { u32.max_value() } else { u32(at + k) },
      )
    }

    for k in 0..row_size { @positions[at + k] = positions[k] }
    for k in 0..row_size { @torques[at + k] = i32(top_torque) }
  }

  var count = u32.max_value()
  for k in 0..row_size { count = min(count, counts[k]) }
  ticks = min(Int(count), progress.limit)
  prove every tick in 0..ticks { is_run(launch, error, reach, tick) }
  prove every tick in 0..ticks { @has_tick(course, progress.reach, tick) } by {
    follows_launch(course, launch, tick)
    prove @torques[tick] == top_torque
    prove @positions[tick] == course.slice_position +% launch.travels[tick]
  }

  proof follows_launch(course, launch, ticks)
  (progress.ticks, progress.travel, progress.rate) =
    (ticks, launch.travels[ticks], launch.rates[ticks])
}

inline fn Path.cruise(edit self, course: Course, edit progress: Progress) {
  proved require @is_at(course, progress)
  claim @is_at(course, progress) and progress.has_limits_of(old progress)

  beyond_braking = progress.error(course) - braking_distance
  first_torque = cruise_rate - course.drift - progress.rate
  if progress.is_over() or beyond_braking < 0 or first_torque.abs() > top_torque { return }

  driven = cruise_rate - course.drift + course.push
  slowing = drag_if(course.has_friction, driven)
  rate = driven - slowing
  ticks = min(
    min(beyond_braking / (rate + course.drift), (progress.reach - progress.travel) / rate) + 1,
    progress.limit - progress.ticks,
  )

  torque = i32(slowing - course.push)
  start = course.slice_position +% u32.wrap(progress.travel)
  var places = [u32(0); row_size]
  for k in 0..row_size { places[k] = start +% u32(k) *% u32.wrap(rate) }
  for at in progress.ticks..progress.ticks + ticks by row_size {
    invariant every k in 0..row_size {
      places[k] == (start + (at - progress.ticks + k) * rate).floor_mod(full_turn)
    }

    invariant every tick in 0..progress.ticks { @has_tick(course, progress.reach, tick) }
    invariant every tick in progress.ticks..at {
      @positions[tick] == (start + (tick - progress.ticks) * rate).floor_mod(full_turn)
        and @torques[tick] == torque
    }

    for k in 0..row_size { @positions[at + k] = places[k] }
    for k in 0..row_size { @torques[at + k] = torque }
    for k in 0..row_size { places[k] +%= u32.wrap(row_size * rate) }
  }

  @torques[progress.ticks] = i32(first_torque)
  prove (ticks - 1) * (rate + course.drift) <= beyond_braking
  prove (ticks - 1) * rate <= progress.reach - progress.travel
  proof cruises(course, progress.ticks, ticks, rate)
  progress.ticks += ticks
  progress.travel += ticks * rate
  progress.rate = rate
}

// This is `motor_power` for vectors. A float is precise enough, since a power that isn't whole is
// at least 1 / 1,193 away from it.
inline fn row_power(torque: RowTorque) -> MotorPower {
  claim result == power_for(torque)

  share = F32(top_motor_power) / F32(top_torque)
  i32(F32(torque).abs().mul_add(share, 0.9996).to_int_clamped(0, top_motor_power))
}

// What's known of a stop so far, in each lane of the rows that have been checked.
type Tally {
  drifted: [u32; row_size],  // what the next row's errors would be if the craft hadn't moved
  ends: [i32; row_size],     // the first tick that failed its check
}

// Checks a row of the stop, and adds it to the path. A tick passes if it's on the curve and within
// reach, its guess was near enough, and the motor has the torque for it.
inline fn Path.add_braking_row(
  edit self,
  course: Course,
  progress: Progress,
  edit tally: Tally,
  at: Size,
) {
  require at + row_size <= longest_stop
  proved require @has_stop(course, progress, tally, at)
  claim @has_stop(course, progress, tally, at + row_size) and @stop == old @stop

  reach = u32(progress.reach - progress.travel)
  var travels = [u32(0); row_size], wanted = [i32(0); row_size], ends = [i32(0); row_size]
  var torques: [RowTorque; row_size] = [0; row_size]
  for k in 0..row_size {
    error = @stop.errors[at + k + 1]
    guess = @stop.guesses[at + k]
    above = i32.wrap(error -% @stop.thresholds[at + k])
    travels[k] = tally.drifted[k] -% error
    wanted[k] = (guess + (above >> 31)) -% i32.wrap(@stop.errors[at + k] -% error)
    is_on_curve = (error > easing_distance) & (max(above, ~above) < nearness(guess))
    ends[k] = if is_on_curve { tally.ends[k] } else { i32(at) + i32(k) }
  }

  for k in 0..row_size {
    torques[k] = wanted[k].clamp(i32(-top_torque), i32(top_torque))
    is_allowed = (travels[k] <= reach) & (torques[k] == wanted[k])
    tally.ends[k] = min(tally.ends[k], if is_allowed { ends[k] } else { i32(at) + i32(k) })
  }

  prove every k in 0..row_size { travels[k] == travel_in(@stop, course, progress, at + k) }

  start = course.slice_position +% u32.wrap(progress.travel)
  for k in 0..row_size { @positions[progress.ticks + at + k] = start +% travels[k] }
  for k in 0..row_size { @torques[progress.ticks + at + k] = torques[k] }
  for k in 0..row_size { tally.drifted[k] -%= u32.wrap(row_size * course.drift) }
  prove every n in at..at + row_size {
    tally.ends[n - at] <= n or @has_checked(course, progress, n)
  } by {
    prove @torques[progress.ticks + n] == torques[n - at]
  }
}

// Follows the braking curve, up to the first tick that fails its check.
inline fn Path.brake(edit self, course: Course, edit progress: Progress) {
  proved require @is_at(course, progress)
  claim @is_at(course, progress) and progress.has_limits_of(old progress)

  error = progress.error(course)
  if progress.is_over() or not easing_distance < error < braking_distance { return }

  // The first tick has to be able to get onto the curve.
  believed_rate = progress.rate + course.drift
  slowest = max(believed_rate - top_torque, 0)
  fastest = max(believed_rate + top_torque + 1, 0)
  if not slowest * slowest <= 2 * braking * error < fastest * fastest { return }

  room = progress.reach - progress.travel
  chart = @charts[chart_index(course)]
  (placement, to_go) = chart.place(course, error, error - room)
  most_ticks = min(to_go, progress.limit - progress.ticks)
  var tally = Tally { drifted: [0; row_size], ends: [i32(most_ticks); row_size] }
  for k in 0..row_size {
    tally.drifted[k] = u32(error) -% u32(k) *% u32.wrap(course.drift)
  }

  // Three rows are worked on at once, so that the vectors are busy while each error waits for the
  // last.
  @stop.predict(chart, placement, 0)
  @stop.predict(chart, placement, row_size)
  var excess = @stop.start(error, believed_rate), at: Size = 0
  loop {
    // The predictions are two rows ahead of the errors, and the checks are one row behind.
    invariant @stop.is_predicted(placement, at + 2 * row_size) and @stop.is_followed(at, excess)
    invariant @has_stop(course, progress, tally, max(at - row_size, 0))

    @stop.follow(at, edit excess)
    if at > 0 {
      @add_braking_row(course, progress, edit tally, at - row_size)
    }

    if at + row_size >= most_ticks { break }
    at += row_size
    @stop.predict(chart, placement, at + row_size)
  }

  @add_braking_row(course, progress, edit tally, at)
  var count = i32(most_ticks)
  for k in 0..row_size { count = min(count, tally.ends[k]) }
  if count <= 0 { return }

  ticks = Int(count)
  prove ticks <= at + row_size and every k in 0..row_size { ticks <= tally.ends[k] }

  proof brakes(self, course, progress, placement, at + row_size, excess, ticks)
  final_error = Int(@stop.errors[ticks + 1])
  rate = Int(@stop.errors[ticks]) - final_error - course.drift
  progress.ticks += ticks
  progress.travel += error - final_error - ticks * course.drift
  progress.rate = rate
}

inline fn lane_sum(lanes: [i32; row_size]) -> Int {
  claim result == lanes.sum()

  var total = 0
  for k in 0..row_size { total += lanes[k] }
  total
}

// `surplus` is the total of the gains that are positive.
type Totals { torque: Int, gain: Int, surplus: Int }

// Works out each tick's gain, and adds up the path.
inline fn Path.add_up(edit self, course: Course, sunlight: Sunlight, ticks: Count) -> Totals {
  proved require wraps_around(sunlight), @has_ticks(course, ticks)
  claim result.torque == course.after(ticks).torque
  claim result.gain == total_gain(course, sunlight, ticks)
  claim result.surplus == total_surplus(course, sunlight, ticks)
  claim every tick in 0..ticks { @gains[tick] == course.gain_in(sunlight, tick) }

  base_power = i32(course.base_power)
  var torques = [i32(0); row_size], totals = [i32(0); row_size], surpluses = [i32(0); row_size]
  for at in 0..ticks by row_size {
    invariant every tick in 0..min(at, ticks) { @gains[tick] == course.gain_in(sunlight, tick) }
    invariant torques.sum() == course.after(min(at, ticks)).torque
    invariant totals.sum() == total_gain(course, sunlight, min(at, ticks))
    invariant surpluses.sum() == total_surplus(course, sunlight, min(at, ticks))

    // This keeps a guard out of the loop.
    invariant every k in 0..row_size { -2000 * at <= torques[k] <= 2000 * at }

    // A row's ticks are all in the slices that follow its first, so one shuffle looks them up.
    first = @positions[at] >> slice_bits
    var nearby: [Power; row_size] = [0; row_size], gains: [Gain; row_size] = [0; row_size]
    for k in 0..row_size { nearby[k] = sunlight[Int(first) + k] }
    left = i32(ticks - at)
    var row: [RowTorque; row_size] = [0; row_size]
    for k in 0..row_size {
      row[k] = if i32(k) < left { @torques[at + k] } else { 0 }
    }

    for k in 0..row_size {
      slice = ((@positions[at + k] >> slice_bits) -% first) % row_size
      gain = nearby[slice] - base_power - row_power(@torques[at + k])
      gains[k] = if i32(k) < left { gain } else { 0 }
    }

    prove every k in 0..row_size {
      gains[k] == if at + k < ticks { course.gain_in(sunlight, at + k) } else { 0 }
    } by {
      if at + k < ticks { looks_up_light(self, course, sunlight, ticks, at, k) }
    }

    for k in 0..row_size { @gains[at + k] = gains[k] }
    for k in 0..row_size {
      invariant torques.sum() == course.after(min(at + k, ticks)).torque

      torques[k] += row[k]
    }

    for k in 0..row_size {
      invariant totals.sum() == total_gain(course, sunlight, min(at + k, ticks))

      totals[k] += gains[k]
    }

    for k in 0..row_size {
      invariant surpluses.sum() == total_surplus(course, sunlight, min(at + k, ticks))

      surpluses[k] += max(gains[k], 0)
    }
  }

  Totals { torque: lane_sum(torques), gain: lane_sum(totals), surplus: lane_sum(surpluses) }
}

// A full battery wastes what's left over, so the order of the gains can matter.
inline fn Path.final_charge(
  self,
  course: Course,
  sunlight: Sunlight,
  ticks: Count,
  totals: Totals,
) -> Int {
  proved require course.is_valid(), ticks > 0
  proved require totals.gain == total_gain(course, sunlight, ticks)
  proved require totals.surplus == total_surplus(course, sunlight, ticks)
  proved require every tick in 0..ticks { @gains[tick] == course.gain_in(sunlight, tick) }
  claim result == course.charge_after(sunlight, ticks)

  proof charge_from_totals(course, sunlight, ticks)
  Course { charge, capacity, .. } = course
  Totals { gain: total, surplus, .. } = totals
  if charge + surplus <= capacity or surplus == total { return min(charge + total, capacity) }

  // The lamp is usually being left behind or approached, so that the gains change sign only once.
  var changes = 0
  for at in 1..ticks {
    invariant changes == sign_changes(course, sunlight, at)

    changes += Int((@gains[at - 1] < 0) != (@gains[at] < 0))
  }

  if changes == 1 {
    return if @gains[0] < 0 { min(charge + total, capacity) } else { capacity + total - surplus }
  }

  var level = charge, highest = capacity
  for tick, gain in @gains[..ticks] {
    invariant level - (highest - capacity) == course.charge_after(sunlight, tick)

    level += gain
    highest = max(highest, level)
  }

  level - (highest - capacity)
}

// Runs as much of a turn as it can, short of `easing_distance`.
pub simd fn Path.turn(edit self, course: Course, sunlight: Sunlight) -> Leg? {
  proved require course.is_valid(), wraps_around(sunlight)
  claim if result is some(leg) { 0 < leg.ticks <= course.ticks }
  claim if result is some(leg) {
    course.has_leg(sunlight, leg, top_rate) and course.is_unsettled_for(leg.ticks)
  }

  index = chart_index(course)
  if not @launches[index].suits(course) {
    @charts[index].draw(course)
    @launches[index] = Launch(course)
  }

  var progress = Progress(course)
  if course.rate == @launches[index].rates[0] and course.error > 0 {
    @launch(course, edit progress)
  } else {
    @ramp(course, edit progress, -top_torque)
    @speed_up(course, edit progress)
  }

  @cruise(course, edit progress)
  @brake(course, edit progress)

  Progress { ticks, travel, rate, .. } = progress
  if ticks == 0 { return none }
  prove every tick in 0..ticks { course.allows(tick, top_rate) } by {
    keeps_to_limits(course, progress, tick)
  }

  prove every tick in 0..ticks { course.is_smooth_at(tick, ticks) } by {
    momentum_goes_one_way(course, 0, tick)
    momentum_goes_one_way(course, tick, ticks)
  }

  totals = @add_up(course, sunlight, ticks)
  Leg {
    ticks,
    travel,
    rate,
    torque: totals.torque,
    charge: @final_charge(course, sunlight, ticks, totals),
  }
}
