// The ticks of an exposure, in a tight loop.
part of satellite

// Shoots for up to this many ticks, while the torque, the light and the sun sensor stay simple.
// Returns the furthest that the camera was from the bearing, including at the start.
inline fn Satellite.dwell(edit self, bearing: Angle, most_ticks: Ticks) -> Size {
  require @craft.charge >= most_ticks * peak_power(true)
  claim old @now <= @now <= old @now + most_ticks
  claim every t in 0..=old @now { @track[t] == (old @track)[t] }
  claim is_worst_error(@track, old @now, bearing, result)
  claim @craft.charge >= old @craft.charge - (@now - old @now) * peak_power(true)

  first_offset = bearing.offset_to(@craft.heading)
  if @now == 0 { return first_offset.abs() }  // The first tick reads the gyro.

  // The true heading stays within these offsets from the bearing, so it doesn't wrap.
  highest = min(first_offset + min(@craft.light_room(true), @sensor_room(true)), half_turn)
  lowest = max(first_offset - min(@craft.light_room(false), @sensor_room(false)), -half_turn)
  is_in_view = @last_fix == @now
  drift = if is_in_view { 0 } else { @drift }
  gain = @craft.solar_power() - electronics_power - camera_power

  var error: Int = @believed_heading.offset_to(bearing), offset: Int = first_offset
  var rate = @craft.rate, wheel: Int = @craft.wheel, charge: Int = @craft.charge
  var left = most_ticks, worst_error = first_offset.abs()
  spec var track = @track
  while left > 0 and error.abs() <= easing_distance {
    invariant 0 <= left <= most_ticks and track.size == @now + 1 + most_ticks - left
    invariant every t in 0..=@now { track[t] == @track[t] }

    // No error so far is worse than `worst_error`, and that one really happened.
    invariant is_worst_error(track, @now, bearing, worst_error)

    wanted = easing_rate(error)
    torque = wanted - drift - rate
    if torque.abs() > top_torque { break }
    next = wanted - drift - if @craft.rig.has_friction { drag(wanted - drift) } else { 0 }
    step = next + drift

    // Once the rate is steady, the ticks are alike until the error leaves the dead band.
    var ticks = 1
    if next == rate and wanted == 0 {
      ticks =
        steps_within(left - 1, step.abs(), dead_band + if step > 0 { error } else { -error }) + 1
      ticks =
        steps_within(ticks, next.abs(), if next > 0 { highest - offset } else { offset - lowest })
    }

    (next_offset, next_wheel) = (offset + ticks * next, wheel - ticks * torque)
    if ticks == 0 or not lowest <= next_offset <= highest or next_wheel.abs() > top_wheel { break }
    proof glide_is_worst_at_an_end(track, @now, bearing, worst_error, offset, next, ticks)
    spec track = track + glide_track(bearing, offset, next, ticks)
    (offset, wheel, rate) = (next_offset, next_wheel, next)
    worst_error = max(worst_error, offset.abs())
    charge = min(charge + ticks * (gain - motor_power(torque)), @craft.rig.capacity)
    error -= ticks * step
    left -= ticks
  }

  ticks = most_ticks - left
  @craft.follow(Leg {
    ticks,
    travel: offset - first_offset,
    rate,
    torque: @craft.wheel - wheel,
    charge,
  })

  @now += ticks
  @track = proof_only(track)
  (@believed_heading, @believed_rate) = (bearing.turned(-error), rate + drift)
  if is_in_view { @last_fix = @now }
  worst_error
}

// The headings of some ticks at a steady rate, from an offset from the bearing.
spec fn glide_track(bearing: Angle, offset: Int, rate: Int, ticks: Int) -> [Angle?] {
  range_list(1, ticks + 1).map(done => some(bearing.turned(offset + done * rate)))
}

proof fn glide_is_worst_at_an_end(
  track: [Angle?],
  start: Int,
  bearing: Angle,
  worst: Int,
  offset: Int,
  rate: Int,
  ticks: Int,
) {
  require is_worst_error(track, start, bearing, worst), ticks >= 1
  require offset.abs() <= worst,
    offset.abs() <= half_turn,
    (offset + ticks * rate).abs() <= half_turn
  claim is_worst_error(
    track + glide_track(bearing, offset, rate, ticks),
    start,
    bearing,
    max(worst, (offset + ticks * rate).abs()),
  )
}
