// The ticks of an exposure, in a tight loop.
part of satellite

// Shoots for up to this many ticks, while the torque, the light and the sun sensor stay simple.
// Returns the furthest that the camera was from the bearing, including at the start.
inline fn Satellite.dwell(edit self, bearing: Angle, most_ticks: Ticks) -> Size {
  proved require @craft.charge >= most_ticks * peak_power(true), @state().keeps_spell(most_ticks)
  claim old @now <= @now <= old @now + most_ticks
  claim @state() == (old @state()).shoot(bearing, @now - old @now)
  claim result == (old @state()).worst_error(bearing, @now - old @now)
  claim @craft.launch_momentum == old @craft.launch_momentum

  first_offset = bearing.offset_to(@craft.heading)
  if @now == 0 { return first_offset.abs() }  // The first tick reads the gyro.

  // The true heading stays within these offsets from the bearing, so it doesn't wrap.
  highest = min(first_offset + min(@craft.light_room(true), @sensor_room(true)), half_turn)
  lowest = max(first_offset - min(@craft.light_room(false), @sensor_room(false)), -half_turn)
  is_in_view = @last_fix == @now
  drift = if is_in_view { 0 } else { @drift }
  gain = @craft.solar_power() - electronics_power - camera_power

  var error: Int = @believed_heading.offset_to(bearing), offset: Int = first_offset
  var rate = @craft.rate, wheel: Int = @craft.wheel, charge: Int = @craft.charge
  var left = most_ticks, worst_error = first_offset.abs()
  spec start = @state()
  spec var dwell = Dwell { ticks: 0, offset, error, rate, wheel, charge, worst: worst_error }
  while left > 0 and error.abs() <= easing_distance {
    invariant 0 <= left <= most_ticks
      and lowest <= offset <= highest
      and wheel.abs() <= top_wheel
      and dwell.is_right(start, bearing)
    invariant dwell
      == Dwell { ticks: most_ticks - left, offset, error, rate, wheel, charge, worst: worst_error }

    wanted = easing_rate(error)
    torque = wanted - drift - rate
    if torque.abs() > top_torque { break }
    next = wanted - drift - drag_if(@craft.rig.has_friction, wanted - drift)
    step = next + drift

    // Once the rate is steady, the ticks are alike until the error leaves the dead band.
    var ticks = 1
    if next == rate and wanted == 0 {
      ticks =
        steps_within(left - 1, step.abs(), dead_band + if step > 0 { error } else { -error }) + 1
      ticks =
        steps_within(ticks, next.abs(), if next > 0 { highest - offset } else { offset - lowest })
    }

    next_offset = offset + ticks * next
    has_room = (wheel - ticks * torque).abs() <= top_wheel
    if ticks == 0 or not lowest <= next_offset <= highest or not has_room { break }
    proof impulse_is_between(@craft.rig, bearing.plus(offset), rate, torque, 0, ticks, ticks)
    wheel -= @craft.rig.motor_impulse(bearing.turned(offset), rate, torque, 0, ticks)
    (offset, rate) = (next_offset, next)
    worst_error = max(worst_error, offset.abs())
    charge = min(charge + ticks * (gain - motor_power(torque)), @craft.rig.capacity)
    error -= ticks * step
    left -= ticks

    spec last = dwell
    spec dwell = Dwell {
      ticks: most_ticks - left,
      offset,
      error,
      rate,
      wheel,
      charge,
      worst: worst_error,
    }

    proof dwells(start, bearing, last, dwell)
  }

  ticks = most_ticks - left
  @craft.follow(Leg {
    ticks,
    travel: offset - first_offset,
    rate,
    torque: @craft.wheel - wheel,
    charge,
  })

  @now += ticks
  (@believed_heading, @believed_rate) = (bearing.turned(-error), rate + drift)
  if is_in_view { @last_fix = @now }
  worst_error
}
