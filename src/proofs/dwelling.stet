// Why an exposure's worst error can be worked out from a few of its ticks.
part of satellite

proof fn worst_errors_add_up(state: State, bearing: Angle, first: Int, more: Int) {
  spec later = state.shoot(bearing, first)

  require first >= 0, more >= 0

  claim later.shoot(bearing, more) == state.shoot(bearing, first + more)
  claim state.worst_error(bearing, first + more)
    == max(state.worst_error(bearing, first), later.worst_error(bearing, more))

  if more > 0 { worst_errors_add_up(state, bearing, first, more - 1) }
}

// At a steady rate, the camera is furthest off at one end or the other.
proof fn glide_is_worst_at_an_end(state: State, bearing: Angle, offset: Int, ticks: Int) {
  spec task = Task { bearing, is_shooting: true }
  spec last_offset = offset + ticks * state.rate

  require ticks == 0 or (ticks > 0 and can_glide(state, task, ticks))
  require state.is_sound(), state.now > 0, state.heading == bearing.plus(offset)
  require offset.abs() <= half_turn, last_offset.abs() <= half_turn

  claim state.worst_error(bearing, ticks) == max(offset.abs(), last_offset.abs())

  glides(state, task, ticks)
  prove gap(bearing.plus(last_offset), bearing) == last_offset.abs()
  if ticks > 0 {
    if ticks > 1 { can_glide_less(state, task, ticks, ticks - 1) }
    part_is_between(ticks - 1, ticks, state.rate)
    glide_is_worst_at_an_end(state, bearing, offset, ticks - 1)
  }
}

// The variables of `dwell`'s loop. The offset and the error are from the bearing.
spec data Dwell {
  ticks: Int,
  offset: Int,
  error: Int,
  rate: Int,
  wheel: Int,
  charge: Int,
  worst: Int,
}

spec fn Dwell.state(self, start: State, bearing: Angle) -> State {
  State {
    ..start,
    now: start.now + @ticks,
    heading: bearing.plus(@offset),
    rate: @rate,
    wheel: @wheel,
    charge: @charge,
    believed_heading: bearing.plus(-@error),
    believed_rate: @rate + start.gyro_error(),
    last_fix: if start.sees_lamp() { start.now + @ticks } else { start.last_fix },
  }
}

// Whether the loop is where running every tick would be, in the same light and view as it began.
spec fn Dwell.is_right(self, start: State, bearing: Angle) -> Bool {
  opaque
  travel = @offset - bearing.offset_to(start.heading)
  @ticks >= 0
    and @state(start, bearing) == start.shoot(bearing, @ticks)
    and @worst == start.worst_error(bearing, @ticks)
    and @offset.abs() <= min(@worst, half_turn)
    and keeps_light(start, travel)
    and keeps_view(start, travel)
}

// The light and the view are kept from part of the way through a turn, if they are for all of it.
proof fn keeps_the_rest(start: State, state: State, gone: Int, more: Int) {
  require state.rig == start.rig,
    state.spell == start.spell,
    state.heading == start.heading.plus(gone)
  require keeps_light(start, gone), keeps_light(start, gone + more)
  require keeps_view(start, gone), keeps_view(start, gone + more)
  claim keeps_light(state, more) and keeps_view(state, more)
}

// One pass of the loop, which is a single tick or a glide.
proof fn dwells(start: State, bearing: Angle, last: Dwell, next: Dwell) {
  spec ticks = next.ticks - last.ticks
  spec drift = start.gyro_error()
  spec wanted = wanted_rate(last.error)
  spec torque = wanted - drift - last.rate
  spec travel = next.offset - bearing.offset_to(start.heading)
  spec gain = start.solar_power() - electronics_power - camera_power - power_for(torque)

  require start.is_sound(), start.now > 0, last.is_right(start, bearing)
  require last.error.abs() <= easing_distance, torque.abs() <= top_torque
  require start.charge >= next.ticks * peak_power(true), start.keeps_spell(next.ticks)
  require next.rate == after_friction(wanted - drift, start.rig.has_friction)
  require ticks == 1
    or (ticks > 1
      and next.rate == last.rate
      and last.error.abs() <= dead_band
      and (last.error - (ticks - 1) * (next.rate + drift)).abs() <= dead_band)
  require next.offset == last.offset + ticks * next.rate, next.offset.abs() <= half_turn
  require keeps_light(start, travel), keeps_view(start, travel)
  require next.error == last.error - ticks * (next.rate + drift)
  require (last.wheel - ticks * torque).abs() <= top_wheel
  require next.wheel
    == last.wheel - start.rig.impulse(bearing.plus(last.offset), last.rate, torque, 0, ticks)
  require next.charge == min(last.charge + ticks * gain, start.rig.capacity)
  require next.worst == max(last.worst, next.offset.abs())

  claim next.is_right(start, bearing)

  task = Task { bearing, is_shooting: true }
  state = last.state(start, bearing)
  gone = last.offset - bearing.offset_to(start.heading)
  model.runs_keep_the_rules(start, task, last.ticks)
  worst_errors_add_up(start, bearing, last.ticks, ticks)
  prove state.heading == start.heading.plus(gone)
  prove bearing.plus(next.offset) == start.heading.plus(travel)
  prove bearing.plus(next.offset) == state.heading.plus(ticks * next.rate)
  prove bearing.plus(-next.error) == state.believed_heading.plus(ticks * (next.rate + drift))
  light_is_kept(start, gone)
  view_is_kept(start, gone)
  view_is_kept(start, travel)
  prove state.error(bearing) == last.error
  prove state.wanted_torque(bearing) == torque
  prove gap(bearing.plus(next.offset), bearing) == next.offset.abs()
  if ticks == 1 {
    ticks_with_power(state, task)
    prove state.tick(task).spell == start.spell
      and state.tick(task).lowest_dawn == start.lowest_dawn
    prove state.tick(task).heading == bearing.plus(next.offset)
    prove state.tick(task).sees_lamp() == start.sees_lamp()
    prove state.tick(task).charge == next.charge
    prove state.tick(task) == next.state(start, bearing)
  } else {
    keeps_the_rest(start, state, gone, ticks * state.rate)
    prove can_glide(state, task, ticks)
    glides(state, task, ticks)
    glide_is_worst_at_an_end(state, bearing, last.offset, ticks)
    prove after_glide(state, task, ticks) == next.state(start, bearing)
  }
}
