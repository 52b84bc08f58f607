// Chooses a way to run many ticks at once, which leaves just the state that `tick` would.
part of satellite

// How far a shortcut may go: for how many ticks, and how far the momentum may fall or rise before
// the last of them starts. Until then there's power for every tick, and the fans stay as they are.
data Leeway { ticks: Ticks = 0, fall: Size = unlimited, rise: Size = unlimited }

const unlimited = 1 << 40

// How far the craft can turn one way before the lamp comes into view, or goes out of it.
inline fn Satellite.sensor_room(self, is_counterclockwise: Bool) -> Size {
  claim @now == 0 or keeps_view(@state(), if is_counterclockwise { result } else { -result })

  offset = @craft.rig.charging_heading().offset_to(@craft.heading)
  ahead = if is_counterclockwise { offset } else { -offset }
  if @last_fix == @now {
    sensor_reach - ahead
  } else {
    (-sensor_reach - 1 - ahead).floor_mod(full_turn)
  }
}

// Runs many ticks at once if they'd all be alike, as they are while a bearing is held. Returns
// false if it ran none.
inline fn Satellite.hold(edit self, bearing: Angle, fans: Fans, leeway: Leeway) -> Bool {
  spec start = old @state()
  spec task = Task { bearing, fans }
  proved require start.charge >= leeway.ticks * task.most_power(start.rig),
    start.keeps_spell(leeway.ticks)
  claim if result { is_shortcut(start, task, leeway, @now - old @now) }
  claim if result and not start.is_settled_on(bearing) {
    stays_unsettled(start, task, @now - old @now)
  }

  claim @state() == if result { start.run(task, @now - old @now) } else { start }
  claim @craft.launch_momentum == old @craft.launch_momentum

  command = Command { ..@steer_to(bearing), fans }

  // The command changes with the error, unless that stays in the dead band.
  error = @believed_heading.offset_to(bearing)
  if @believed_rate != 0 and error.abs() > dead_band { return false }
  if @now == 0 or not @craft.is_steady(command) { return false }  // The first tick reads the gyro.

  var ticks = @craft.glide_limit(command.torque, leeway.ticks)
  if @believed_rate != 0 {
    ticks = steps_within(ticks, @believed_rate.abs(), dead_band + @believed_rate.sign() * error)
  }

  ticks = steps_within(ticks, @craft.rate.abs(), @sensor_room(@craft.rate > 0))
  momentum_room = if command.torque > 0 { leeway.fall } else { leeway.rise }
  ticks = steps_within(ticks, command.torque.abs(), momentum_room)
  if ticks == 0 { return false }

  prove command.torque == start.wanted_torque(bearing)
  prove can_glide(start, task, ticks) by {
    prove keeps_light(start, ticks * start.rate)
    prove keeps_view(start, ticks * start.rate)
    prove (start.wheel - ticks * command.torque).abs() <= top_wheel
    part_is_between(ticks, leeway.ticks, task.most_power(start.rig))
  }

  proof glides(start, task, ticks)
  proof glide_is_a_shortcut(start, task, leeway, ticks)
  proof model.runs_keep_the_rules(start, task, ticks)
  prove @craft.gain(command)
    == start.solar_power() - task.base_power(start.rig) - power_for(command.torque)
  @craft.glide(command, ticks)
  @believed_heading = @believed_heading.turned(ticks * @believed_rate)
  if @last_fix == @now { @last_fix += ticks }
  @now += ticks
  true
}

// The course from here, mirrored if `forward` is -1. It leaves the flywheel room for any rate up to
// `fastest` forward and `top_easing_rate` backward, and is none if there isn't that much.
inline fn Satellite.course(
  self,
  forward: Sign,
  bearing: Angle,
  fans: Fans,
  leeway: Leeway,
  fastest: Size,
) -> Course? {
  proved require forward != 0
  claim if result is some(course) {
    is_course_of(course, @state(), Task { bearing, fans }, forward, leeway, fastest)
  }

  error = @believed_heading.offset_to(bearing)
  rig = @craft.rig
  momentum = forward * @craft.momentum()
  room_to_fall = top_wheel - 2 * fan_torque - fastest + momentum
  room_to_rise = top_wheel - 2 * fan_torque - top_easing_rate - momentum
  if min(room_to_fall, room_to_rise) < 0 or @craft.rate.abs() > fastest { return none }
  if @now == 0 or error == -half_turn { return none }  // The first tick reads the gyro.

  // The slices aren't quite symmetric, since each includes one of its edges.
  position = rig.charging_heading().slice_position(@craft.heading)
  Course {
    error: forward * error,
    rate: forward * @craft.rate,
    drift: if @last_fix == @now { 0 } else { forward * @drift },
    push: forward * rig.push(fans),
    has_friction: rig.has_friction,
    slice_position: if forward > 0 { position } else { (slice_size - 1) -% position },
    charge: @craft.charge,
    capacity: rig.capacity,
    base_power: electronics_power + if rig.push(fans) != 0 { fan_power } else { 0 },
    ticks: leeway.ticks,
    ahead: @sensor_room(forward > 0),
    behind: @sensor_room(forward < 0),
    fall: min(if forward > 0 { leeway.fall } else { leeway.rise }, room_to_fall),
    rise: min(if forward > 0 { leeway.rise } else { leeway.fall }, room_to_rise),
  }
}

type Sign = Int where -1 <= it <= 1

// Takes the state from the end of a leg. The sun sensor can only have changed in its last tick.
inline fn Satellite.follow(edit self, forward: Sign, leg: Leg) {
  spec start = old @state()
  spec end = after_leg(
    start,
    leg.ticks,
    mirrored(forward, leg.travel),
    mirrored(forward, leg.rate),
    mirrored(forward, leg.torque),
    leg.charge,
  )
  proved require leg.ticks > 0, forward != 0, @now > 0, end.is_sound()
  proved require start.rig.has_fans or start.rig.has_friction or end.momentum() == start.momentum()
  claim @state() == end and @craft.launch_momentum == old @craft.launch_momentum

  was_in_view = @last_fix == @now
  travel = forward * leg.travel
  @craft.follow(Leg { ..leg, travel, rate: forward * leg.rate, torque: forward * leg.torque })
  @now += leg.ticks

  if sees_lamp(@craft) {
    @believed_rate = @craft.rate
    @believed_heading = @craft.heading
    @last_fix = @now
  } else {
    @believed_rate = @craft.rate + @drift
    @believed_heading =
      @believed_heading.turned(travel + @drift * if was_in_view { 1 } else { leg.ticks })
    if was_in_view { @last_fix = @now - 1 }
  }
}

// How far the believed momentum may go before `wants_to_shed` or the fans' direction changes.
inline fn shedding_leeway(rig: Rig, is_shedding: Bool, momentum: Int) -> Leeway {
  threshold = if is_shedding { fan_torque } else { shedding_threshold }
  if not rig.has_fans {
    Leeway {}
  } else if momentum > threshold {
    Leeway { fall: momentum - threshold - 1 }
  } else if momentum < -threshold {
    Leeway { rise: -momentum - threshold - 1 }
  } else {
    Leeway { fall: threshold + momentum, rise: threshold - momentum }
  }
}

// How many of these ticks the battery is sure to give `resting_fans` the same answer for.
inline fn Satellite.steady_fan_ticks(self, ticks: Ticks, reserve: Energy) -> Ticks {
  if not @is_shedding { return ticks }
  spare = @spare_for_fans(reserve)
  if spare >= shedding_power { return min(ticks, spare / shedding_power) }
  if not @craft.spell.is_lit { return ticks }  // The charge falls as fast as the need for it.
  steps_within(ticks, @craft.rig.lamp_power, shedding_power - spare)
}

inline fn Satellite.is_near(self, bearing: Angle) -> Bool {
  @believed_heading.distance_to(bearing) <= easing_distance
}

// Works on an order for one tick, and as many more as a shortcut can.
fn Satellite.step(edit self, order: Order) {
  require @now < order.latest, order.earliest <= order.latest
  proved require not @state().must_stop(order)
  claim is_step(old @state(), order, @state())
  claim old @now <= @now <= order.latest
  claim @craft.rig == old @craft.rig and @craft.launch_momentum == old @craft.launch_momentum

  spec start = @state()
  bearing = order.bearing
  is_early = @now < order.earliest
  until = if is_early and @is_near(bearing) { order.earliest } else { order.latest }
  var leeway = Leeway { ticks: min(@steady_lamp_ticks(until), @craft.charge / peak_power(false)) }
  var fans = Fans.off, stops_when_settled = not is_early
  if order.is_resting {
    @is_shedding = @wants_to_shed()
    fans = @resting_fans(order.reserve)
    ticks = @steady_fan_ticks(leeway.ticks, order.reserve)
    leeway = Leeway { ..shedding_leeway(@craft.rig, @is_shedding, @believed_momentum()), ticks }
    stops_when_settled = @misses_lamp()  // It has then lost the lamp.
  }

  spec state = @state()
  spec task = Task { bearing, fans }
  prove state == start.prepared_for(order) and task == start.task_for(order)
  prove is_leeway_of(leeway, start, order)

  light = Int(@craft.spell.is_lit)
  error = @believed_heading.offset_to(bearing)

  // An all but flat battery or a tumble may last for hours, so those are ruled out first.
  may_shortcut = leeway.ticks > 0 and @craft.rate.abs() <= top_rate
  if may_shortcut and error.abs() > easing_distance {
    leading = if @craft.rate.abs() > coasting_rate { @craft.rate } else { error }
    forward = if leading < 0 { -1 } else { 1 }
    if @course(forward, bearing, fans, leeway, top_rate) is some(course)
        and @path.turn(course, @sunlights[light]) is some(leg) {
      proof {
        leg_is_a_shortcut(state, task, course, forward, leeway, top_rate, @sunlights[light], leg)
        model.runs_keep_the_rules(state, task, leg.ticks)
        shortcut_is_a_step(start, order, leeway, leg.ticks)
      }

      return @follow(forward, leg)
    }
  } else if may_shortcut {
    if @hold(bearing, fans, leeway) {
      proof shortcut_is_a_step(start, order, leeway, @now - start.now)
      return
    }

    forward = if error < 0 { -1 } else { 1 }
    if @course(forward, bearing, fans, leeway, top_easing_rate) is some(course)
        and ease(course, @sunlights[light], stops_when_settled) is some(leg) {
      proof {
        leg_is_a_shortcut(
          state,
          task,
          course,
          forward,
          leeway,
          top_easing_rate,
          @sunlights[light],
          leg,
        )
        model.runs_keep_the_rules(state, task, leg.ticks)
        shortcut_is_a_step(start, order, leeway, leg.ticks)
      }

      return @follow(forward, leg)
    }
  }

  proof tick_is_a_step(start, order)
  _ = @tick(Command { ..@steer_to(bearing), fans })
}
