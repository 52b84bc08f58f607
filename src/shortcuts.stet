// Chooses a way to run many ticks at once, which leaves just the state that `tick` would.
part of satellite

// How far a shortcut may go: for how many ticks, and how far the momentum may fall or rise before
// the last of them starts. Until then there's power for every tick, and the fans stay as they are.
data Leeway { ticks: Ticks = 0, fall: Size = unlimited, rise: Size = unlimited }

const unlimited = 1 << 40

// How far the craft can turn one way before the lamp comes into view, or goes out of it.
inline fn Satellite.sensor_room(self, is_counterclockwise: Bool) -> Size {
  claim @now == 0 or keeps_view(@state(), if is_counterclockwise { result } else { -result })

  offset = @craft.rig.charging_heading().offset_to(@craft.heading)
  ahead = if is_counterclockwise { offset } else { -offset }
  if @last_fix == @now {
    sensor_reach - ahead
  } else {
    (-sensor_reach - 1 - ahead).floor_mod(full_turn)
  }
}

// Runs many ticks at once if they'd all be alike, as they are while a bearing is held. Returns
// false if it ran none.
inline fn Satellite.hold(edit self, bearing: Angle, fans: Fans, leeway: Leeway) -> Bool {
  spec start = old @state()
  spec task = Task { bearing, fans }
  proved require start.charge >= leeway.ticks * task.most_power(start.rig),
    start.keeps_spell(leeway.ticks)
  claim if result { is_shortcut(start, task, leeway, @now - old @now) }
  claim if result and not start.is_settled_on(bearing) {
    stays_unsettled(start, task, @now - old @now)
  }

  claim @state() == if result { start.run(task, @now - old @now) } else { start }
  claim @craft.launch_momentum == old @craft.launch_momentum

  command = Command { ..@steer_to(bearing), fans }

  // The command changes with the error, unless that stays in the dead band.
  error = @believed_heading.offset_to(bearing)
  if @believed_rate != 0 and error.abs() > dead_band { return false }
  if @now == 0 or not @craft.is_steady(command) { return false }  // The first tick reads the gyro.

  var ticks = @craft.glide_limit(command.torque, leeway.ticks)
  if @believed_rate != 0 {
    ticks = steps_within(ticks, @believed_rate.abs(), dead_band + @believed_rate.sign() * error)
  }

  ticks = steps_within(ticks, @craft.rate.abs(), @sensor_room(@craft.rate > 0))
  momentum_room = if command.torque > 0 { leeway.fall } else { leeway.rise }
  ticks = steps_within(ticks, command.torque.abs(), momentum_room)
  if ticks == 0 { return false }

  prove command.torque == start.wanted_torque(bearing)
  prove can_glide(start, task, ticks) by {
    prove keeps_light(start, ticks * start.rate)
    prove keeps_view(start, ticks * start.rate)
    prove (start.wheel - ticks * command.torque).abs() <= top_wheel
    part_is_between(ticks, leeway.ticks, task.most_power(start.rig))
  }

  proof glides(start, task, ticks)
  proof glide_is_a_shortcut(start, task, leeway, ticks)
  prove @craft.gain(command)
    == start.solar_power() - task.base_power(start.rig) - power_for(command.torque)
  @craft.glide(command, ticks)
  @believed_heading = @believed_heading.turned(ticks * @believed_rate)
  if @last_fix == @now { @last_fix += ticks }
  @now += ticks
  true
}

// The course from here, mirrored if `forward` is -1. It leaves the flywheel room for any rate up to
// `fastest` forward and `top_easing_rate` backward, and is none if there isn't that much.
inline fn Satellite.course(
  self,
  forward: Sign,
  bearing: Angle,
  fans: Fans,
  leeway: Leeway,
  fastest: Size,
) -> Course? {
  proved require forward != 0
  claim if result is some(course) {
    is_course_of(course, @state(), Task { bearing, fans }, forward, leeway, fastest)
  }

  error = @believed_heading.offset_to(bearing)
  rig = @craft.rig
  momentum = forward * @craft.momentum()
  room_to_fall = top_wheel - 2 * fan_torque - fastest + momentum
  room_to_rise = top_wheel - 2 * fan_torque - top_easing_rate - momentum
  if min(room_to_fall, room_to_rise) < 0 or @craft.rate.abs() > fastest { return none }
  if @now == 0 or error == -half_turn { return none }  // The first tick reads the gyro.

  // The slices aren't quite symmetric, since each includes one of its edges.
  position = rig.charging_heading().slice_position(@craft.heading)
  Course {
    error: forward * error,
    rate: forward * @craft.rate,
    drift: if @last_fix == @now { 0 } else { forward * @drift },
    push: forward * rig.push(fans),
    has_friction: rig.has_friction,
    slice_position: if forward > 0 { position } else { (slice_size - 1) -% position },
    charge: @craft.charge,
    capacity: rig.capacity,
    base_power: electronics_power + if rig.push(fans) != 0 { fan_power } else { 0 },
    ticks: leeway.ticks,
    ahead: @sensor_room(forward > 0),
    behind: @sensor_room(forward < 0),
    fall: min(if forward > 0 { leeway.fall } else { leeway.rise }, room_to_fall),
    rise: min(if forward > 0 { leeway.rise } else { leeway.fall }, room_to_rise),
  }
}

type Sign = Int where -1 <= it <= 1

// Takes the state from the end of a leg. The sun sensor can only have changed in its last tick.
inline fn Satellite.follow(edit self, forward: Sign, leg: Leg) {
  spec start = old @state()
  spec end = after_leg(
    start,
    leg.ticks,
    mirrored(forward, leg.travel),
    mirrored(forward, leg.rate),
    mirrored(forward, leg.torque),
    leg.charge,
  )
  proved require leg.ticks > 0, forward != 0, @now > 0, end.is_sound()
  proved require start.rig.has_fans or start.rig.has_friction or end.momentum() == start.momentum()
  claim @state() == end and @craft.launch_momentum == old @craft.launch_momentum

  was_in_view = @last_fix == @now
  travel = forward * leg.travel
  @craft.follow(Leg { ..leg, travel, rate: forward * leg.rate, torque: forward * leg.torque })
  @now += leg.ticks

  if sees_lamp(@craft) {
    @believed_rate = @craft.rate
    @believed_heading = @craft.heading
    @last_fix = @now
  } else {
    @believed_rate = @craft.rate + @drift
    @believed_heading =
      @believed_heading.turned(travel + @drift * if was_in_view { 1 } else { leg.ticks })
    if was_in_view { @last_fix = @now - 1 }
  }
}

// How far the believed momentum may go before `wants_to_shed` or the fans' direction changes.
inline fn shedding_leeway(rig: Rig, is_shedding: Bool, momentum: Int) -> Leeway {
  threshold = if is_shedding { fan_torque } else { shedding_threshold }
  if not rig.has_fans {
    Leeway {}
  } else if momentum > threshold {
    Leeway { fall: momentum - threshold - 1 }
  } else if momentum < -threshold {
    Leeway { rise: -momentum - threshold - 1 }
  } else {
    Leeway { fall: threshold + momentum, rise: threshold - momentum }
  }
}

// How many of these ticks the battery is sure to give `resting_fans` the same answer for.
inline fn Satellite.steady_fan_ticks(self, ticks: Ticks, reserve: Energy) -> Ticks {
  if not @is_shedding { return ticks }
  spare = @spare_for_fans(reserve)
  if spare >= shedding_power { return min(ticks, spare / shedding_power) }
  if not @craft.spell.is_lit { return ticks }  // The charge falls as fast as the need for it.
  steps_within(ticks, @craft.rig.lamp_power, shedding_power - spare)
}

inline fn Satellite.is_near(self, bearing: Angle) -> Bool {
  @believed_heading.distance_to(bearing) <= easing_distance
}

// What an order comes to for the ticks just ahead, and how far a shortcut may take it.
data Stint { bearing: Angle, fans: Fans, leeway: Leeway, stops_when_settled: Bool }

spec fn Stint.task(self) -> Task { Task { bearing: @bearing, fans: @fans } }

// Makes the controller's choices for the next tick of an order, and sees how long they'll stand.
inline fn Satellite.prepare(edit self, order: Order) -> Stint {
  spec start = old @state()
  proved require @now < order.latest, order.earliest <= order.latest
  claim @state() == start.prepared_for(order) and @craft == old @craft
  claim result.task() == start.task_for(order) and is_leeway_of(result.leeway, start, order)

  bearing = order.bearing
  is_early = @now < order.earliest
  until = if is_early and @is_near(bearing) { order.earliest } else { order.latest }
  ticks = min(@steady_lamp_ticks(until), @craft.charge / peak_power(false))
  if not order.is_resting {
    return Stint { bearing, fans: :off, leeway: Leeway { ticks }, stops_when_settled: not is_early }
  }

  @is_shedding = @wants_to_shed()
  Stint {
    bearing,
    fans: @resting_fans(order.reserve),
    leeway: Leeway {
      ..shedding_leeway(@craft.rig, @is_shedding, @believed_momentum()),
      ticks: @steady_fan_ticks(ticks, order.reserve),
    },
    stops_when_settled: @misses_lamp(),  // It has then lost the lamp.
  }
}

// Runs a leg of a turn: its body, or if `is_easing`, its last fifth of a degree. Returns false if
// it ran no ticks.
inline fn Satellite.run_leg(edit self, stint: Stint, is_easing: Bool) -> Bool {
  spec start = old @state()
  spec task = stint.task()
  proved require start.charge >= stint.leeway.ticks * task.most_power(start.rig),
    start.keeps_spell(stint.leeway.ticks)
  claim if result { is_shortcut(start, task, stint.leeway, @now - old @now) }
  claim if result and (stint.stops_when_settled or not is_easing) {
    stays_unsettled(start, task, @now - old @now)
  }

  claim @state() == if result { start.run(task, @now - old @now) } else { start }
  claim @craft.launch_momentum == old @craft.launch_momentum

  // Forward is toward the bearing, unless a turn starts out too fast to stop in a tick.
  Stint { bearing, fans, leeway, stops_when_settled } = stint
  is_coasting = not is_easing and @craft.rate.abs() > coasting_rate
  leading = if is_coasting { @craft.rate } else { @believed_heading.offset_to(bearing) }
  forward = if leading < 0 { -1 } else { 1 }
  fastest = if is_easing { top_easing_rate } else { top_rate }
  course = @course(forward, bearing, fans, leeway, fastest) else return false

  sunlight = @sunlights[Int(@craft.spell.is_lit)]
  found = if is_easing {
    ease(course, sunlight, stops_when_settled)
  } else {
    @path.turn(course, sunlight)
  }

  leg = found else return false
  proof {
    leg_is_a_shortcut(start, task, course, forward, leeway, fastest, sunlight, leg)
    model.runs_keep_the_rules(start, task, leg.ticks)
  }

  @follow(forward, leg)
  true
}

// Chooses among the three shortcuts. Returns false if none of them ran any ticks.
inline fn Satellite.take_shortcut(edit self, stint: Stint) -> Bool {
  // An all but flat battery or a tumble may last for hours, so those are ruled out first.
  if stint.leeway.ticks == 0 or @craft.rate.abs() > top_rate { return false }
  if not @is_near(stint.bearing) { return @run_leg(stint, is_easing: false) }
  @hold(stint.bearing, stint.fans, stint.leeway) or @run_leg(stint, is_easing: true)
}

// Works on an order for one tick, and as many more as a shortcut can.
fn Satellite.step(edit self, order: Order) {
  require @now < order.latest, order.earliest <= order.latest
  proved require not @state().must_stop(order)
  claim is_step(old @state(), order, @state())
  claim old @now <= @now <= order.latest
  claim @craft.rig == old @craft.rig and @craft.launch_momentum == old @craft.launch_momentum

  spec start = @state()
  stint = @prepare(order)
  if @take_shortcut(stint) {
    proof shortcut_is_a_step(start, order, stint.leeway, @now - start.now)
    return
  }

  proof tick_is_a_step(start, order)
  _ = @tick(Command { ..@steer_to(stint.bearing), fans: stint.fans })
}
