// What a satellite does, one tick at a time. None of this is compiled. It's what the flight's
// shortcuts are proved against, and `Satellite.tick` is proved to be one tick of it.
part proofs/model

import ./angle { Angle, gap }
import ./craft {
  Fans, Rig, after_friction, camera_power, electronics_power, fan_power, fan_torque, peak_power,
  power_for, top_motor_power, top_wheel,
}
import ./eclipses { Dawn, Spell }
import ./satellite { Drift, Shot, faces_lamp, sensor_reach, shedding_power, shedding_threshold }
import ./steering { counts_as_settled, easing_distance, wanted_torque }
import ./tape { Order }
import ./units { Energy }

pub spec data State {
  rig: Rig,
  drift: Drift,
  now: Int,
  spell: Spell,
  heading: Angle,
  rate: Int,
  wheel: Int,
  charge: Int,
  believed_heading: Angle,
  believed_rate: Int,
  last_fix: Int,
  is_shedding: Bool,
  lowest_dawn: Dawn?,
}

pub spec fn State.momentum(self) -> Int { @rate + @wheel }
pub spec fn State.sees_lamp(self) -> Bool { @spell.is_lit and faces_lamp(@rig, @heading) }
pub spec fn State.error(self, bearing: Angle) -> Int { @believed_heading.offset_to(bearing) }

pub spec fn State.solar_power(self) -> Int {
  if @spell.is_lit { @rig.power_at(@heading) } else { 0 }
}

// Whether the lamp is as the schedule says.
pub spec fn State.keeps_schedule(self) -> Bool {
  @spell.has(@now) and @rig.eclipses.has_spell(@spell)
}

// Whether the lamp neither goes out nor comes back in this many ticks, or as the last one ends.
pub spec fn State.keeps_spell(self, ticks: Int) -> Bool {
  if @spell.end is some(end) { @now + ticks < end } else { true }
}

// What the believed rate is off by, once the sensors have been read.
pub spec fn State.gyro_error(self) -> Int {
  if @sees_lamp() { 0 } else { @drift }
}

pub spec fn State.is_within_limits(self) -> Bool {
  -top_wheel <= @wheel <= top_wheel and 0 <= @charge <= @rig.capacity
}

// Whether the controller believes what its sensors say. The first tick is the first to read them.
pub spec fn State.matches_sensors(self) -> Bool {
  0 <= @last_fix <= @now
    and (@now == 0
      or ((@last_fix == @now) == @sees_lamp()
        and @believed_rate == @rate + @gyro_error()
        and (not @sees_lamp() or @believed_heading == @heading)))
}

pub spec fn State.is_sound(self) -> Bool {
  @is_within_limits() and @matches_sensors() and @keeps_schedule()
}

// What a tick is asked to do.
pub spec data Task { bearing: Angle, fans: Fans = :off, is_shooting: Bool = false }

// What a tick draws, apart from the motor.
pub spec fn Task.base_power(self, rig: Rig) -> Int {
  electronics_power
    + (if rig.push(@fans) != 0 { fan_power } else { 0 })
    + (if @is_shooting { camera_power } else { 0 })
}

pub spec fn Task.most_power(self, rig: Rig) -> Int { @base_power(rig) + top_motor_power }

pub spec fn State.wanted_torque(self, bearing: Angle) -> Int {
  wanted_torque(@error(bearing), @believed_rate)
}

pub spec fn State.impulse(self, task: Task, torque: Int, ticks: Int) -> Int {
  @rig.impulse(@heading, @rate, torque, @rig.push(task.fans), ticks)
}

// The lowest end of any eclipse, after a tick that leaves this charge. The earliest wins a tie.
spec fn State.next_lowest_dawn(self, charge: Energy) -> Dawn? {
  time = @spell.end else return @lowest_dawn
  is_lowest = if @lowest_dawn is some(lowest) { charge < lowest.charge } else { true }
  if time == @now + 1 and not @spell.is_lit and is_lowest {
    Dawn { time, charge }
  } else {
    @lowest_dawn
  }
}

// One tick of the hardware, and then of the lamp and the sensors.
pub spec fn State.tick(self, task: Task) -> State {
  torque = max(min(@wanted_torque(task.bearing), @wheel + top_wheel), @wheel - top_wheel)
  supply = @charge + @solar_power()
  balance = supply - task.base_power(@rig) - power_for(torque)
  (wheel, driven, left) = if balance >= 0 {
    (@wheel - @impulse(task, torque, 1), @rate + torque + @rig.push(task.fans), balance)
  } else {
    (@wheel, @rate, max(supply - electronics_power, 0))
  }

  rate = after_friction(driven, @rig.has_friction)
  heading = @heading.plus(rate)
  spell = if @spell.end is some(end) and end == @now + 1 {
    @rig.eclipses.spell_at(end)
  } else {
    @spell
  }

  is_in_view = spell.is_lit and faces_lamp(@rig, heading)
  State {
    ..self,
    now: @now + 1,
    spell,
    heading,
    rate,
    wheel,
    charge: min(left, @rig.capacity),
    believed_heading: if is_in_view { heading } else { @believed_heading.plus(rate + @drift) },
    believed_rate: if is_in_view { rate } else { rate + @drift },
    last_fix: if is_in_view { @now + 1 } else { @last_fix },
    lowest_dawn: @next_lowest_dawn(min(left, @rig.capacity)),
  }
}

// This many ticks of one task.
pub spec fn State.run(self, task: Task, ticks: Int) -> State {
  claim result.rig == @rig and result.drift == @drift and result.is_shedding == @is_shedding
  claim result.now == @now + max(ticks, 0)

  if ticks <= 0 { self } else { @run(task, ticks - 1).tick(task) }
}

// This many ticks with the shutter open.
pub spec fn State.shoot(self, bearing: Angle, ticks: Int) -> State {
  @run(Task { bearing, is_shooting: true }, ticks)
}

// The furthest that the camera really is from its bearing in these ticks, including at the start.
pub spec fn State.worst_error(self, bearing: Angle, ticks: Int) -> Int {
  error = gap(@shoot(bearing, ticks).heading, bearing)
  if ticks <= 0 { error } else { max(@worst_error(bearing, ticks - 1), error) }
}

// Whether the camera would be on target at every tick of an exposure, including both of its ends.
pub spec fn State.stays_on_target(self, shot: Shot) -> Bool {
  every tick in 0..=shot.exposure {
    gap(@shoot(shot.bearing, tick).heading, shot.bearing) <= shot.tolerance
  }
}

pub spec fn State.believed_momentum(self) -> Int { @believed_rate + @wheel }

pub spec fn State.is_settled_on(self, bearing: Angle) -> Bool {
  counts_as_settled(@error(bearing), @believed_rate)
}

// Before each tick of a rest, the controller decides whether it's shedding the flywheel's speed.
pub spec fn State.prepared_for(self, order: Order) -> State {
  threshold = if @is_shedding { fan_torque } else { shedding_threshold }
  is_shedding = @rig.has_fans and @believed_momentum().abs() > threshold
  if order.is_resting { State { ..self, is_shedding } } else { self }
}

// The reserve, and in an eclipse, what the electronics need for the rest of it.
pub spec fn State.least_charge(self, reserve: Int) -> Int {
  reserve
    + if not @spell.is_lit and @spell.end is some(end) {
      (end - @now) * electronics_power
    } else {
      0
    }
}

// The fans only run in a rest, and only above the least charge.
pub spec fn State.task_for(self, order: Order) -> Task {
  has_power = @charge >= @least_charge(order.reserve) + shedding_power
  fans = if not (order.is_resting and @prepared_for(order).is_shedding and has_power) {
    Fans.off
  } else if @believed_momentum() > 0 {
    Fans.clockwise
  } else {
    Fans.counterclockwise
  }

  Task { bearing: order.bearing, fans }
}

pub spec fn State.work_on(self, order: Order) -> State {
  @prepared_for(order).tick(@task_for(order))
}

// This many ticks of work on an order.
pub spec fn State.obey(self, order: Order, ticks: Int) -> State {
  claim result.rig == @rig and result.drift == @drift and result.now == @now + max(ticks, 0)

  if ticks <= 0 { self } else { @obey(order, ticks - 1).work_on(order) }
}

// Whether the craft has settled, unless it's resting and either sees the lamp or knows it's out.
pub spec fn State.may_stop(self, order: Order) -> Bool {
  @is_settled_on(order.bearing) and (not order.is_resting or (@last_fix < @now and @spell.is_lit))
}

pub spec fn State.is_dead(self) -> Bool { @charge == 0 and @solar_power() <= electronics_power }

// Whether it's time to shoot, or in a rest, to look for the lamp somewhere else.
pub spec fn State.must_stop(self, order: Order) -> Bool {
  @may_stop(order) and if order.is_resting { not @is_dead() } else { @now >= order.earliest }
}

// Whether the craft has settled for a picture, or is at least near it when the time runs out.
pub spec fn State.opens_shutter(self, order: Order) -> Bool {
  @must_stop(order) or (@now == order.latest and @error(order.bearing).abs() <= easing_distance)
}

// Whether working on an order leads to this state, with no reason to stop on the way.
pub spec fn State.reaches(self, order: Order, end: State) -> Bool {
  opaque

  claim if result { end.now > @now }

  end.now > @now
    and end == @obey(order, end.now - @now)
    and every tick in 1..end.now - @now { not @obey(order, tick).must_stop(order) }
}

// The same, but it may take no ticks, and it has no reason to stop at the start either.
pub spec fn State.leads_to(self, order: Order, end: State) -> Bool {
  end == self or (not @must_stop(order) and @reaches(order, end))
}

// If the lamp isn't where it should be, the controller's next guess is one field of view away.
pub spec fn State.searched(self, order: Order) -> State {
  if not @must_stop(order) { return self }
  State { ..self, believed_heading: @believed_heading.plus(-2 * sensor_reach) }
}

// This many ticks of an order to rest.
pub spec fn State.rest(self, order: Order, ticks: Int) -> State {
  if ticks <= 0 { self } else { @rest(order, ticks - 1).searched(order).work_on(order) }
}

// While the schedule has the lamp out, the battery never gains charge, and the controller's heading
// only follows the gyro.
pub proof fn eclipse_gives_nothing(state: State, task: Task, order: Order) {
  spec schedule = state.rig.eclipses
  spec next = state.tick(task)

  require state.is_sound()

  claim if schedule.is_out_at(state.now) { next.charge <= state.charge }
  claim if schedule.is_out_at(state.now) and order.is_resting { state.searched(order) == state }
  claim if schedule.is_out_at(next.now) {
    next.last_fix == state.last_fix
      and next.believed_heading == state.believed_heading.plus(next.rate + state.drift)
  }
}
