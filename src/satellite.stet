// The craft with its sensors and its control loop. The controller steers by what it believes, which
// comes from a gyro that drifts, and from a sun sensor whenever the lamp is in view.
part dwelling
part shortcuts
part turns
part proofs/courses
part proofs/dwelling
part proofs/holding
part proofs/steps
part proofs/turns

import ./angle { Angle, Offset, full_turn, gap, half_turn, quarter_turn, slice_size }
import ./course {
  Course, Point, Sunlight, is_sunlight_of, momentum_wobble, top_easing_rate, top_rate,
}
import ./craft {
  Command, Craft, Fans, Leg, Rig, camera_power, drag_if, motor_power, electronics_power, top_torque,
  top_wheel, fan_power, fan_torque, after_friction, power_for, top_motor_power, peak_power,
  steps_within, impulse_is_between,
}
import ./easing { ease }
import ./eclipses { Dawn, Spell }
import ./model { State, Task }
import ./path { Path, coasting_rate }
import ./steering { dead_band, easing_distance, easing_rate, wanted_rate }
import ./tape { Order, Origin, Setup, Shift, Snapshot, Tape, Terms, keeps_fans, keeps_off_limits }
import ./units { Energy, Ticks, degree_per_second, wheel_rpm }

// The sun sensor is beside the panel, and sees 60 degrees to each side.
pub const sensor_reach = full_turn / 6

// A resting craft starts its fans above this momentum, and runs them until there's none left.
pub const shedding_threshold = 500 * wheel_rpm

// What the gyro adds to the true rate. The controller knows its size, but not its direction.
pub type Drift = Int where -top_drift <= it <= top_drift
pub const top_drift = degree_per_second / 6  // ten degrees a minute

pub type Satellite {
  pub readonly craft: Craft,
  pub readonly drift: Drift,
  pub readonly now: Ticks,
  pub readonly believed_heading: Angle,
  pub readonly believed_rate: Int,
  pub readonly last_fix: Ticks,  // when the heading was last known exactly
  is_shedding: Bool = false,
  pub readonly lowest_dawn: Dawn? = none,  // the first of those with the least charge
  sunlights: Box<[Sunlight; 2]>,           // in an eclipse, and in the light
  pub readonly tape: Tape = Tape.blank(),
  path: Box<Path> = Box.of(Path.new()),

  // The state in which the shutter last opened. It takes no memory, and is only there for claims.
  pub readonly opening: ProofOnly<State?> = proof_only(none),
}
  claim @state().matches_sensors() and @state().keeps_schedule()
  claim is_sunlight_of(@sunlights[0], @craft.rig, false)
  claim is_sunlight_of(@sunlights[1], @craft.rig, true)

pub spec fn Satellite.state(self) -> State {
  State {
    rig: @craft.rig,
    drift: @drift,
    now: @now,
    spell: @craft.spell,
    heading: @craft.heading,
    rate: @craft.rate,
    wheel: @craft.wheel,
    charge: @craft.charge,
    believed_heading: @believed_heading,
    believed_rate: @believed_rate,
    last_fix: @last_fix,
    is_shedding: @is_shedding,
    lowest_dawn: @lowest_dawn,
  }
}

// The controller is told where the craft was set down.
pub fn Satellite.new(craft: Craft, drift: Drift) -> Satellite {
  require craft.spell == craft.rig.eclipses.spell_at(0)

  Satellite {
    craft,
    drift,
    now: 0,
    believed_heading: craft.heading,
    believed_rate: craft.rate,
    last_fix: 0,
    sunlights: Box.of([course.darkness, course.sunlight(craft.rig)]),
  }
}

pub fn faces_lamp(rig: Rig, heading: Angle) -> Bool {
  heading.distance_to(rig.charging_heading()) <= sensor_reach
}

inline fn sees_lamp(craft: Craft) -> Bool {
  craft.spell.is_lit and faces_lamp(craft.rig, craft.heading)
}

// How many ticks a shortcut may run, on the way to `until`. The tick that ends as the lamp goes out
// or comes back is always run by itself.
inline fn Satellite.steady_lamp_ticks(self, until: Ticks) -> Ticks {
  claim result <= until - @now and @state().keeps_spell(result)

  if @craft.spell.end is some(end) { min(until, end - 1) - @now } else { until - @now }
}

fn lower(earlier: Dawn?, dawn: Dawn) -> Dawn {
  if earlier is some(lowest) and lowest.charge <= dawn.charge { lowest } else { dawn }
}

// Runs one tick, and reads the sensors. Returns false if there wasn't power for the command.
inline fn Satellite.tick(edit self, command: Command) -> Bool {
  claim every bearing: Angle {
    if command.torque == (old @state()).wanted_torque(bearing) {
      @state() == (old @state()).tick(Task {
        bearing,
        fans: command.fans,
        is_shooting: command.is_shooting,
      })
    }
  }

  is_powered = @craft.tick(command)
  @now += 1
  if @craft.spell.end == @now {
    if not @craft.spell.is_lit {
      @lowest_dawn = lower(@lowest_dawn, Dawn { time: @now, charge: @craft.charge })
    }

    @craft.spell = @craft.rig.eclipses.spell_at(@now)
  }

  if sees_lamp(@craft) {
    @believed_rate = @craft.rate
    @believed_heading = @craft.heading
    @last_fix = @now
  } else {
    @believed_rate = @craft.rate + @drift
    @believed_heading = @believed_heading.turned(@believed_rate)
  }

  is_powered
}

inline fn Satellite.steer_to(self, bearing: Angle) -> Command {
  Command { torque: steering.torque(@believed_heading.offset_to(bearing), @believed_rate) }
}

pub fn Satellite.is_settled_on(self, bearing: Angle) -> Bool {
  steering.is_settled(@believed_heading.offset_to(bearing), @believed_rate)
}

// Turns to a bearing, and holds it until at least `earliest`. Returns false if the craft isn't
// settled there by `latest`.
fn Satellite.aim(edit self, bearing: Angle, earliest: Ticks, latest: Ticks) -> Bool {
  require @now <= latest, earliest <= latest
  spec order = Order { bearing, earliest, latest }
  claim old @now <= @now <= latest
  claim if result { @now >= earliest } else { @now == latest }
  claim (old @state()).leads_to(order, @state()) and result == @state().must_stop(order)
  claim @craft.charge >= old @craft.charge - (@now - old @now) * peak_power(false)

  spec start = @state()
  while @now < earliest or not @is_settled_on(bearing) {
    invariant start.now <= @now <= latest and start.leads_to(order, @state())

    if @now == latest { return false }
    spec middle = @state()
    @advance(Order { bearing, earliest, latest })
    proof {
      if middle != start { model.reaches_further(start, order, middle, @state()) }
      model.orders_keep_the_rules(middle, order, @now - middle.now)
    }
  }

  true
}

pub type Tolerance = Int where 0 <= it <= quarter_turn

// A picture that someone wants.
pub data Shot { bearing: Angle, tolerance: Tolerance, exposure: Ticks }

// A shot, with the times between which its shutter may open.
pub data Job { shot: Shot, earliest: Ticks, latest: Ticks } where earliest <= latest

pub spec fn Job.order(self) -> Order {
  Order { bearing: @shot.bearing, earliest: @earliest, latest: @latest }
}

// `worst_error` is the furthest that the camera really was from its target, in steps.
pub data Exposure { start: Ticks, worst_error: Size }

pub type Attempt = picture(Exposure) | strayed(Exposure) | unsettled

// The most that a job can take from the battery: full torque throughout, and no light.
pub fn Job.energy(self, now: Ticks) -> Int {
  (@latest - now) * peak_power(false) + @shot.exposure * peak_power(true)
}

// Whether the satellite has just ended this exposure, as it would have by running every tick.
pub spec fn Satellite.has_exposed(self, shot: Shot, taken: Exposure) -> Bool {
  @opening is some(opening)
    and opening.now == taken.start
    and @state() == opening.shoot(shot.bearing, shot.exposure)
    and taken.worst_error == opening.worst_error(shot.bearing, shot.exposure)
}

// Whether the camera was on target at every tick of the last exposure.
pub spec fn Satellite.stayed_on_target(self, shot: Shot) -> Bool {
  @opening is some(opening) and opening.stays_on_target(shot)
}

// Keeps the shutter open for a whole exposure. It's judged by the true heading, which the
// controller never sees.
fn Satellite.expose(edit self, shot: Shot) -> Exposure {
  proved require @craft.charge >= shot.exposure * peak_power(true)
  claim result.start == old @now and @now == old @now + shot.exposure
  claim @has_exposed(shot, result) and @opening == old @state()
  claim @craft.charge >= old @craft.charge - shot.exposure * peak_power(true)

  start = @now
  end = start + shot.exposure
  spec opening = @state()
  spec task = Task { bearing: shot.bearing, is_shooting: true }
  var worst_error = @craft.heading.distance_to(shot.bearing)
  while @now < end {
    invariant start <= @now <= end and @state() == opening.shoot(shot.bearing, @now - start)
    invariant worst_error == opening.worst_error(shot.bearing, @now - start)

    spec done = @now - start
    worst_error = max(worst_error, @dwell(shot.bearing, @steady_lamp_ticks(end)))
    proof worst_errors_add_up(opening, shot.bearing, done, @now - start - done)
    if @now == end { break }

    proof model.runs_keep_the_rules(opening, task, @now - start)
    _is_powered = @tick(Command { ..@steer_to(shot.bearing), is_shooting: true })
    prove @state() == opening.shoot(shot.bearing, @now - start)
    prove _is_powered  // The battery held enough for the whole exposure.
    worst_error = max(worst_error, @craft.heading.distance_to(shot.bearing))
  }

  proof model.runs_keep_the_rules(opening, task, shot.exposure)
  @opening = proof_only(opening)
  Exposure { start, worst_error }
}

// Turns to the target, and shoots as soon as the craft has settled and the job allows. If the time
// runs out, it's enough to be near. Just outside the sun sensor's view a craft may never settle, as
// the gyro keeps carrying it in and the sensor keeps sending it out.
pub fn Satellite.photograph(edit self, job: Job) -> Attempt {
  proved require @now <= job.latest, @craft.charge >= job.energy(@now)

  // Tick by tick, the shutter opens as soon as it may, or else the time runs out.
  claim if result is :picture(taken) | :strayed(taken) {
    @opening is some(opening)
      and (old @state()).leads_to(job.order(), opening)
      and opening.opens_shutter(job.order())
      and @has_exposed(job.shot, taken)
  } else {
    @now == job.latest
      and (old @state()).leads_to(job.order(), @state())
      and not @state().opens_shutter(job.order())
  }

  // An exposure counts as a picture if it stayed within tolerance throughout, and only then.
  claim if result is :picture(_) { @stayed_on_target(job.shot) }
  claim if result is :strayed(_) { not @stayed_on_target(job.shot) }
  claim if result is :picture(taken) {
    job.earliest <= taken.start <= job.latest and @now == taken.start + job.shot.exposure
  }

  claim old @now <= @now <= job.latest + job.shot.exposure
  claim @craft.charge >= old @craft.charge - job.energy(old @now)
  claim never allocates

  is_settled = @aim(job.shot.bearing, job.earliest, job.latest)
  if not is_settled and not @is_near(job.shot.bearing) { return :unsettled }
  proof model.worst_error_decides(@state(), job.shot, job.shot.exposure)
  taken = @expose(job.shot)
  if taken.worst_error <= job.shot.tolerance { :picture(taken) } else { :strayed(taken) }
}

pub fn Satellite.believed_momentum(self) -> Int { @believed_rate + @craft.wheel }

// Whether the fans would run if the craft rested now, and the battery allowed.
pub fn Satellite.wants_to_shed(self) -> Bool {
  threshold = if @is_shedding { fan_torque } else { shedding_threshold }
  @craft.rig.has_fans and @believed_momentum().abs() > threshold
}

// The most that a tick can draw with the fans on.
pub const shedding_power = peak_power(false) + fan_power

// What the fans may use. They leave the reserve, and what the rest of an eclipse needs.
inline fn Satellite.spare_for_fans(self, reserve: Energy) -> Int {
  @craft.charge - reserve - @craft.spell.darkness_left(@now) * electronics_power
}

// The fans push against the momentum. The motor then has to slow the flywheel to hold the heading.
fn Satellite.resting_fans(self, reserve: Energy) -> Fans {
  if not @is_shedding or @spare_for_fans(reserve) < shedding_power { return :off }
  if @believed_momentum() > 0 { :clockwise } else { :counterclockwise }
}

// Whether the lamp is lit, and the sun sensor doesn't see it.
inline fn Satellite.misses_lamp(self) -> Bool { @last_fix < @now and @craft.spell.is_lit }

// Whether the gyro has drifted so far that the lamp isn't in view where it should be.
fn Satellite.has_lost_lamp(self) -> Bool {
  @misses_lamp() and @is_settled_on(@craft.rig.charging_heading()) and not @craft.is_dead()
}

// Whether a craft that stays where it is will never have the charge to run its fans.
fn Satellite.cannot_afford_fans(self, reserve: Energy) -> Bool {
  is_charging = @craft.solar_power() > electronics_power
  highest_charge = if is_charging { @craft.rig.capacity } else { @craft.charge }
  highest_charge < reserve + shedding_power
}

// A craft that's faster than this leaves its slice of light too soon for a shortcut to pay.
const top_coasting_rate = slice_size / 8

// With a larger error than this, the motor is asked to turn toward the bearing whatever the drift.
const stalling_error = steering.easing * top_drift

// For how many of these ticks of a rest the craft is parked: neither the motor nor the fans will
// run, and its rate stays as it is. It's only asked after a tick has read the sensors.
inline fn Satellite.parked_ticks(self, ticks: Ticks, reserve: Energy) -> Ticks {
  proved require @now > 0, @state().keeps_spell(ticks)
  claim result <= ticks
  claim result == 0 or is_parked_for(@state(), resting_order(@craft.rig, @now, reserve), result)

  rate = @craft.rate
  if rate != 0 {
    // Without friction, a craft that goes flat in an eclipse keeps the rate that its drift gave it.
    if @craft.rig.has_friction or rate.abs() > top_coasting_rate or not @craft.is_dead() {
      return 0
    }

    return steps_within(ticks, rate.abs(), min(@craft.light_room(rate > 0), @sensor_room(rate > 0)))
  }

  if @craft.is_dead() { return ticks }
  if @wants_to_shed() and not @cannot_afford_fans(reserve) { return 0 }
  bearing = @craft.rig.charging_heading()
  if @last_fix == @now and @steer_to(bearing).torque == 0 { return ticks }

  // Holding a bearing through many eclipses can fill the flywheel, which then stalls the motor.
  if @craft.wheel.abs() < top_wheel { return 0 }
  blocked_turn = -@craft.wheel.sign() * @believed_heading.offset_to(bearing)
  if @last_fix == @now {
    return if blocked_turn > 0 { ticks } else { 0 }
  }

  room = min(blocked_turn - stalling_error, half_turn - 1 - blocked_turn)
  if room < 0 { 0 } else { steps_within(ticks, @drift.abs(), room) }
}

// Does the work of `step` for as long as the craft is parked, all at once.
inline fn Satellite.skip(edit self, order: Order) {
  proved require order == resting_order(@craft.rig, order.latest, order.reserve),
    0 < @now <= order.latest
  claim old @now <= @now <= order.latest and @state() == (old @state()).rest(order, @now - old @now)

  ticks = @parked_ticks(@steady_lamp_ticks(order.latest), order.reserve)
  if ticks == 0 { return }
  proof stays_parked(@state(), order, ticks)
  @is_shedding = @wants_to_shed()
  @craft.coast(ticks)
  @now += ticks
  @believed_heading = @believed_heading.turned(ticks * @believed_rate)
  if sees_lamp(@craft) { @last_fix = @now }
}

pub inline fn resting_order(rig: Rig, until: Ticks, reserve: Energy) -> Order {
  Order {
    bearing: rig.charging_heading(),
    earliest: until,
    latest: until,
    is_resting: true,
    reserve,
  }
}

// Turns the panel to the lamp, and sheds the flywheel's speed, until a given time.
pub fn Satellite.rest(edit self, until: Ticks, reserve: Energy) {
  require @now <= until
  claim @now == until
  claim @state() == (old @state()).rest(resting_order(@craft.rig, until, reserve), until - old @now)
  claim never allocates

  order = resting_order(@craft.rig, until, reserve)
  spec start = @state()
  while @now < until {
    invariant start.now <= @now <= until and @state() == start.rest(order, @now - start.now)

    spec middle = @state()

    // The next guess is one field of view away, so two more guesses cover the room.
    if @has_lost_lamp() {
      @believed_heading = @believed_heading.turned(-2 * sensor_reach)
    }

    prove @state() == middle.searched(order)
    @advance(order)
    proof {
      model.rests_without_searching(middle, order, @now - middle.now)
      model.rests_add_up(start, order, middle.now - start.now, @now - middle.now)
    }

    spec stepped = @now
    @skip(order)
    proof model.rests_add_up(start, order, stepped - start.now, @now - stepped)
  }
}
