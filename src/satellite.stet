// The craft with its sensors and its control loop. The controller steers by what it believes, which
// comes from a gyro that drifts, and from a sun sensor whenever the lamp is in view.
part dwelling, shortcuts, turns

import ./angle { Angle, Offset, full_turn, gap, half_turn, quarter_turn, slice_size }
import ./course { Course, Sunlight, top_easing_rate, top_rate }
import ./craft {
  Command, Craft, Fans, Leg, Rig, camera_power, drag, motor_power, electronics_power, top_torque,
  top_wheel, fan_power, fan_torque, peak_power, steps_within,
}
import ./easing { ease }
import ./path { Path, coasting_rate }
import ./steering { dead_band, easing_distance, easing_rate }
import ./tape { Order, Snapshot, Tape, Terms }
import ./units { Energy, Ticks, degree_per_second, wheel_rpm }

// The sun sensor is beside the panel, and sees 60 degrees to each side.
pub const sensor_reach = full_turn / 6

// A resting craft starts its fans above this momentum, and runs them until there's none left.
pub const shedding_threshold = 500 * wheel_rpm

// What the gyro adds to the true rate. The controller knows its size, but not its direction.
pub type Drift = Int where -top_drift <= it <= top_drift
pub const top_drift = degree_per_second / 6  // ten degrees a minute

pub type Satellite {
  pub readonly craft: Craft,
  pub readonly drift: Drift,
  pub readonly now: Ticks,
  pub readonly believed_heading: Angle,
  pub readonly believed_rate: Int,
  pub readonly last_fix: Ticks,  // when the heading was last known exactly
  is_shedding: Bool = false,
  sunlight: Box<Sunlight>,
  pub tape: Tape = Tape.blank(),
  path: Box<Path> = Box.of(Path.new()),

  // The true heading at every tick so far, or none where a shortcut passed over it. It takes no
  // memory, and is only there for claims.
  pub readonly track: ProofOnly<List<Angle?>>,
}
  claim course.is_sunlight_of(@sunlight, @craft.rig)
  claim @track.size == @now + 1 and @track[@now] == @craft.heading

// The controller is told where the craft was set down.
pub fn Satellite.new(craft: Craft, drift: Drift) -> Satellite {
  Satellite {
    craft,
    drift,
    now: 0,
    believed_heading: craft.heading,
    believed_rate: craft.rate,
    last_fix: 0,
    sunlight: Box.of(course.sunlight(craft.rig)),
    track: proof_only([craft.heading]),
  }
}

pub fn sees_lamp(rig: Rig, heading: Angle) -> Bool {
  heading.distance_to(rig.charging_heading()) <= sensor_reach
}

// Runs one tick, and reads the sensors. Returns false if there wasn't power for the command.
inline fn Satellite.tick(edit self, command: Command) -> Bool {
  claim @track == old @track + [@craft.heading]

  is_powered = @craft.tick(command)
  @now += 1
  @track = proof_only(@track + [@craft.heading])

  if sees_lamp(@craft.rig, @craft.heading) {
    @believed_rate = @craft.rate
    @believed_heading = @craft.heading
    @last_fix = @now
  } else {
    @believed_rate = @craft.rate + @drift
    @believed_heading = @believed_heading.turned(@believed_rate)
  }

  is_powered
}

inline fn Satellite.steer_to(self, bearing: Angle) -> Command {
  Command { torque: steering.torque(@believed_heading.offset_to(bearing), @believed_rate) }
}

pub fn Satellite.is_settled_on(self, bearing: Angle) -> Bool {
  steering.is_settled(@believed_heading.offset_to(bearing), @believed_rate)
}

// Turns to a bearing, and holds it until at least `earliest`. Returns false if the craft isn't
// settled there by `latest`.
fn Satellite.aim(edit self, bearing: Angle, earliest: Ticks, latest: Ticks) -> Bool {
  require @now <= latest, earliest <= latest
  claim old @now <= @now <= latest
  claim if result { @now >= earliest }
  claim @craft.charge >= old @craft.charge - (@now - old @now) * peak_power(false)

  while @now < earliest or not @is_settled_on(bearing) {
    if @now == latest { return false }
    (start, charge) = (@now, @craft.charge)
    @advance(Order { bearing, earliest, latest })
    if @craft.charge < charge - (@now - start) * peak_power(false) {
      panic("no shortcut draws more than full torque does")
    }
  }

  true
}

pub type Tolerance = Int where 0 <= it <= quarter_turn

// A picture that someone wants.
pub data Shot { bearing: Angle, tolerance: Tolerance, exposure: Ticks }

// A shot, with the times between which its shutter may open.
pub data Job { shot: Shot, earliest: Ticks, latest: Ticks } where earliest <= latest

// `worst_error` is the furthest that the camera really was from its target, in steps.
pub data Exposure { start: Ticks, worst_error: Size }

pub type Attempt = picture(Exposure) | strayed(Exposure) | unsettled

// The most that a job can take from the battery: full torque throughout, and no light.
pub fn Job.energy(self, now: Ticks) -> Int {
  (@latest - now) * peak_power(false) + @shot.exposure * peak_power(true)
}

spec fn is_within(heading: Angle?, bearing: Angle, distance: Int) -> Bool {
  heading is some(known) and gap(known, bearing) <= distance
}

// Whether every heading from `start` on is known and within this error, and one of them reaches it.
spec fn is_worst_error(track: [Angle?], start: Int, bearing: Angle, error: Int) -> Bool {
  start >= 0
    and (every t in start..track.size { is_within(track[t], bearing, error) })
    and any t in start..track.size { track[t] is some(heading) and gap(heading, bearing) == error }
}

// Keeps the shutter open for a whole exposure. It's judged by the true heading, which the
// controller never sees.
fn Satellite.expose(edit self, shot: Shot) -> Exposure {
  require @craft.charge >= shot.exposure * peak_power(true)
  claim result.start == old @now and @now == old @now + shot.exposure
  claim is_worst_error(@track, old @now, shot.bearing, result.worst_error)
  claim @craft.charge >= old @craft.charge - shot.exposure * peak_power(true)

  start = @now
  end = start + shot.exposure
  var worst_error = @craft.heading.distance_to(shot.bearing)
  while @now < end {
    invariant @craft.charge >= old @craft.charge - (@now - start) * peak_power(true)

    worst_error = max(worst_error, @dwell(shot.bearing, end - @now))
    if @now == end { break }

    is_powered = @tick(Command { ..@steer_to(shot.bearing), is_shooting: true })
    if not is_powered { panic("the battery held enough for the whole exposure") }
    worst_error = max(worst_error, @craft.heading.distance_to(shot.bearing))
  }

  Exposure { start, worst_error }
}

// Whether the camera was on target at every tick of an exposure, including both of its ends.
pub spec fn stayed_on_target(track: [Angle?], shot: Shot, start: Int) -> Bool {
  start >= 0 and start + shot.exposure < track.size and every t in start..=start + shot.exposure {
    is_within(track[t], shot.bearing, shot.tolerance)
  }
}

// Turns to the target, and shoots as soon as the craft has settled and the job allows.
pub fn Satellite.photograph(edit self, job: Job) -> Attempt {
  require @now <= job.latest, @craft.charge >= job.energy(@now)

  // An exposure counts as a picture if it stayed within tolerance throughout, and only then.
  claim if result is :picture(taken) { stayed_on_target(@track, job.shot, taken.start) }
  claim if result is :strayed(taken) { not stayed_on_target(@track, job.shot, taken.start) }
  claim if result is :picture(taken) {
    job.earliest <= taken.start <= job.latest and @now == taken.start + job.shot.exposure
  }

  claim old @now <= @now <= job.latest + job.shot.exposure
  claim @craft.charge >= old @craft.charge - job.energy(old @now)
  claim never allocates

  if not @aim(job.shot.bearing, job.earliest, job.latest) { return :unsettled }
  taken = @expose(job.shot)
  if taken.worst_error <= job.shot.tolerance { :picture(taken) } else { :strayed(taken) }
}

pub fn Satellite.believed_momentum(self) -> Int { @believed_rate + @craft.wheel }

// Whether the fans would run if the craft rested now, and the battery allowed.
pub fn Satellite.wants_to_shed(self) -> Bool {
  threshold = if @is_shedding { fan_torque } else { shedding_threshold }
  @craft.rig.has_fans and @believed_momentum().abs() > threshold
}

// The most that a tick can draw with the fans on.
const shedding_power = peak_power(false) + fan_power

// The fans push against the momentum. The motor then has to slow the flywheel to hold the heading.
fn Satellite.resting_fans(self, reserve: Energy) -> Fans {
  if not @is_shedding or @craft.charge < reserve + shedding_power { return :off }
  if @believed_momentum() > 0 { :clockwise } else { :counterclockwise }
}

// Whether the gyro has drifted so far that the lamp isn't in view where it should be.
fn Satellite.has_lost_lamp(self) -> Bool {
  @last_fix < @now and @is_settled_on(@craft.rig.charging_heading()) and not @craft.is_dead()
}

// Whether a resting craft will never move again. It's only asked after a tick has read the sensors.
fn Satellite.is_parked(self) -> Bool {
  if @craft.rate != 0 { return false }
  if @craft.is_dead() { return true }
  @last_fix == @now
    and not @wants_to_shed()
    and @steer_to(@craft.rig.charging_heading()).torque == 0
}

// Does the work of `step` for a parked craft, for any number of ticks at once.
fn Satellite.skip(edit self, ticks: Ticks) {
  @is_shedding = @wants_to_shed()
  @craft.stand_still(ticks)
  @now += ticks
  @track = proof_only(@track + List.filled(ticks, @craft.heading))

  if sees_lamp(@craft.rig, @craft.heading) {
    @last_fix = @now
  } else {
    @believed_heading = @believed_heading.turned(ticks * @drift)
  }
}

// Turns the panel to the lamp, and sheds the flywheel's speed, until a given time.
pub fn Satellite.rest(edit self, until: Ticks, reserve: Energy) {
  require @now <= until
  claim @now == until
  claim never allocates

  bearing = @craft.rig.charging_heading()
  order = Order { bearing, earliest: until, latest: until, is_resting: true, reserve }
  while @now < until {
    // The next guess is one field of view away, so two more guesses cover the room.
    if @has_lost_lamp() {
      @believed_heading = @believed_heading.turned(-2 * sensor_reach)
    }

    @advance(order)
    if @now < until and @is_parked() { @skip(until - @now) }
  }
}
