import random
import ./eclipses { Schedule, no_eclipses }
import ./fixtures { degrees, desk, eclipsed, launch, pick, seconds }
import ./tape { Margin, first_terms }
import ./units { joule }

const millidegree = full_turn / 360_000

test "a turn settles on its bearing in the time that was allowed" (bearing: Angle) {
  var satellite = launch(Rig { ..desk, has_friction: each(false, true) })
  allowed = steering.travel_ticks(degrees(0).distance_to(bearing), steering.cruise_rate)
  expect satellite.aim(bearing, 0, allowed)
  expect satellite.craft.heading.distance_to(bearing) <= millidegree
}

test "a turn takes the short way across zero" {
  var satellite = launch(heading: 350)
  expect satellite.aim(degrees(10), 0, seconds(3))
}

test "a turn that's given too little time stops at its deadline" {
  var satellite = launch()
  expect not satellite.aim(degrees(180), 0, seconds(3))
  expect satellite.now == seconds(3)
}

test "a lap against friction leaves speed in the flywheel" {
  var satellite = launch()
  for bearing in [120, 240, 0] { expect satellite.aim(degrees(bearing), 0, seconds(60)) }
  expect -600 < satellite.craft.wheel / wheel_rpm < -570
}

test "what friction leaves goes by how far the craft has turned, however slowly" {
  var rng = random.new(each(0..4))
  for _ in 0..25 {
    // It follows its gyro for up to 35 minutes, in an eclipse or in an exposure out of the light.
    (end, is_exposure) = (60 + rng.below(2100), rng.below(2) == 0)
    lamp = if is_exposure { desk } else { eclipsed(60, end + 1) }
    rig = Rig { ..lamp, has_fans: false, capacity: 5000 * joule }
    drift = rng.between(-top_drift, top_drift) / [4, 20, 500][rng.below(3)]
    var satellite = launch(rig, if is_exposure { 180 } else { 0 }, joules: 5000, drift: drift)
    start = satellite.craft.heading
    if is_exposure {
      shot = Shot { bearing: start, tolerance: 0, exposure: seconds(end) }
      _ = satellite.photograph(Job { shot, earliest: 0, latest: 0 })
    } else {
      satellite.rest(seconds(end), 0)
    }

    // A lap is worth 586 rpm.
    expected = -586 * wheel_rpm * start.offset_to(satellite.craft.heading) / full_turn
    expect (satellite.craft.momentum() - expected).abs() <= wheel_rpm
  }
}

test "an eclipse leaves 2 rpm at most, once the craft faces the lamp again" {
  rig = Rig { ..eclipsed(3300, 5400, period: 5400), has_fans: false }
  var satellite = launch(rig, drift: each(19, 994))  // 0.01 and 0.5 degrees a minute
  for orbit in 1..=20 {
    before = satellite.craft.wheel
    satellite.rest(seconds(5400 * orbit + 60), 0)
    expect (satellite.craft.wheel - before).abs() <= 2 * wheel_rpm
  }
}

test "the heading drifts in the dark, until the sun sensor sees the lamp again" {
  var satellite = launch(heading: 180, drift: degree_per_second / 60)
  expect satellite.aim(degrees(180), seconds(60), seconds(60))
  expect satellite.believed_heading.distance_to(degrees(180)) <= millidegree
  expect satellite.craft.heading.distance_to(degrees(179)) <= 2 * millidegree
  expect satellite.last_fix == 0

  expect satellite.aim(degrees(50), 0, seconds(80))
  expect satellite.craft.heading.distance_to(degrees(50)) <= millidegree
  expect satellite.last_fix == satellite.now
}

// A ten-second shot with a tolerance of one degree, which may start from 20 to 30 seconds in.
fn job_at(bearing: Int) -> Job {
  shot = Shot { bearing: degrees(bearing), tolerance: angle.steps_in(1000), exposure: seconds(10) }
  Job { shot, earliest: seconds(20), latest: seconds(30) }
}

test "the shutter waits for the job's earliest time" {
  var satellite = launch()
  expect satellite.photograph(job_at(120)) is :picture(taken) and taken.start == seconds(20)
  expect satellite.now == seconds(30)
}

test "a picture that starts within tolerance and drifts out of it doesn't count" {
  // This is 0.8 degrees off when the shutter opens, and 1.2 when it closes.
  var satellite = launch(heading: 180, drift: each(-1, 1) * degree_per_second / 25)
  expect satellite.photograph(job_at(180)) is :strayed(taken)
    and (taken.worst_error - 1200 * millidegree).abs() < 2 * millidegree
  expect satellite.is_settled_on(degrees(180))  // The controller never noticed.
}

test "an error of exactly the tolerance counts, and one step more doesn't" {
  extra = each(0, 1)
  var satellite = launch()
  shot = Shot { bearing: Angle { steps: u32(1000 + extra) }, tolerance: 1000, exposure: 5 }
  attempt = satellite.photograph(Job { shot, earliest: 0, latest: 0 })
  expect (attempt is :picture(_)) == (extra == 0)
}

test "a craft that spins faster than its flywheel can absorb never opens the shutter" {
  var satellite = launch(Rig { ..desk, has_friction: false }, spin: 120)
  expect satellite.photograph(job_at(0)) == :unsettled
}

test "a resting craft turns its panel to the lamp, and charges" {
  var satellite = launch(heading: each(90, 180, 270), joules: 100, drift: 1000)
  satellite.rest(seconds(110), 0)
  expect satellite.craft.heading.distance_to(degrees(0)) <= millidegree
  expect satellite.craft.rate == 0
  expect 190 * joule < satellite.craft.charge < 199 * joule
}

test "a craft that has lost the lamp searches the room for it" {
  rig = Rig { ..desk, capacity: 3000 * joule }
  var satellite = launch(rig, heading: 180, joules: 3000, drift: each(-1, 1) * top_drift)
  lost_at = seconds(each(400, 700))  // That's 67 or 117 degrees of drift.
  expect satellite.aim(degrees(180), lost_at, lost_at)

  satellite.rest(lost_at + seconds(25), 0)
  expect satellite.craft.heading.distance_to(degrees(0)) <= millidegree
}

test "the fans stop a tumble, and leave the flywheel still" {
  var satellite = launch(Rig { ..desk, has_friction: false }, spin: each(-200, 20, 200))
  satellite.rest(seconds(90), 0)
  expect satellite.craft.rate == 0 and satellite.craft.wheel.abs() <= wheel_rpm
}

test "the fans leave a slow flywheel alone" {
  var satellite = launch(Rig { ..desk, has_friction: false }, spin: 12)
  satellite.rest(seconds(90), 0)
  expect satellite.craft.rate == 0 and satellite.craft.wheel / wheel_rpm == 400
}

test "the fans wait until the battery is above its reserve" {
  var satellite = launch(Rig { ..desk, has_friction: false }, spin: 30, joules: 10)
  satellite.rest(seconds(40), 60 * joule)
  expect satellite.craft.momentum() == 30 * degree_per_second

  satellite.rest(seconds(90), 60 * joule)
  expect satellite.craft.wheel.abs() <= wheel_rpm
}

test "in an eclipse the panel makes nothing, and the gyro drifts though it faces the lamp" {
  var satellite =
    launch(Rig { ..eclipsed(60, 120), has_friction: false }, drift: degree_per_second / 60)
  satellite.rest(seconds(60), 0)
  expect satellite.craft.charge == 300 * joule and satellite.last_fix == seconds(60) - 1

  satellite.rest(seconds(120) - 1, 0)
  expect 293 * joule < satellite.craft.charge <= 294 * joule + electronics_power
  expect satellite.craft.heading.distance_to(degrees(-1)) <= 2 * millidegree
  expect satellite.last_fix == seconds(60) - 1

  satellite.rest(seconds(120), 0)
  expect satellite.last_fix == seconds(120)
    and satellite.believed_heading == satellite.craft.heading
}

test "a craft doesn't search for a lamp that's out, and does once it's back" {
  var satellite = launch(eclipsed(0, 600), drift: top_drift)
  satellite.rest(seconds(600) - 1, 0)
  expect satellite.craft.heading.distance_to(degrees(-100)) < 100 * millidegree
  satellite.rest(seconds(625), 0)
  expect satellite.craft.heading.distance_to(degrees(0)) <= millidegree
}

test "a flat craft revives if the returning lamp lights its panel enough" {
  (heading, revives) = each((0, true), (80, true), (85, false), (180, false))
  var satellite = launch(eclipsed(0, 100), heading, joules: 0, drift: 1000)
  satellite.rest(seconds(100), 0)
  expect satellite.craft.charge == 0
  satellite.rest(seconds(900), 0)
  expect satellite.craft.charge == if revives { 300 * joule } else { 0 }
}

test "an exposure may run across either edge of an eclipse" {
  // The shutter is open from 20 to 30 seconds, and the gyro drifts by a sixth of a degree in each.
  (from, to, is_picture) = each((25, 99, true), (23, 99, false), (17, 22, true), (15, 22, false))
  var satellite = launch(eclipsed(from, to), drift: top_drift)
  expect (satellite.photograph(job_at(0)) is :picture(_)) == is_picture
}

test "in an eclipse, the fans leave what the rest of it needs too" {
  // Shedding it all takes 7 J, and the eclipse takes 30 J.
  (joules, is_shed) = each((90, false), (93, false), (100, true))
  var satellite = launch(Rig { ..eclipsed(0, 300), has_friction: false }, spin: 30, joules: joules)
  satellite.rest(seconds(300), 60 * joule)
  expect (satellite.craft.wheel.abs() <= wheel_rpm) == is_shed
  expect (satellite.craft.momentum() == 30 * degree_per_second) == (joules == 90)
  expect satellite.craft.charge > 58 * joule  // The motor may still use a little.
}

fn Satellite.controller_state(self) -> (Ticks, Angle, Int, Ticks, Bool, Dawn?) {
  (@now, @believed_heading, @believed_rate, @last_fix, @is_shedding, @lowest_dawn)
}

type Spin = Int where -150 <= it <= 150
type Joules = Int where 0 <= it <= 20
type LampPower = Int where 0 <= it <= 2000

test "skipping idle time gives the same state as running every tick" (
  heading: u8,
  spin: Spin,
  joules: Joules,
  reserve: Joules,
  lamp_power: LampPower,
  has_fans: Bool,
  has_friction: Bool,
  drift: Drift,
  ticks: u16,
) {
  rig = Rig { ..desk, lamp_power, capacity: 20 * joule, has_fans, has_friction }
  var fast = launch(rig, heading, spin, joules, drift), plain = copy fast
  fast.rest(ticks / 4, reserve * joule)
  plain.plain_rest(ticks / 4, reserve * joule)
  expect fast.craft == plain.craft
  expect fast.controller_state() == plain.controller_state()
}

test "a century passes at once, at the lamp or flat in the dark" {
  (heading, joules, final_joules) = each((90, 100, 300), (180, 0, 0))
  var satellite = launch(heading: heading, joules: joules, drift: 1000)
  satellite.rest(units.longest_time, 0)
  expect satellite.craft.charge == final_joules * joule
}

test "a century passes at once while the fans wait for a charge that never comes" {
  (lamp_power, reserve) = each((1000, 300), (100, 297))
  var satellite = launch(Rig { ..desk, lamp_power }, spin: 30)
  satellite.rest(units.longest_time, reserve * joule)
  expect satellite.wants_to_shed()
}

test "a craft that has stopped passes a century at once, whatever its lamp, battery and flywheel" {
  var rng = random.new(each(0..4))
  for _ in 0..50 {
    rig = Rig {
      ..desk,
      lamp_power: pick(edit rng, [99, 100, 101, rng.below(3000)]),
      has_fans: rng.below(4) > 0,
    }

    joules = rng.between(20, 300)
    reserve = pick(edit rng, [0, joules - 10, joules, 300]) * joule
    var satellite = launch(rig, rng.below(360), rng.between(-60, 60), joules, drift: 1000)
    satellite.rest(units.longest_time, reserve)
    expect satellite.craft.rate == 0
  }
}

test "a century of eclipse passes at once for a craft that coasts when flat, or has stalled" {
  (rig, spin, joules) =
    each((Rig { ..desk, has_friction: false }, 0, 1), (Rig { ..desk, has_fans: false }, 89, 300))
  eclipses = eclipsed(0, 36_500 * 86_400).eclipses
  var satellite = launch(Rig { ..rig, eclipses }, spin: spin, joules: joules, drift: 100)
  satellite.rest(units.longest_time, 0)
  expect satellite.lowest_dawn == Dawn { time: units.longest_time, charge: 0 }
}

test "coasting with a flat battery gives the same state as running every tick" {
  // It drifts out of the light and the sun sensor's view, or into them.
  rig = Rig {
    ..eclipsed(0, 200, period: 500),
    lamp_power: each(90, 150, 1000),
    has_friction: false,
  }

  var fast = launch(rig, joules: 5, drift: each(994, -top_drift, top_drift)), plain = copy fast
  for minute in 1..=40 {
    fast.rest(seconds(60 * minute), 0)
    plain.plain_rest(seconds(60 * minute), 0)
    expect fast.snapshot() == plain.snapshot()
  }
}

test "stalling with a full flywheel gives the same state as running every tick, lit or not" {
  // With the larger drifts, the believed heading goes right round, and the motor is free again.
  (sign, heading, drift) = (each(-1, 1), each(0, 30, 150), each(0, 994, -top_drift, top_drift))
  rig = Rig { ..eclipsed(100, 1400), capacity: 1000 * joule, has_fans: each(false, true) }
  var fast = launch(rig, sign * heading, joules: 1000, drift: drift)
  fast.jump_to(Snapshot { ..fast.snapshot(), momentum: i32(sign * top_wheel) })
  var plain = copy fast
  for minute in 1..=25 {
    fast.rest(seconds(60 * minute), 1000 * joule)
    plain.plain_rest(seconds(60 * minute), 1000 * joule)
    expect fast.snapshot() == plain.snapshot()
  }
}

// The plain versions of `photograph` and `rest`, which run every tick.
fn Satellite.plain_photograph(edit self, job: Job) -> Attempt {
  shot = job.shot
  while @now < job.earliest or not @is_settled_on(shot.bearing) {
    if @now == job.latest {
      if @believed_heading.distance_to(shot.bearing) <= easing_distance { break }
      return :unsettled
    }

    _ = @tick(@steer_to(shot.bearing))
  }

  start = @now
  var worst_error = @craft.heading.distance_to(shot.bearing)
  for _ in 0..shot.exposure {
    expect @tick(Command { ..@steer_to(shot.bearing), is_shooting: true })
    worst_error = max(worst_error, @craft.heading.distance_to(shot.bearing))
  }

  taken = Exposure { start, worst_error }
  if worst_error <= shot.tolerance { :picture(taken) } else { :strayed(taken) }
}

fn Satellite.plain_rest(edit self, until: Ticks, reserve: Energy) {
  while @now < until {
    if @has_lost_lamp() {
      @believed_heading = @believed_heading.turned(-2 * sensor_reach)
    }

    @is_shedding = @wants_to_shed()
    command = @steer_to(@craft.rig.charging_heading())
    _ = @tick(Command { ..command, fans: @resting_fans(reserve) })
  }
}

// Multiples of 30 degrees lie on the edges of the sun sensor's view, and of the panel's.
fn random_bearing(edit rng: random.Rng) -> Angle {
  if rng.below(3) == 0 {
    degrees(30 * rng.below(12))
  } else {
    Angle { steps: u32(rng.below(full_turn)) }
  }
}

// From a flicker to a minute or so.
fn random_eclipses(edit rng: random.Rng) -> Schedule {
  scale = pick(edit rng, [3, 300, 6000])
  duration = 1 + rng.below(scale)
  period = duration + 1 + rng.below(scale)
  Schedule { start: rng.below(scale), duration, period, cutoff: rng.below(40_000) }
}

fn random_satellite(edit rng: random.Rng, eclipses: Schedule = no_eclipses) -> Satellite {
  rig = Rig {
    lamp: random_bearing(edit rng),
    lamp_power: pick(edit rng, [1000, 1500, rng.below(900), rng.below(1_000_001)]),
    capacity: pick(edit rng, [300, 1 + rng.below(60)]) * joule,
    has_fans: rng.below(4) > 0,
    has_friction: rng.below(4) > 0,
    eclipses,
  }

  spin = pick(edit rng, [0, 0, 15, 100, 720]) * rng.between(-degree_per_second, degree_per_second)
  charge = pick(edit rng, [rig.capacity, rng.below(rig.capacity + 1)])
  drift = pick(edit rng, [0, 994, -994, top_drift, rng.between(-top_drift, top_drift)])
  Satellite(Craft(rig, random_bearing(edit rng), spin, charge), drift)
}

fn random_job(edit rng: random.Rng, now: Ticks) -> Job {
  shot = Shot {
    bearing: random_bearing(edit rng),
    tolerance: rng.below(300 * millidegree),
    exposure: rng.below(pick(edit rng, [10, 300, 2000])),
  }

  earliest = now + rng.below(pick(edit rng, [1, 1200]))
  Job { shot, earliest, latest: earliest + rng.below(pick(edit rng, [300, 1500, 1500])) }
}

// Gives a drawn craft a series of drawn orders, and compares its whole state after each.
fn compare_orders_with_plain(edit rng: random.Rng, eclipses: Schedule = no_eclipses) {
  var fast = random_satellite(edit rng, eclipses), plain = copy fast
  reserve = rng.below(fast.craft.rig.capacity)
  for _ in 0..20 {
    job = random_job(edit rng, fast.now)
    if rng.below(3) > 0 and fast.craft.charge >= job.energy(fast.now) {
      expect fast.photograph(job) == plain.plain_photograph(job)
    } else {
      until = fast.now + rng.below(pick(edit rng, [20, 600, 3000]))
      fast.rest(until, reserve)
      plain.plain_rest(until, reserve)
    }

    expect fast.craft == plain.craft
    expect fast.controller_state() == plain.controller_state()
  }
}

test "pictures and rests give the same state as running every tick" {
  var rng = random.new(each(0..8))
  for _ in 0..50 { compare_orders_with_plain(edit rng) }
}

test "pictures and rests give the same state as running every tick, from any seed" (seed: u32) {
  var rng = random.new(seed)
  compare_orders_with_plain(edit rng)
}

test "pictures and rests across the edges of eclipses give the same state as running every tick" {
  var rng = random.new(each(0..8))
  for _ in 0..50 {
    eclipses = random_eclipses(edit rng)
    compare_orders_with_plain(edit rng, eclipses)
  }
}

test "a turn from right across the table goes the way that it would tick by tick" {
  bearing = degrees(180).turned(each(-2000, -1, 0, 1, 2000) + half_turn)
  craft = Craft(desk, degrees(180), each(-40_000, -22_000, 0, 22_000, 40_000), 300 * joule)
  var fast = Satellite(craft, each(-top_drift, -994, 0, 994)), plain = copy fast
  job = Job { shot: Shot { bearing, tolerance: 0, exposure: 1 }, earliest: 0, latest: seconds(20) }
  expect fast.photograph(job) == plain.plain_photograph(job)
  expect fast.craft == plain.craft
}

fn Satellite.obey(edit self, job: Job?, until: Ticks, reserve: Energy) -> Attempt? {
  if job is some(wanted) { return @photograph(wanted) }
  @rest(until, reserve)
  none
}

// A difference at the edge of a margin, or one that may be too large for it.
fn random_difference(edit rng: random.Rng, margin: Margin) -> Int {
  pick(edit rng, [0, -margin.below, margin.above, rng.between(-3000, 3000)])
}

// One craft records an order. Another gets much the same order a little later, with a different
// momentum and charge. Returns how many turns it replayed.
fn compare_replay(edit rng: random.Rng, edit scout: Satellite, reserve: Energy) -> Int {
  drawn = random_job(edit rng, scout.now)
  is_shooting = rng.below(2) == 0 and scout.craft.charge >= drawn.energy(scout.now)
  until = scout.now + rng.below(pick(edit rng, [20, 600, 3000]))
  before = scout.snapshot()
  var real = copy scout
  scout.start_recording(reserve, 1)
  _ = scout.obey(if is_shooting { drawn } else { none }, until, reserve)
  terms = first_terms(scout.tape) else return 0

  delay = rng.below(100)
  momentum = before.momentum + random_difference(edit rng, terms.momentum)
  charge = before.charge + random_difference(edit rng, terms.charge)
  job = Job {
    ..drawn,
    earliest: before.now + rng.below(drawn.latest - before.now + 1),
    latest: drawn.latest + 100,
  }

  least_charge = if is_shooting { job.energy(before.now) } else { 0 }
  if (momentum - before.rate).abs() > top_wheel or before.now == 0 { return 0 }
  if not least_charge <= charge <= scout.craft.rig.capacity { return 0 }
  (now, last_fix) = (before.now + delay, before.last_fix + delay)
  is_shedding = before.is_shedding != (rng.below(8) == 0)
  real.jump_to(Snapshot { ..before, now, last_fix, momentum: i32(momentum), charge, is_shedding })

  real.tape = Tape.blank()
  var alone = copy real
  real.tape = scout.tape
  real.tape.start_playing()
  order: Job? = if is_shooting { job } else { none }
  expect real.obey(order, until + 100, reserve) == alone.obey(order, until + 100, reserve)
  expect real.snapshot() == alone.snapshot()
  real.tape.replays
}

test "a replayed turn leaves the state that flying it would" {
  var rng = random.new(each(0..8)), replays = 0
  for _ in 0..40 {
    var scout = random_satellite(edit rng)
    reserve = rng.below(scout.craft.rig.capacity)
    for _ in 0..20 { replays += compare_replay(edit rng, edit scout, reserve) }
  }

  expect replays > 100
}

test "a tape is only replayed with the rig, the drift and the reserve that it was made with" {
  (rig, drift, reserve, replays) = each(
    (desk, 0, 0, 1),
    (Rig { ..desk, has_friction: false }, 0, 0, 0),
    (desk, 1, 0, 0),
    (desk, 0, 1, 0),
  )
  var scout = launch(heading: 50, joules: 100), real = launch(rig, 50, joules: 100, drift: drift)
  expect scout.aim(degrees(50), 1, 1) and real.aim(degrees(50), 1, 1)  // They read their sensors.
  scout.start_recording(0, 1)
  scout.rest(seconds(20), 0)

  var alone = copy real
  real.tape = scout.tape
  real.tape.start_playing()
  real.rest(seconds(20), reserve)
  alone.rest(seconds(20), reserve)
  expect real.tape.replays == replays and real.snapshot() == alone.snapshot()
}
