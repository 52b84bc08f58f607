// A plain version of a whole flight, which runs every tick, and the tests that compare the real one
// with it. It shares only `Craft.tick`, the steering rule, the planner and two of the rules for
// giving way with the real one, and has no shortcuts, agenda, tape or scouts.
import random
import ./angle { Angle, full_turn }
import ./craft { Command, Craft, Fans, electronics_power, fan_power, fan_torque, peak_power }
import ./eclipses { Dawn, Schedule }
import ./estimates { longest_turn }
import ./fixtures { parse, pick }
import ./flight { Event, Outcome }
import ./giving_way { leaves_no_charge_for, should_yield_time_to }
import ./mission { Mission }
import ./planner { Visit }
import ./satellite { Exposure, Job, Satellite }
import ./scouts { Crew }
import ./steering
import ./tape { Snapshot }
import ./targets { ids_of }
import ./units { wheel_rpm }
import ./windows { Window }

type PlainFlight {
  craft: Craft,
  drift: Int,
  reserve: Int,
  believed_heading: Angle,
  believed_rate: Int,
  now: Int = 0,
  last_fix: Int = 0,
  is_shedding: Bool = false,
  dawns: List<Dawn> = [],
}

fn PlainFlight.snapshot(self) -> Snapshot {
  Snapshot {
    now: @now,
    spell: @craft.rig.eclipses.spell_at(@now),
    last_fix: @last_fix,
    charge: @craft.charge,
    heading: @craft.heading,
    believed_heading: @believed_heading,
    rate: i32(@craft.rate),
    believed_rate: i32(@believed_rate),
    momentum: i32(@craft.rate + @craft.wheel),
    is_shedding: @is_shedding,
    lowest_dawn: @dawns.min_by(dawn => (dawn.charge, dawn.time)),
  }
}

fn PlainFlight.is_lamp_out(self) -> Bool {
  Schedule { start, duration, period, cutoff } = @craft.rig.eclipses
  start <= @now < cutoff and (@now - start) % period < duration
}

// It's only asked in an eclipse.
fn PlainFlight.next_dawn(self) -> Int {
  Schedule { start, duration, period, cutoff } = @craft.rig.eclipses
  min(start + (@now - start) / period * period + duration, cutoff)
}

fn PlainFlight.tick(edit self, bearing: Angle, fans: Fans, is_shooting: Bool) {
  torque = steering.torque(@believed_heading.offset_to(bearing), @believed_rate)
  _ = @craft.tick(Command { torque, fans, is_shooting })
  @now += 1
  is_lit = not @is_lamp_out()
  if is_lit and not @craft.spell.is_lit { @dawns.push(Dawn { time: @now, charge: @craft.charge }) }
  if is_lit != @craft.spell.is_lit { @craft.spell = @craft.rig.eclipses.spell_at(@now) }
  if is_lit and @craft.heading.opposite().distance_to(@craft.rig.lamp) <= full_turn / 6 {
    (@believed_heading, @believed_rate, @last_fix) = (@craft.heading, @craft.rate, @now)
  } else {
    @believed_rate = @craft.rate + @drift
    @believed_heading = @believed_heading.turned(@believed_rate)
  }
}

fn PlainFlight.is_settled_on(self, bearing: Angle) -> Bool {
  steering.is_settled(@believed_heading.offset_to(bearing), @believed_rate)
}

fn PlainFlight.photograph(edit self, job: Job) -> Outcome? {
  shot = job.shot
  while @now < job.earliest or not @is_settled_on(shot.bearing) {
    if @now == job.latest {
      if @believed_heading.distance_to(shot.bearing) <= steering.easing_distance { break }
      return none
    }

    @tick(shot.bearing, :off, false)
  }

  var taken = Exposure { start: @now, worst_error: @craft.heading.distance_to(shot.bearing) }
  for _ in 0..shot.exposure {
    @tick(shot.bearing, :off, true)
    taken.worst_error = max(taken.worst_error, @craft.heading.distance_to(shot.bearing))
  }

  if @is_lamp_out() {
    expect @craft.charge >= @reserve + (@next_dawn() - @now) * electronics_power
  }

  if taken.worst_error <= shot.tolerance { :picture(taken) } else { :strayed(taken) }
}

fn PlainFlight.rest(edit self, until: Int) {
  bearing = @craft.rig.lamp.opposite()
  while @now < until {
    if @last_fix < @now
        and @is_settled_on(bearing)
        and not @craft.is_dead()
        and not @is_lamp_out() {
      @believed_heading = @believed_heading.turned(-2 * (full_turn / 6))
    }

    momentum = @believed_rate + @craft.wheel
    @is_shedding = @craft.rig.has_fans
      and momentum.abs() > if @is_shedding { fan_torque } else { 500 * wheel_rpm }
    var fans = Fans.off
    kept = @reserve + if @is_lamp_out() { (@next_dawn() - @now) * electronics_power } else { 0 }
    if @is_shedding and @craft.charge >= kept + peak_power(false) + fan_power {
      fans = if momentum > 0 { :clockwise } else { :counterclockwise }
    }

    @tick(bearing, fans, false)
  }
}

// Every window of a mission, target by target.
pub fn all_windows(mission: Mission) -> List<Window> {
  var windows = List<Window>()
  for id in ids_of(mission.targets) {
    target = mission.targets.get(id)
    var shift = 0
    while target.opens + shift < mission.length {
      closes = min(target.closes + shift, mission.length)
      opens = target.opens + shift
      windows.push(Window { target: id, shot: target.shot, opens, closes, is_must: target.is_must })
      shift += target.period else break
    }
  }

  windows
}

// Whether a job is planned to end later than 11.78 s before a must-have's last possible start.
fn ends_too_late(job: Job, must: Window) -> Bool {
  job.latest + job.shot.exposure > max(must.closes - must.shot.exposure, must.opens) - 1178
}

// Each event, and the state when it's reported. The last entry has only the final state.
type Log = List<(Event?, Snapshot)>

fn plain_log(mission: Mission) -> Log {
  craft = Craft(mission.rig, mission.heading, mission.spin, mission.charge)
  var plain = PlainFlight {
    craft,
    drift: mission.drift,
    reserve: mission.reserve,
    believed_heading: craft.heading,
    believed_rate: craft.rate,
  }

  // The planner takes a Satellite, so this one is put in the plain flight's state.
  var stand_in = Satellite(craft, mission.drift), windows = all_windows(mission), log: Log = []
  var waits = List<(Window, Window)>()  // an ordinary window, and the must-have that it waits for
  var visit: (Window, Int)? = none      // what the craft is at the lamp for, and until when
  while not windows.is_empty() {
    // A repeat only comes up once the window before it has been listed.
    firsts = windows.chunks_by(window => window.target).map(repeats => repeats[0])
    due = firsts.filter(window => window.opens - longest_turn <= plain.now)
    coming = firsts.filter(window => not due.has(window))

    // While a must-have is due, the ordinary windows might as well not be there.
    is_must_due = due.any(window => window.is_must)
    later =
      coming.filter(window => window.is_must or not is_must_due).min_by(window => window.opens)
    next_due = later.map(window => window.opens - longest_turn) else mission.length
    window = due.min_by(window => (not window.is_must, window.closes)) else {
      plain.rest(next_due)
      continue
    }

    if waits.any(((ordinary, must)) => ordinary == window and windows.has(must)) {
      plain.rest(next_due)
      continue
    }

    if visit is some((in_hand, until)) and in_hand == window and plain.now < until {
      plain.rest(min(until, next_due))
      continue
    }

    next_must = coming.filter(other => other.is_must).min_by(other => other.opens)
    stand_in.jump_to(plain.snapshot())
    outcome: Outcome = match planner.decide(stand_in, window, mission.reserve) {
      :skip(obstacle) => :skipped(obstacle)
      :shoot(job)
          if not window.is_must
            and next_must is some(must)
            and (windows.any(other => other.is_must and ends_too_late(job, other))
              or leaves_no_charge_for(stand_in, job, must, mission.reserve)) => {
        log.push((:move(window, :give_way), plain.snapshot()))
        waits.push((window, must))
        continue
      }
      :shoot(job) if later is some(next) and should_yield_time_to(job, window, next) => {
        log.push((:move(window, :give_way), plain.snapshot()))
        plain.rest(next_due)
        continue
      }
      :shoot(job) => {
        log.push((:move(window, :turn), plain.snapshot()))
        visit = none
        plain.photograph(job) else continue
      }
      :visit_lamp(Visit { reason, until, .. }) => {
        log.push((:move(window, :visit_lamp(reason)), plain.snapshot()))
        visit = (window, until)
        continue
      }
    }

    log.push((:outcome(window, outcome), plain.snapshot()))
    windows.retain(other => other != window)
  }

  plain.rest(mission.length)
  log + [(none, plain.snapshot())]
}

// Expects the real flight to have the plain one's events and states, alone and with this crew.
// Returns the outcomes.
fn compare_with_every_tick(mission: Mission, crew: Crew) -> List<Outcome> {
  expected = plain_log(mission)
  for helpers in [Crew { scouts: 0 }, crew] {
    var log: Log = []
    end = scouts.fly(mission, helpers, (event, state) => log.push((event, state.snapshot())))
    log.push((none, end.snapshot()))
    for index in 0..max(log.size, expected.size) { expect log.get(index) == expected.get(index) }
  }

  expected.filter_map(((event, _)) => if event is some(:outcome(_, end)) { end } else { none })
}

fn random_crew(edit rng: random.Rng) -> Crew {
  Crew { scouts: 1 + rng.below(3), solo_steps: 1 + rng.below(8), tape_size: 1 + rng.below(20) }
}

// Multiples of 30 degrees lie on the edges of the sun sensor's view, and of the panel's.
fn random_degrees(edit rng: random.Rng) -> Text {
  pick(edit rng, ["{30 * rng.below(12)}", "{rng.between(-359, 359)}.{rng.below(1000)}"])
}

// Every setting is drawn. `scale` stretches the times and the battery, and is 1 for 20 minutes.
fn random_mission(
  edit rng: random.Rng,
  scale: Int,
  eclipse: Str = "",
  has_musts: Bool = false,
) -> Mission {
  watts = pick(edit rng, ["1", "2.2", "5", "0.{1 + rng.below(999)}", "{1 + rng.below(1000)}"])
  joules = scale * [300, 300, 1 + rng.below(100)][rng.below(3)]
  spin = pick(edit rng, ["0", "0", "0", "{rng.between(-95, 95)}", "{rng.between(-720, 720)}"])
  drift = pick(edit rng, ["0", "0.5", "-0.002", "-10", "{rng.between(-9, 9)}.{rng.below(1000)}"])
  var text = """
    run for={scale * (600 + rng.below(600))}s
    lamp at={random_degrees(edit rng)} watts={watts}
    battery joules={joules} charge={min(rng.below(200), 100)} reserve={max(rng.between(-9, 50), 0)}
    craft heading={random_degrees(edit rng)} spin={spin} drift={drift}
    """
  for switch in ["fans", "friction"] { text.add(" {switch}={pick(edit rng, ["on", "on", "off"])}") }

  for _ in 0..1 + rng.below(10) {
    (opens, span) = (scale * rng.below(300), scale * (1 + rng.below(120)))
    exposure = pick(edit rng, ["0.01", "{1 + rng.below(5)}", "{1 + rng.below(40 * scale)}"])
    text.add("\ntarget t at={random_degrees(edit rng)} from={opens}s to={opens + span}s")
    text.add(" exposure={exposure}s tolerance={pick(edit rng, ["0.001", "0.1", "1", "90"])}")
    if has_musts and rng.below(2) == 0 { text.add(" must=on") }
    if rng.below(4) > 0 {
      text.add(" every={span + scale * max(rng.between(-50, 200), 0)}s")
    }
  }

  parse("{text}\n{eclipse}") catch _ { panic("it's a valid mission") }
}

// From a flicker to a few minutes, at a scale of 1.
fn random_eclipse(edit rng: random.Rng, scale: Int) -> Text {
  longest = scale * [1, 30, 200, 200][rng.below(4)]
  (from, duration) = (rng.below(2 * longest), 1 + rng.below(longest))
  line = "eclipse from={from}s to={from + duration}s"
  if rng.below(4) == 0 { line } else { "{line} every={duration + rng.below(2 * longest)}.01s" }
}

test "a drawn mission with eclipses is flown as it would be tick by tick" (seed: u32) {
  var rng = random.new(seed)
  (eclipse, crew) = (random_eclipse(edit rng, 1), random_crew(edit rng))
  _ = compare_with_every_tick(random_mission(edit rng, 1, eclipse), crew)
}

test "drawn missions of several hours with eclipses are flown as they would be tick by tick" {
  set_time_limit(120s)
  var rng = random.new(each(0..3))
  for _ in 0..6 {
    (eclipse, crew) = (random_eclipse(edit rng, 20), random_crew(edit rng))
    _ = compare_with_every_tick(random_mission(edit rng, 20, eclipse), crew)
  }
}

test "a drawn mission is flown as it would be tick by tick" (seed: u32) {
  var rng = random.new(seed)
  _ = compare_with_every_tick(random_mission(edit rng, 1), random_crew(edit rng))
}

test "a drawn mission with must-haves is flown as it would be tick by tick" (seed: u32) {
  var rng = random.new(seed)
  eclipse = if rng.below(2) == 0 { random_eclipse(edit rng, 1) } else { "" }
  mission = random_mission(edit rng, 1, eclipse, has_musts: true)
  _ = compare_with_every_tick(mission, random_crew(edit rng))
}

test "drawn missions of several hours have every kind of outcome, as they would tick by tick" {
  set_time_limit(120s)
  var rng = random.new(1), outcomes = List<Outcome>()
  for _ in 0..30 {
    outcomes += compare_with_every_tick(random_mission(edit rng, 20), random_crew(edit rng))
  }

  expect outcomes.any(outcome => outcome is :picture(_))
  expect outcomes.any(outcome => outcome is :strayed(_))
  expect outcomes.any(outcome => outcome is :skipped(:no_time))
  expect outcomes.any(outcome => outcome is :skipped(:reserve(_, _, _)))
  expect outcomes.any(outcome => outcome is :skipped(:wheel_too_fast))
}

test "an exposure of two days is as it would be tick by tick" {
  set_time_limit(120s)
  (at, craft, is_picture) = each(
    (20, "drift=10", true),                      // The lamp is in view.
    (180, "drift=0.002", true),                  // It drifts by six degrees.
    (180, "drift=-0.5", false),                  // It drifts until the lamp is in view.
    (100, "drift=-10 spin=60 fans=off", false),  // The flywheel is fast.
    // It's at the edge of the sensor's view.
    (61, "drift=10 spin=-40 fans=off friction=off", true),
  )
  mission = parse("""
    run for=4d
    lamp at=180 watts=0.6
    battery joules=500000
    craft {craft}
    target long at={at} exposure=2d tolerance=10
    target last at=90 from=3d23h
    """)
  outcomes = compare_with_every_tick(mission, Crew { scouts: 2, solo_steps: 1, tape_size: 1 })
  expect outcomes[0] is :picture(_) | :strayed(_) and (outcomes[0] is :picture(_)) == is_picture
}

test "a rest of three days is as it would be tick by tick" {
  set_time_limit(120s)
  (watts, battery, craft) = each(
    ("0.101", "joules=1000 charge=1", "spin=30"),            // It takes days to reach the reserve.
    ("0.099", "joules=200", "heading=90"),                   // It goes flat at the lamp.
    ("1", "charge=0", "heading=180 drift=10"),               // It's flat in the dark.
    ("0.5", "joules=5", "spin=-700 fans=off friction=off"),  // It tumbles, in and out of power.
  )
  mission = parse("""
    run for=3d
    lamp at=180 watts={watts}
    battery {battery}
    craft {craft}
    target last at=90 from=2d23h
    """)
  expect compare_with_every_tick(mission, Crew { scouts: 1, solo_steps: 1 }).size == 1
}
