// A plain version of a whole flight, which runs every tick. It shares only `Craft.tick`, the
// steering rule and the planner with the real one, and has no shortcuts, agenda, tape or scouts.
import ./angle { Angle, full_turn }
import ./craft { Command, Craft, Fans, electronics_power, fan_power, fan_torque, peak_power }
import ./eclipses { Dawn, Schedule }
import ./flight { Event, Outcome }
import ./mission { Mission }
import ./planner { Window, longest_turn, should_give_way, spends_its_charge }
import ./satellite { Exposure, Job, Satellite }
import ./scouts { Crew }
import ./steering
import ./tape { Snapshot }
import ./units { wheel_rpm }

type PlainFlight {
  craft: Craft,
  drift: Int,
  reserve: Int,
  believed_heading: Angle,
  believed_rate: Int,
  now: Int = 0,
  last_fix: Int = 0,
  is_shedding: Bool = false,
  dawns: List<Dawn> = [],
}

fn PlainFlight.snapshot(self) -> Snapshot {
  Snapshot {
    now: @now,
    spell: @craft.rig.eclipses.spell_at(@now),
    last_fix: @last_fix,
    charge: @craft.charge,
    heading: @craft.heading,
    believed_heading: @believed_heading,
    rate: i32(@craft.rate),
    believed_rate: i32(@believed_rate),
    momentum: i32(@craft.rate + @craft.wheel),
    is_shedding: @is_shedding,
    lowest_dawn: @dawns.min_by(dawn => (dawn.charge, dawn.time)),
  }
}

fn PlainFlight.is_lamp_out(self) -> Bool {
  Schedule { start, duration, period, cutoff } = @craft.rig.eclipses
  start <= @now < cutoff and (@now - start) % period < duration
}

// It's only asked in an eclipse.
fn PlainFlight.next_dawn(self) -> Int {
  Schedule { start, duration, period, cutoff } = @craft.rig.eclipses
  min(start + (@now - start) / period * period + duration, cutoff)
}

fn PlainFlight.tick(edit self, bearing: Angle, fans: Fans, is_shooting: Bool) {
  torque = steering.torque(@believed_heading.offset_to(bearing), @believed_rate)
  _ = @craft.tick(Command { torque, fans, is_shooting })
  @now += 1
  is_lit = not @is_lamp_out()
  if is_lit and not @craft.spell.is_lit { @dawns.push(Dawn { time: @now, charge: @craft.charge }) }
  if is_lit != @craft.spell.is_lit { @craft.spell = @craft.rig.eclipses.spell_at(@now) }
  if is_lit and @craft.heading.opposite().distance_to(@craft.rig.lamp) <= full_turn / 6 {
    (@believed_heading, @believed_rate, @last_fix) = (@craft.heading, @craft.rate, @now)
  } else {
    @believed_rate = @craft.rate + @drift
    @believed_heading = @believed_heading.turned(@believed_rate)
  }
}

fn PlainFlight.is_settled_on(self, bearing: Angle) -> Bool {
  steering.is_settled(@believed_heading.offset_to(bearing), @believed_rate)
}

fn PlainFlight.photograph(edit self, job: Job) -> Outcome? {
  shot = job.shot
  while @now < job.earliest or not @is_settled_on(shot.bearing) {
    if @now == job.latest {
      if @believed_heading.distance_to(shot.bearing) <= steering.easing_distance { break }
      return none
    }

    @tick(shot.bearing, :off, false)
  }

  var taken = Exposure { start: @now, worst_error: @craft.heading.distance_to(shot.bearing) }
  for _ in 0..shot.exposure {
    @tick(shot.bearing, :off, true)
    taken.worst_error = max(taken.worst_error, @craft.heading.distance_to(shot.bearing))
  }

  if @is_lamp_out() {
    expect @craft.charge >= @reserve + (@next_dawn() - @now) * electronics_power
  }

  if taken.worst_error <= shot.tolerance { :picture(taken) } else { :strayed(taken) }
}

fn PlainFlight.rest(edit self, until: Int) {
  bearing = @craft.rig.lamp.opposite()
  while @now < until {
    if @last_fix < @now
        and @is_settled_on(bearing)
        and not @craft.is_dead()
        and not @is_lamp_out() {
      @believed_heading = @believed_heading.turned(-2 * (full_turn / 6))
    }

    momentum = @believed_rate + @craft.wheel
    @is_shedding = @craft.rig.has_fans
      and momentum.abs() > if @is_shedding { fan_torque } else { 500 * wheel_rpm }
    var fans = Fans.off
    kept = @reserve + if @is_lamp_out() { (@next_dawn() - @now) * electronics_power } else { 0 }
    if @is_shedding and @craft.charge >= kept + peak_power(false) + fan_power {
      fans = if momentum > 0 { :clockwise } else { :counterclockwise }
    }

    @tick(bearing, fans, false)
  }
}

// Every window of a mission, target by target.
pub fn all_windows(mission: Mission) -> List<Window> {
  var windows = List<Window>()
  for id in mission.targets.ids() {
    target = mission.targets.get(id)
    var shift = 0
    while target.opens + shift < mission.length {
      closes = min(target.closes + shift, mission.length)
      opens = target.opens + shift
      windows.push(Window { target: id, shot: target.shot, opens, closes, is_must: target.is_must })
      shift += target.period else break
    }
  }

  windows
}

// Whether a job is planned to end later than 11.78 s before a must-have's last possible start.
fn ends_too_late(job: Job, must: Window) -> Bool {
  job.latest + job.shot.exposure > max(must.closes - must.shot.exposure, must.opens) - 1178
}

// Each event, and the state when it's reported. The last entry has only the final state.
type Log = List<(Event?, Snapshot)>

fn plain_log(mission: Mission) -> Log {
  craft = Craft(mission.rig, mission.heading, mission.spin, mission.charge)
  var plain = PlainFlight {
    craft,
    drift: mission.drift,
    reserve: mission.reserve,
    believed_heading: craft.heading,
    believed_rate: craft.rate,
  }

  // The planner takes a Satellite, so this one is put in the plain flight's state.
  var stand_in = Satellite(craft, mission.drift), windows = all_windows(mission), log: Log = []
  var waits = List<(Window, Window)>()  // an ordinary window, and the must-have that it waits for
  var visit: (Window, Int)? = none      // what the craft is at the lamp for, and until when
  while not windows.is_empty() {
    // A repeat only comes up once the window before it has been listed.
    firsts = windows.chunks_by(window => window.target).map(repeats => repeats[0])
    due = firsts.filter(window => window.opens - longest_turn <= plain.now)
    coming = firsts.filter(window => not due.has(window))

    // While a must-have is due, the ordinary windows might as well not be there.
    is_must_due = due.any(window => window.is_must)
    later =
      coming.filter(window => window.is_must or not is_must_due).min_by(window => window.opens)
    next_due = later.map(window => window.opens - longest_turn) else mission.length
    window = due.min_by(window => (not window.is_must, window.closes)) else {
      plain.rest(next_due)
      continue
    }

    if waits.any(((ordinary, must)) => ordinary == window and windows.has(must)) {
      plain.rest(next_due)
      continue
    }

    if visit is some((in_hand, until)) and in_hand == window and plain.now < until {
      plain.rest(min(until, next_due))
      continue
    }

    next_must = coming.filter(other => other.is_must).min_by(other => other.opens)
    stand_in.jump_to(plain.snapshot())
    outcome: Outcome = match planner.decide(stand_in, window, mission.reserve) {
      :skip(obstacle) => :skipped(obstacle)
      :shoot(job)
          if not window.is_must
            and next_must is some(must)
            and (windows.any(other => other.is_must and ends_too_late(job, other))
              or spends_its_charge(stand_in, job, must, mission.reserve)) => {
        log.push((:move(window, :give_way), plain.snapshot()))
        waits.push((window, must))
        continue
      }
      :shoot(job) if later is some(next) and should_give_way(job, window, next) => {
        log.push((:move(window, :give_way), plain.snapshot()))
        plain.rest(next_due)
        continue
      }
      :shoot(job) => {
        log.push((:move(window, :turn), plain.snapshot()))
        visit = none
        plain.photograph(job) else continue
      }
      :visit_lamp(errand, until) => {
        log.push((:move(window, :visit_lamp(errand)), plain.snapshot()))
        visit = (window, until)
        continue
      }
    }

    log.push((:outcome(window, outcome), plain.snapshot()))
    windows.retain(other => other != window)
  }

  plain.rest(mission.length)
  log + [(none, plain.snapshot())]
}

// Expects the real flight to have the plain one's events and states, alone and with this crew.
// Returns the outcomes.
pub fn compare_with_every_tick(mission: Mission, crew: Crew) -> List<Outcome> {
  expected = plain_log(mission)
  for helpers in [Crew { scouts: 0 }, crew] {
    var log: Log = []
    end = scouts.fly(mission, helpers, (event, state) => log.push((event, state.snapshot())))
    log.push((none, end.snapshot()))
    for index in 0..max(log.size, expected.size) { expect log.get(index) == expected.get(index) }
  }

  expected.filter_map(((event, _)) => if event is some(:outcome(_, end)) { end } else { none })
}
