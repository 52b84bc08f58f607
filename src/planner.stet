// Decides what to do about one window: shoot now, visit the lamp first, or skip it.
import ./angle { half_turn }
import ./craft { Rig, electronics_power, fan_power, fan_torque, peak_power, top_wheel }
import ./estimates {
  Motion, believed_motion, cost, cost_from, doubt_at, eclipse_cost, last_safe_end, is_wheel_crowded,
  longest_turn, momentum_after_turn, must_shed_first, return_energy, turn_ticks,
}
import ./forecast { Forecast }
import ./satellite { Job, Satellite, Shot, faces_lamp, sensor_reach, shedding_threshold, top_drift }
import ./steering { cruise_rate, stopping_ticks, travel_ticks }
import ./units { Energy, Ticks, degree_per_second, joule, most_energy, ticks_per_second }
import ./windows { Deadline, Window }

// Why a window can't be used right now.
pub type Obstacle = wheel_too_fast | no_time | reserve(cost: Int, for_eclipse: Size, spare: Int)

// Why the craft goes to the lamp first.
pub type Errand = recharge | shed | fix_heading | slow_down | wait_for_lamp

pub type Decision = shoot(Job) | visit_lamp(Errand, until: Ticks) | skip(Obstacle)

// A visit charges this much extra, so that it isn't followed by another for a rounding error.
const charging_margin = joule / 10

// What stopping first adds to the estimate of a turn that's under way.
const skid_allowance = 2 * stopping_ticks(cruise_rate)

// Whether the lamp is lit whenever a job's shutter may open.
fn starts_in_light(satellite: Satellite, job: Job) -> Bool {
  if satellite.craft.spell.is_endless() { return true }
  spell = satellite.craft.rig.eclipses.spell_at(max(satellite.now, job.earliest))
  spell.is_lit and (spell.end is not some(dusk) or job.latest < dusk)
}

// Whether the lamp will be in view at the end of a job's turn, however the gyro has drifted.
fn is_sure_to_see_lamp(satellite: Satellite, job: Job) -> Bool {
  from_lamp = job.shot.bearing.distance_to(satellite.craft.rig.charging_heading())
  from_lamp + doubt_at(satellite, job.latest) <= sensor_reach and starts_in_light(satellite, job)
}

// Whether a job that counts on the sun sensor would run too far into an eclipse.
fn outlasts_light(satellite: Satellite, job: Job) -> Bool {
  start = max(satellite.now, job.earliest)
  not satellite.craft.spell.is_endless()
    and last_safe_end(satellite.craft.rig, satellite.drift, job.shot, start) is some(safe_end)
    and job.latest + job.shot.exposure > safe_end
}

// Whether the gyro would spoil a shot even if it had just been corrected.
fn is_beyond_fixing(satellite: Satellite, shot: Shot) -> Bool {
  not faces_lamp(satellite.craft.rig, shot.bearing)
    and shot.exposure * satellite.drift.abs() > shot.tolerance
}

// Whether the gyro could spoil this picture, unless the sun sensor corrects it first.
fn needs_fix(satellite: Satellite, job: Job) -> Bool {
  if outlasts_light(satellite, job) { return true }
  satellite.last_fix < satellite.now
    and not is_sure_to_see_lamp(satellite, job)
    and doubt_at(satellite, job.latest + job.shot.exposure) > job.shot.tolerance
}

// This leaves out what an eclipse needs.
fn charge_to_leave_with(rig: Rig, shot: Shot, from_lamp: Size, reserve: Energy) -> Int {
  reserve
    + charging_margin
    + from_lamp * peak_power(false)
    + shot.exposure * peak_power(true)
    + return_energy(rig, shot.bearing)
}

// The state that a plan starts from, which needn't be the present one.
data Start { time: Ticks, motion: Motion, charge: Int, will_shed: Bool }

inline fn Start.now(satellite: Satellite) -> Start {
  Start {
    time: satellite.now,
    motion: believed_motion(satellite),
    charge: satellite.craft.charge,
    will_shed: satellite.wants_to_shed(),
  }
}

// What a job is expected to leave, as its exposure ends.
fn Start.after(satellite: Satellite, job: Job) -> Start {
  (rig, bearing) = (satellite.craft.rig, job.shot.bearing)
  time = job.latest + job.shot.exposure
  momentum = momentum_after_turn(rig, believed_motion(satellite), bearing)
  sees_lamp = faces_lamp(rig, bearing) and rig.eclipses.spell_at(time).is_lit
  Start {
    time,
    motion: Motion {
      heading: bearing,
      momentum,
      doubt: if sees_lamp { 0 } else { doubt_at(satellite, time) },
    },
    charge: satellite.craft.charge - job.energy(satellite.now),
    will_shed: satellite.wants_to_shed() or (rig.has_fans and momentum.abs() > shedding_threshold),
  }
}

// The job that goes straight to the target, whatever it costs.
inline fn Start.job(self, rig: Rig, window: Window) -> Job fails Obstacle {
  turn = turn_ticks(rig, @motion, window.shot.bearing) else fail Obstacle.wheel_too_fast
  latest = max(@time + turn, window.opens)
  if latest + window.shot.exposure > window.closes { fail Obstacle.no_time }
  Job { shot: window.shot, earliest: window.opens, latest }
}

// When the craft sets out for the lamp, how long it takes to get there, its state then, and the
// charge that it must keep.
data Visit { start: Ticks, to_lamp: Size, on_arrival: Int, at_lamp: Motion, reserve: Energy }

// It's none if the flywheel is too fast to get to the lamp.
inline fn Start.visit(self, rig: Rig, reserve: Energy) -> Visit? {
  shedding = if @will_shed { @motion.momentum.abs().ceil_div(fan_torque) } else { 0 }
  to_lamp = if must_shed_first(rig, @motion.momentum) {
    shedding + longest_turn
  } else {
    try turn_ticks(rig, @motion, rig.charging_heading())
  }

  // The way to the lamp can all but fill the flywheel, and make the way back too slow.
  momentum = if @will_shed { 0 } else { momentum_after_turn(rig, @motion, rig.charging_heading()) }

  Visit {
    start: @time,
    to_lamp,
    on_arrival: @charge - to_lamp * peak_power(false) - shedding * fan_power,
    at_lamp: Motion { heading: rig.charging_heading(), momentum },
    reserve,
  }
}

// `doubt` is how far the gyro will have drifted when the craft leaves.
fn Visit.forecast(self, satellite: Satellite, window: Window, doubt: Size) -> Forecast? {
  rig = satellite.craft.rig
  from_lamp = try turn_ticks(rig, Motion { ..@at_lamp, doubt }, window.shot.bearing)
  duration = from_lamp + window.shot.exposure
  Forecast {
    rig,
    drift: satellite.drift,
    arrival: @start + @to_lamp,
    on_arrival: @on_arrival,
    shot: window.shot,
    duration,
    needed: charge_to_leave_with(rig, window.shot, from_lamp, @reserve),
    earliest: max(@start + max(@to_lamp, 1), window.opens - from_lamp),
    latest: window.closes - duration,
  }
}

// If the lamp changes before the craft can leave, this is that time, when the plan is made again.
fn departure_among_eclipses(
  satellite: Satellite,
  window: Window,
  errand: Errand,
  visit: Visit,
) -> Ticks? {
  proved require visit.start == satellite.now
  claim if result is some(departure) { satellite.now < departure <= window.closes }

  spell = satellite.craft.spell
  change = spell.end else panic("an eclipse is left")
  var forecast = try visit.forecast(satellite, window, 0)
  if errand is :fix_heading {
    forecast.needs_fix = true

    // It isn't worth waiting through an eclipse for a picture that would stray anyway.
    if is_beyond_fixing(satellite, window.shot) {
      forecast.latest = min(forecast.latest, change - 1)
    }
  } else if not spell.is_lit {
    // A turn that starts before the lamp is back has to allow for the drift.
    doubt = doubt_at(satellite, min(forecast.earliest, change))
    if visit.forecast(satellite, window, doubt) is some(blind)
        and blind.departure_in(spell) is some(departure) {
      return departure
    }

    forecast.earliest = max(forecast.earliest, change)
  }

  min(try forecast.departure(), change)
}

// When to leave the lamp, after going there now to get ready for a window. It's none if the craft
// couldn't be ready in time.
fn departure_from_lamp(
  satellite: Satellite,
  window: Window,
  errand: Errand,
  reserve: Energy,
) -> Ticks? {
  claim if result is some(departure) { satellite.now < departure <= window.closes }

  rig = satellite.craft.rig
  if satellite.craft.is_stranded() { return none }

  visit = try Start.now(satellite).visit(rig, reserve)
  if not satellite.craft.spell.is_endless() {
    return departure_among_eclipses(satellite, window, errand, visit)
  }

  Visit { to_lamp, on_arrival, at_lamp, .. } = visit
  from_lamp = try turn_ticks(rig, at_lamp, window.shot.bearing)
  needed = charge_to_leave_with(rig, window.shot, from_lamp, reserve)
  gain = rig.lamp_power - electronics_power
  if needed > on_arrival and (needed > rig.capacity or gain <= 0) { return none }
  charging = if needed > on_arrival { (needed - on_arrival).ceil_div(gain) } else { 0 }

  departure = max(satellite.now + max(to_lamp + charging, 1), window.opens - from_lamp)
  if departure + from_lamp + window.shot.exposure > window.closes { return none }
  departure
}

// Whether a job may be started: it fits in its window, and its cost leaves the reserve alone.
pub spec fn is_allowed(job: Job, satellite: Satellite, window: Window, reserve: Energy) -> Bool {
  job.shot == window.shot
    and window.opens <= job.earliest
    and satellite.now <= job.latest
    and job.latest + job.shot.exposure <= window.closes
    and satellite.craft.charge - cost(satellite, job) >= reserve
}

// The job that goes straight to the target, or what's in its way.
fn direct_job(satellite: Satellite, window: Window, reserve: Energy) -> Job fails Obstacle {
  claim if succeeds { is_allowed(result, satellite, window, reserve) }
  claim if fails :reserve(needed, _, spare) {
    spare == satellite.craft.charge - reserve and needed > spare
  }

  job = Start.now(satellite).job(satellite.craft.rig, window)
  spare = satellite.craft.charge - reserve
  if cost(satellite, job) > spare {
    fail Obstacle.reserve(cost(satellite, job), eclipse_cost(satellite, job), spare)
  }

  job
}

// When the craft could leave for a window, which is at once unless it has to recharge. It's none if
// it couldn't be ready in time.
fn Start.departure(self, satellite: Satellite, window: Window, reserve: Energy) -> Int? {
  rig = satellite.craft.rig
  job: Job? = @job(rig, window) catch _ { none }
  if job is some(direct) and cost_from(@time, satellite, direct) <= @charge - reserve {
    return @time
  }

  // If the window comes up on the way to the lamp, the visit is planned from the middle of a turn.
  var visit = try @visit(rig, reserve)
  if @time < window.opens - longest_turn < @time + visit.to_lamp {
    visit.to_lamp += skid_allowance
    visit.on_arrival -= skid_allowance * peak_power(false)
  }

  // A turn from the lamp has to allow for the drift, if the window opens in an eclipse.
  spell = rig.eclipses.spell_at(window.opens)
  dark_ticks = if spell.is_lit { 0 } else { window.opens - spell.start }
  doubt = min(dark_ticks * satellite.drift.abs(), half_turn)
  (try visit.forecast(satellite, window, doubt)).departure()
}

fn can_stop(satellite: Satellite) -> Bool {
  Rig { has_fans, has_friction, .. } = satellite.craft.rig
  has_fans or has_friction or satellite.believed_momentum().abs() <= top_wheel
}

// Whether an obstacle may be gone once the craft has slowed down. An estimate has to allow for a
// skid in either direction, and for momentum that friction or the fans will soon have taken.
fn may_pass(satellite: Satellite, obstacle: Obstacle) -> Bool {
  // Only the first spin is faster than cruising.
  harmless_rate = if obstacle is :wheel_too_fast { 0 } else { cruise_rate }
  can_stop(satellite) and satellite.believed_rate.abs() > harmless_rate + degree_per_second
}

// Whether a craft without fans has stopped, as near to the lamp as its flywheel allows.
fn has_come_to_rest(satellite: Satellite) -> Bool {
  craft = satellite.craft
  lamp = craft.rig.charging_heading()

  // In an eclipse it follows its gyro, and never quite stops.
  if satellite.is_settled_on(lamp) { return craft.rate == 0 or not craft.spell.is_lit }

  // Friction stops a craft within minutes. Without it, one may creep on for days.
  still_rate = if craft.rig.has_friction { 0 } else { top_drift }
  way = satellite.believed_heading.offset_to(lamp).sign()
  top_wheel + way * satellite.believed_momentum() <= top_drift and craft.rate.abs() <= still_rate
}

// When the craft could leave for a window, if it recharges just where it is.
fn departure_from_here(satellite: Satellite, window: Window, reserve: Energy) -> Int? {
  Start { time, motion, charge, .. } = Start.now(satellite)
  visit = Visit { start: time, to_lamp: 0, on_arrival: charge, at_lamp: motion, reserve }
  var forecast = try visit.forecast(satellite, window, motion.doubt)
  forecast.rig.lamp_power = satellite.craft.power_when_lit()
  forecast.departure()
}

// With a fast flywheel, the estimates can be minutes too long, or see no way at all. So a window
// that only the flywheel stands in the way of is kept, for as long as a rest changes anything.
// This is what the craft does meanwhile, and the soonest that it could be ready.
fn wait_for_wheel(
  satellite: Satellite,
  window: Window,
  obstacle: Obstacle,
  reserve: Energy,
) -> (Errand, Int)? {
  if not is_wheel_crowded(satellite.believed_momentum()) { return none }
  if satellite.craft.is_stranded() or not can_stop(satellite) { return none }

  start = Start.now(satellite)
  still = Motion { ..start.motion, rate: 0, momentum: 0 }
  unhindered = Start { ..start, motion: still, will_shed: false }
  soonest = try unhindered.departure(satellite, window, reserve)
  if satellite.craft.rig.has_fans { return (:shed, soonest) }
  if not has_come_to_rest(satellite) { return (:slow_down, soonest) }
  if obstacle is not :reserve(_, _, _) { return none }
  (:recharge, try departure_from_here(satellite, window, reserve))
}

fn visit_lamp(satellite: Satellite, errand: Errand, until: Ticks) -> Decision {
  // Losing speed is all that can make a craft ready in an eclipse.
  spell = satellite.craft.spell
  is_waiting = not spell.is_lit and (errand is not :shed | :slow_down or spell.end == until)
  :visit_lamp(if is_waiting { :wait_for_lamp } else { errand }, until)
}

// Gives up on a window, unless there's a reason and time to look at it again.
fn skip_or_wait(
  satellite: Satellite,
  window: Window,
  obstacle: Obstacle,
  reserve: Energy,
) -> Decision {
  if window.is_too_short() { return :skip(obstacle) }

  next_look = satellite.now + stopping_ticks(satellite.believed_rate) + ticks_per_second
  if next_look > window.last_start() { return :skip(obstacle) }
  if may_pass(satellite, obstacle) { return :visit_lamp(:slow_down, next_look) }

  (errand, soonest) =
    wait_for_wheel(satellite, window, obstacle, reserve) else return :skip(obstacle)
  until = min(max(soonest, next_look), window.last_start())
  visit_lamp(satellite, errand, min(until, satellite.craft.spell.end else until))
}

// Goes to the lamp if there's a reason to and there's time.
fn errand_for(
  satellite: Satellite,
  window: Window,
  reserve: Energy,
  other_errand: Errand?,
) -> Decision? {
  must_shed = must_shed_first(satellite.craft.rig, satellite.believed_momentum())
  errand = if must_shed { Errand.shed } else { try other_errand }
  visit_lamp(satellite, errand, try departure_from_lamp(satellite, window, errand, reserve))
}

pub inline fn decide(satellite: Satellite, window: Window, reserve: Energy) -> Decision {
  claim if result is :shoot(job) { is_allowed(job, satellite, window, reserve) }
  claim if result is :visit_lamp(_, until) { satellite.now < until <= window.closes }
  claim if result is :skip(:reserve(needed, _, spare)) {
    spare == satellite.craft.charge - reserve and needed > spare
  }

  claim never allocates

  job = direct_job(satellite, window, reserve) catch obstacle {
    errand: Errand? = if obstacle is :reserve(_, _, _) { :recharge } else { none }
    return errand_for(satellite, window, reserve, errand)
      else skip_or_wait(satellite, window, obstacle, reserve)
  }

  errand: Errand? = if needs_fix(satellite, job) { :fix_heading } else { none }
  errand_for(satellite, window, reserve, errand) else :shoot(job)
}

// Whether a job would end too late for the longest turn to a later window.
pub inline fn could_cost(job: Job, later: Deadline) -> Bool {
  // That's never so of a window that it could turn to before that opens.
  claim if result { later.opens < job.latest + job.shot.exposure + longest_turn }

  job.latest + job.shot.exposure + longest_turn > later.last_start
}

// Whether the next must-have could be paid for without an ordinary job, but not after it.
pub fn spends_its_charge(
  satellite: Satellite,
  job: Job,
  next_must: Window,
  reserve: Energy,
) -> Bool {
  after = Start.after(satellite, job)
  if after.departure(satellite, next_must, reserve) is not none { return false }

  // One that would be out of reach with any charge isn't lost for want of it.
  Start { ..after, charge: most_energy }.departure(satellite, next_must, reserve) is not none
    and Start.now(satellite).departure(satellite, next_must, reserve) is not none
}

// Whether a job should wait, because it could cost a later window its picture and could still be
// done after that one. It only gives way in the first half of its own window, so that a stream of
// short windows can't hold it up for good, along with everything that's queued behind it.
pub fn should_give_way(job: Job, window: Window, later: Window) -> Bool {
  // No job waits for a window that it would be done with, and could turn to, before that opens.
  claim if result { later.opens < job.latest + job.shot.exposure + longest_turn }

  could_cost(job, later.deadline())
    and later.closes + longest_turn + job.shot.exposure <= window.closes
    and job.latest - window.opens < window.closes - job.latest
}
