// Decides what to do about one window: shoot now, visit the lamp first, or skip it.
import ./craft { Rig, top_wheel }
import ./estimates {
  Motion, cost, doubt_at, eclipse_cost, is_wheel_crowded, last_safe_end, must_shed_first,
}
import ./readiness { Obstacle, Start, ready_after_visit, ready_without_moving }
import ./satellite { Job, Satellite, sensor_reach, top_drift }
import ./steering { cruise_rate, stopping_ticks }
import ./units { Energy, Ticks, degree_per_second, ticks_per_second }
import ./windows { Window }

pub type VisitReason = recharge | shed | fix_heading | slow_down | wait_for_lamp

// A trip to the lamp, to get ready for a window. The craft rests there until the given time.
pub data Visit { window: Window, reason: VisitReason, until: Ticks } where until <= window.closes

pub type Decision = shoot(Job) | visit_lamp(Visit) | skip(Obstacle)

// Whether the lamp is lit whenever a job's shutter may open.
fn starts_in_light(satellite: Satellite, job: Job) -> Bool {
  if satellite.craft.spell.is_endless() { return true }
  spell = satellite.craft.rig.eclipses.spell_at(max(satellite.now, job.earliest))
  spell.is_lit and (spell.end is not some(dusk) or job.latest < dusk)
}

// Whether the lamp will be in view at the end of a job's turn, however the gyro has drifted.
fn is_sure_to_see_lamp(satellite: Satellite, job: Job) -> Bool {
  from_lamp = job.shot.bearing.distance_to(satellite.craft.rig.charging_heading())
  from_lamp + doubt_at(satellite, job.latest) <= sensor_reach and starts_in_light(satellite, job)
}

// Whether a job that counts on the sun sensor would run too far into an eclipse.
fn outlasts_light(satellite: Satellite, job: Job) -> Bool {
  start = max(satellite.now, job.earliest)
  not satellite.craft.spell.is_endless()
    and last_safe_end(satellite.craft.rig, satellite.drift, job.shot, start) is some(safe_end)
    and job.latest + job.shot.exposure > safe_end
}

// Whether the gyro could spoil this picture, unless the sun sensor corrects it first.
fn needs_fix(satellite: Satellite, job: Job) -> Bool {
  if outlasts_light(satellite, job) { return true }
  satellite.last_fix < satellite.now
    and not is_sure_to_see_lamp(satellite, job)
    and doubt_at(satellite, job.latest + job.shot.exposure) > job.shot.tolerance
}

// Whether a job may be started: it fits in its window, and its cost leaves the reserve alone.
pub spec fn is_allowed(job: Job, satellite: Satellite, window: Window, reserve: Energy) -> Bool {
  job.shot == window.shot
    and window.opens <= job.earliest
    and satellite.now <= job.latest
    and job.latest + job.shot.exposure <= window.closes
    and satellite.craft.charge - cost(satellite, job) >= reserve
}

// The job that goes straight to the target, or what's in its way.
fn direct_job(satellite: Satellite, window: Window, reserve: Energy) -> Job fails Obstacle {
  claim if succeeds { is_allowed(result, satellite, window, reserve) }
  claim if fails :reserve(needed, _, spare) {
    spare == satellite.craft.charge - reserve and needed > spare
  }

  job = Start.now(satellite).job(satellite.craft.rig, window)
  spare = satellite.craft.charge - reserve
  if cost(satellite, job) > spare {
    fail Obstacle.reserve(cost(satellite, job), eclipse_cost(satellite, job), spare)
  }

  job
}

fn can_stop(satellite: Satellite) -> Bool {
  Rig { has_fans, has_friction, .. } = satellite.craft.rig
  has_fans or has_friction or satellite.believed_momentum().abs() <= top_wheel
}

// Whether an obstacle may be gone once the craft has slowed down. An estimate has to allow for a
// skid in either direction, and for momentum that friction or the fans will soon have taken.
fn may_pass(satellite: Satellite, obstacle: Obstacle) -> Bool {
  // Only the first spin is faster than cruising.
  harmless_rate = if obstacle is :wheel_too_fast { 0 } else { cruise_rate }
  can_stop(satellite) and satellite.believed_rate.abs() > harmless_rate + degree_per_second
}

// Whether a craft without fans has stopped, as near to the lamp as its flywheel allows.
fn has_come_to_rest(satellite: Satellite) -> Bool {
  craft = satellite.craft
  lamp = craft.rig.charging_heading()

  // In an eclipse it follows its gyro, and never quite stops.
  if satellite.is_settled_on(lamp) { return craft.rate == 0 or not craft.spell.is_lit }

  // Friction stops a craft within minutes. Without it, one may creep on for days.
  still_rate = if craft.rig.has_friction { 0 } else { top_drift }
  way = satellite.believed_heading.offset_to(lamp).sign()
  top_wheel + way * satellite.believed_momentum() <= top_drift and craft.rate.abs() <= still_rate
}

// With a fast flywheel, the estimates can be minutes too long, or see no way at all. So a window
// that only the flywheel stands in the way of is kept, for as long as a rest changes anything.
// This is what the craft does meanwhile, and the soonest that it could be ready.
fn wait_for_wheel(
  satellite: Satellite,
  window: Window,
  obstacle: Obstacle,
  reserve: Energy,
) -> (VisitReason, Int)? {
  if not is_wheel_crowded(satellite.believed_momentum()) { return none }
  if satellite.craft.is_stranded() or not can_stop(satellite) { return none }

  start = Start.now(satellite)
  still = Motion { ..start.motion, rate: 0, momentum: 0 }
  unhindered = Start { ..start, motion: still, will_shed: false }
  soonest = try unhindered.ready_by_any_route(satellite, window, reserve)
  if satellite.craft.rig.has_fans { return (:shed, soonest) }
  if not has_come_to_rest(satellite) { return (:slow_down, soonest) }
  if obstacle is not :reserve(_, _, _) { return none }
  (:recharge, try ready_without_moving(satellite, window, reserve))
}

fn visit_lamp(satellite: Satellite, window: Window, reason: VisitReason, until: Ticks) -> Decision {
  // Losing speed is all that can make a craft ready in an eclipse.
  spell = satellite.craft.spell
  is_waiting = not spell.is_lit and (reason is not :shed | :slow_down or spell.end == until)
  :visit_lamp(Visit { window, reason: if is_waiting { :wait_for_lamp } else { reason }, until })
}

// Gives up on a window, unless there's a reason and time to look at it again.
fn skip_or_wait(
  satellite: Satellite,
  window: Window,
  obstacle: Obstacle,
  reserve: Energy,
) -> Decision {
  if window.is_too_short() { return :skip(obstacle) }

  next_look = satellite.now + stopping_ticks(satellite.believed_rate) + ticks_per_second
  if next_look > window.last_start() { return :skip(obstacle) }
  if may_pass(satellite, obstacle) {
    return :visit_lamp(Visit { window, reason: :slow_down, until: next_look })
  }

  (reason, soonest) =
    wait_for_wheel(satellite, window, obstacle, reserve) else return :skip(obstacle)
  until = min(max(soonest, next_look), window.last_start())
  visit_lamp(satellite, window, reason, min(until, satellite.craft.spell.end else until))
}

// Goes to the lamp if there's a reason to and there's time.
fn visit_in_time(
  satellite: Satellite,
  window: Window,
  reserve: Energy,
  other_reason: VisitReason?,
) -> Decision? {
  must_shed = must_shed_first(satellite.craft.rig, satellite.believed_momentum())
  reason = if must_shed { VisitReason.shed } else { try other_reason }
  until = try ready_after_visit(satellite, window, reserve, needs_fix: reason is :fix_heading)
  visit_lamp(satellite, window, reason, until)
}

pub inline fn decide(satellite: Satellite, window: Window, reserve: Energy) -> Decision {
  claim if result is :shoot(job) { is_allowed(job, satellite, window, reserve) }
  claim if result is :visit_lamp(visit) {
    visit.window == window and satellite.now < visit.until <= window.closes
  }

  claim if result is :skip(:reserve(needed, _, spare)) {
    spare == satellite.craft.charge - reserve and needed > spare
  }

  claim never allocates

  job = direct_job(satellite, window, reserve) catch obstacle {
    reason: VisitReason? = if obstacle is :reserve(_, _, _) { :recharge } else { none }
    return visit_in_time(satellite, window, reserve, reason)
      else skip_or_wait(satellite, window, obstacle, reserve)
  }

  reason: VisitReason? = if needs_fix(satellite, job) { :fix_heading } else { none }
  visit_in_time(satellite, window, reserve, reason) else :shoot(job)
}
