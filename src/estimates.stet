// How long the controller expects things to take, and what it expects them to cost.
import ./angle { Angle, half_turn }
import ./craft { Rig, electronics_power, friction_divisor, peak_power, top_wheel }
import ./satellite { Job, Drift, Satellite, Shot, faces_lamp, top_drift }
import ./steering { cruise_rate, stopping_distance, stopping_ticks, travel_ticks }
import ./units { Ticks, degree_per_second, wheel_rpm }

// A flywheel with less room than this counts as full.
const slowest_turn = degree_per_second

// Enough to stop from cruising, and then turn to anywhere.
pub const longest_turn = stopping_ticks(cruise_rate)
  + travel_ticks(half_turn + stopping_distance(cruise_rate), cruise_rate)

// Whether a turn may be short of room in the flywheel, for a craft with this momentum.
pub fn is_wheel_crowded(momentum: Int) -> Bool { momentum.abs() > 1500 * wheel_rpm }

// Whether the craft should make that room before a picture, which takes fans.
pub fn must_shed_first(rig: Rig, momentum: Int) -> Bool {
  rig.has_fans and is_wheel_crowded(momentum)
}

// Where a turn starts from. `doubt` is how far the true heading may be from `heading`.
pub data Motion { heading: Angle, rate: Int = 0, momentum: Int, doubt: Size = 0 }

// How far the gyro may have drifted by a given time, if the lamp isn't seen before then.
pub fn doubt_at(satellite: Satellite, time: Ticks) -> Size {
  min((time - satellite.last_fix) * satellite.drift.abs(), half_turn)
}

// For a shot in the sun sensor's view, the last time that it can end before the drift in an eclipse
// spoils it. That's the first eclipse that isn't over by `start`. It's none if that can't spoil it.
pub fn last_safe_end(rig: Rig, drift: Drift, shot: Shot, start: Ticks) -> Int? {
  if drift == 0 or not faces_lamp(rig, shot.bearing) { return none }
  spell = rig.eclipses.spell_at(start)
  eclipse = if spell.is_lit { rig.eclipses.spell_at(try spell.end) } else { spell }
  last_fix = eclipse.start - 1
  safe_end = last_fix + shot.tolerance / drift.abs()
  if safe_end < try eclipse.end { safe_end } else { none }
}

pub fn believed_motion(satellite: Satellite) -> Motion {
  Motion {
    heading: satellite.believed_heading,
    rate: satellite.believed_rate,
    momentum: satellite.believed_momentum(),
    doubt: doubt_at(satellite, satellite.now),
  }
}

// A generous time to settle on a bearing, or none if the flywheel is too fast to get there.
pub fn turn_ticks(rig: Rig, from: Motion, bearing: Angle) -> Size? {
  offset = from.heading.offset_to(bearing)
  if steering.is_settled(offset, from.rate) { return 0 }
  if from.momentum.abs() > top_wheel { return none }  // The craft can't even stop.

  // The plan is to stop, and then to turn. After a long skid, or from right across the table, the
  // short way may be either way.
  skid = stopping_distance(from.rate)
  distance = offset.abs() + skid
  is_way_known = skid < offset.abs() and distance + from.doubt < half_turn
  helping_momentum = if is_way_known { offset.sign() * from.momentum } else { -from.momentum.abs() }

  // The flywheel needs room both ways: to make the turn, and to correct it at the end. Friction
  // moves room from the first to the second.
  room = top_wheel - top_drift
  build_up = if rig.has_friction { distance / friction_divisor } else { 0 }
  relief = if rig.has_friction and is_way_known { offset.abs() / friction_divisor } else { 0 }
  top_rate = min(room + helping_momentum - build_up, cruise_rate)
  correcting_rate = min(room - helping_momentum + relief, top_rate)
  if correcting_rate < slowest_turn { return none }

  // If the lamp comes into view on the way, the goal moves by as much as the gyro had drifted.
  correction = if from.doubt == 0 { 0 } else { travel_ticks(from.doubt, correcting_rate) }
  stopping_ticks(from.rate) + travel_ticks(distance, top_rate) + correction
}

// The momentum that friction leaves a craft with, once it has turned to a bearing.
pub fn momentum_after_turn(rig: Rig, from: Motion, bearing: Angle) -> Int {
  from.momentum
    - if rig.has_friction { from.heading.offset_to(bearing) / friction_divisor } else { 0 }
}

fn return_ticks(rig: Rig, bearing: Angle) -> Size {
  travel_ticks(bearing.distance_to(rig.charging_heading()), cruise_rate)
}

// What it takes to turn back to the lamp from a bearing.
pub fn return_energy(rig: Rig, bearing: Angle) -> Size {
  return_ticks(rig, bearing) * peak_power(false)
}

// What an exposure that ends at this time must leave for the electronics: enough for the rest of
// its eclipse, or else for the next one, less what the craft would gain at the lamp before then.
pub fn eclipse_energy(rig: Rig, bearing: Angle, end: Ticks) -> Size {
  spell = rig.eclipses.spell_at(end)
  if not spell.is_lit { return spell.darkness_left(end) * electronics_power }

  dusk = spell.end else return 0
  charging = max(dusk - end - return_ticks(rig, bearing), 0)
  gain = charging * max(rig.lamp_power - electronics_power, 0)
  max(rig.eclipses.spell_at(dusk).darkness_left(dusk) * electronics_power - gain, 0)
}

// The part of a job's cost that's for an eclipse.
pub inline fn eclipse_cost(satellite: Satellite, job: Job) -> Size {
  if satellite.craft.spell.is_endless() { return 0 }
  eclipse_energy(satellite.craft.rig, job.shot.bearing, job.latest + job.shot.exposure)
}

// A job's estimated cost: the turn, any wait, the exposure, the way back to the lamp, and an
// eclipse.
pub fn cost(satellite: Satellite, job: Job) -> Int { cost_from(satellite.now, satellite, job) }

// The same, for a job that starts at this time.
pub inline fn cost_from(start: Ticks, satellite: Satellite, job: Job) -> Int {
  job.energy(start)
    + return_energy(satellite.craft.rig, job.shot.bearing)
    + eclipse_cost(satellite, job)
}
