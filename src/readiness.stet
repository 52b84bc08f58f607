// Works out when the craft could be ready to leave for a window. It sets out from a `Start`, comes
// to rest at an `Arrival`, and charges there as a `Forecast` says. The controller asks that in
// three situations:
// - `ready_after_visit`: it's about to go to the lamp, and needs to know how long to stay.
// - `ready_without_moving`: its flywheel has left it short of the lamp.
// - `Start.ready_by_any_route`: it's only supposing, as about what another picture would leave.
import ./angle { half_turn }
import ./craft { Rig, fan_power, fan_torque, peak_power }
import ./estimates {
  Motion, believed_motion, cost_from, doubt_at, longest_turn, momentum_after_turn, must_shed_first,
  return_energy, turn_ticks,
}
import ./forecast { Forecast }
import ./satellite { Job, Satellite, Shot, faces_lamp, shedding_threshold }
import ./steering { cruise_rate, stopping_ticks }
import ./units { Energy, Ticks, joule }
import ./windows { Window }

// Why a window can't be used right now.
pub type Obstacle = wheel_too_fast | no_time | reserve(cost: Int, for_eclipse: Size, spare: Int)

// A visit charges this much extra, so that it isn't followed by another for a rounding error.
const charging_margin = joule / 10

// What stopping first adds to the estimate of a turn that's under way.
const skid_allowance = 2 * stopping_ticks(cruise_rate)

// The state that a plan starts from, which needn't be the present one.
pub data Start { time: Ticks, motion: Motion, charge: Int, will_shed: Bool }

pub inline fn Start.now(satellite: Satellite) -> Start {
  Start {
    time: satellite.now,
    motion: believed_motion(satellite),
    charge: satellite.craft.charge,
    will_shed: satellite.wants_to_shed(),
  }
}

// What a job is expected to leave, as its exposure ends.
pub fn Start.after(satellite: Satellite, job: Job) -> Start {
  (rig, bearing) = (satellite.craft.rig, job.shot.bearing)
  time = job.latest + job.shot.exposure
  momentum = momentum_after_turn(rig, believed_motion(satellite), bearing)
  sees_lamp = faces_lamp(rig, bearing) and rig.eclipses.spell_at(time).is_lit
  Start {
    time,
    motion: Motion {
      heading: bearing,
      momentum,
      doubt: if sees_lamp { 0 } else { doubt_at(satellite, time) },
    },
    charge: satellite.craft.charge - job.energy(satellite.now),
    will_shed: satellite.wants_to_shed() or (rig.has_fans and momentum.abs() > shedding_threshold),
  }
}

// The job that goes straight to the target, whatever it costs.
pub inline fn Start.job(self, rig: Rig, window: Window) -> Job fails Obstacle {
  turn = turn_ticks(rig, @motion, window.shot.bearing) else fail Obstacle.wheel_too_fast
  latest = max(@time + turn, window.opens)
  if latest + window.shot.exposure > window.closes { fail Obstacle.no_time }
  Job { shot: window.shot, earliest: window.opens, latest }
}

// When the craft will have come to rest where it's to charge, and its state then.
data Arrival { set_out: Ticks, time: Size, motion: Motion, charge: Int }

// It's none if the flywheel is too fast to get to the lamp.
inline fn Start.arrival_at_lamp(self, rig: Rig) -> Arrival? {
  shedding = if @will_shed { @motion.momentum.abs().ceil_div(fan_torque) } else { 0 }
  to_lamp = if must_shed_first(rig, @motion.momentum) {
    shedding + longest_turn
  } else {
    try turn_ticks(rig, @motion, rig.charging_heading())
  }

  // The way to the lamp can all but fill the flywheel, and make the way back too slow.
  momentum = if @will_shed { 0 } else { momentum_after_turn(rig, @motion, rig.charging_heading()) }

  Arrival {
    set_out: @time,
    time: @time + to_lamp,
    motion: Motion { heading: rig.charging_heading(), momentum },
    charge: @charge - to_lamp * peak_power(false) - shedding * fan_power,
  }
}

// This leaves out what an eclipse needs.
fn charge_to_leave_with(rig: Rig, shot: Shot, from_lamp: Size, reserve: Energy) -> Int {
  reserve
    + charging_margin
    + from_lamp * peak_power(false)
    + shot.exposure * peak_power(true)
    + return_energy(rig, shot.bearing)
}

// `doubt` is how far the gyro will have drifted when the craft leaves. It's none if the flywheel is
// too fast for the turn to the window.
inline fn Arrival.forecast(
  self,
  satellite: Satellite,
  window: Window,
  reserve: Energy,
  doubt: Size = 0,
) -> Forecast? {
  rig = satellite.craft.rig
  from_lamp = try turn_ticks(rig, Motion { ..@motion, doubt }, window.shot.bearing)
  duration = from_lamp + window.shot.exposure
  Forecast {
    rig,
    drift: satellite.drift,
    arrival: @time,
    on_arrival: @charge,
    shot: window.shot,
    duration,
    needed: charge_to_leave_with(rig, window.shot, from_lamp, reserve),
    earliest: max(max(@time, @set_out + 1), window.opens - from_lamp),
    latest: window.closes - duration,
  }
}

// Whether the gyro would spoil a shot even if it had just been corrected.
fn is_beyond_fixing(satellite: Satellite, shot: Shot) -> Bool {
  not faces_lamp(satellite.craft.rig, shot.bearing)
    and shot.exposure * satellite.drift.abs() > shot.tolerance
}

// When to leave the lamp after going there now, with the gyro just corrected if `needs_fix`. If the
// lamp goes out or comes back before then, it's that time, when the plan is made again. It's none
// if the craft couldn't be ready in time.
pub fn ready_after_visit(
  satellite: Satellite,
  window: Window,
  reserve: Energy,
  needs_fix: Bool,
) -> Ticks? {
  claim if result is some(departure) { satellite.now < departure <= window.closes }

  if satellite.craft.is_stranded() { return none }
  arrival = try Start.now(satellite).arrival_at_lamp(satellite.craft.rig)
  var forecast = try arrival.forecast(satellite, window, reserve)
  spell = satellite.craft.spell
  change = spell.end else return try forecast.departure_in_lasting_light()

  if needs_fix {
    forecast.needs_fix = true

    // It isn't worth waiting through an eclipse for a picture that would stray anyway.
    if is_beyond_fixing(satellite, window.shot) {
      forecast.latest = min(forecast.latest, change - 1)
    }
  } else if not spell.is_lit {
    // A turn that starts before the lamp is back has to allow for the drift.
    doubt = doubt_at(satellite, min(forecast.earliest, change))
    if arrival.forecast(satellite, window, reserve, doubt) is some(blind)
        and blind.departure_in(spell) is some(departure) {
      return departure
    }

    forecast.earliest = max(forecast.earliest, change)
  }

  min(try forecast.departure(), change)
}

// When the craft could leave for a window, if it recharges just where it is.
pub fn ready_without_moving(satellite: Satellite, window: Window, reserve: Energy) -> Int? {
  Start { time, motion, charge, .. } = Start.now(satellite)
  here = Arrival { set_out: time, time, motion, charge }
  var forecast = try here.forecast(satellite, window, reserve, motion.doubt)

  // A forecast assumes that the panel faces the lamp. Here it may be at a slant and make less, so
  // the forecast is given a dimmer lamp that makes just that much.
  forecast.rig.lamp_power = satellite.craft.power_when_lit()
  forecast.departure()
}

// When a craft in this state could leave for a window: at once if it can go straight there, and
// otherwise after recharging at the lamp. It's none if it couldn't be ready in time.
pub fn Start.ready_by_any_route(
  self,
  satellite: Satellite,
  window: Window,
  reserve: Energy,
) -> Int? {
  rig = satellite.craft.rig
  job: Job? = @job(rig, window) catch _ { none }
  if job is some(direct) and cost_from(@time, satellite, direct) <= @charge - reserve {
    return @time
  }

  // If the window comes up on the way to the lamp, the visit is planned from the middle of a turn.
  var arrival = try @arrival_at_lamp(rig)
  if @time < window.opens - longest_turn < arrival.time {
    arrival.time += skid_allowance
    arrival.charge -= skid_allowance * peak_power(false)
  }

  // A turn from the lamp has to allow for the drift, if the window opens in an eclipse.
  spell = rig.eclipses.spell_at(window.opens)
  dark_ticks = if spell.is_lit { 0 } else { window.opens - spell.start }
  doubt = min(dark_ticks * satellite.drift.abs(), half_turn)
  (try arrival.forecast(satellite, window, reserve, doubt)).departure()
}
