import random
import ./fixtures { degrees, desk, eclipsed, launch, seconds }
import ./satellite { Shot, top_drift }
import ./units { joule, wheel_rpm }

fn from_rest(bearing: Int, rpm: Int = 0) -> Size? {
  turn_ticks(desk, Motion { heading: degrees(0), momentum: rpm * wheel_rpm }, degrees(bearing))
}

expect from_rest(0) == 0
expect from_rest(180) is some(ticks) and seconds(7) < ticks < seconds(9)

test "a fast flywheel slows or stops a turn one way, and not the other" {
  expect from_rest(-90, rpm: 2500) is some(ticks) and ticks > seconds(9)
  expect from_rest(-90, rpm: 2900) is none
  expect from_rest(90, rpm: 2900) == from_rest(90)
  expect from_rest(90, rpm: 3100) is none
}

test "the cost includes the way back to the lamp" {
  shot = Shot { bearing: degrees(90), tolerance: 0, exposure: seconds(2) }
  job = Job { shot, earliest: 0, latest: seconds(6) }

  // That's 3 J to turn, 4 J to shoot, and about 5.75 s at 0.5 W to return.
  expect cost(launch(), job) * 10 / joule == 98
}

test "the cost has a part for the eclipse that the exposure ends in, or else for the next" {
  // The turn back takes 0.77 s. The run ends 100 s into the second eclipse.
  (end, lamp_power, millijoules) = each(
    (1000, 1000, 50_000),  // It ends as the eclipse begins.
    (1499, 1000, 100),
    (980, 1000, 32_693),  // It gains 0.9 W for 19.23 s.
    (900, 1000, 0),
    (900, 100, 50_000),
    (900, 50, 50_000),    // What a dim lamp loses doesn't count.
    (1500, 100, 10_000),  // It ends as the lamp comes back.
    (3040, 1000, 6000),
    (3100, 100, 0),
  )
  rig = Rig { ..eclipsed(1000, 1500, period: 2000, run_end: 3100), lamp_power }
  shot = Shot { bearing: degrees(0), tolerance: 0, exposure: seconds(2) }
  job = Job { shot, earliest: 0, latest: seconds(end - 2) }
  expect cost(launch(rig), job) - cost(launch(), job) == millijoules * joule / 1000
}

test "a craft that's only back at the lamp after dusk gains nothing" {
  expect eclipse_energy(eclipsed(100, 200), degrees(180), seconds(95)) == 10 * joule
}

fn instant_job(bearing: Angle, earliest: Ticks, latest: Ticks) -> Job {
  Job { shot: Shot { bearing, tolerance: 0, exposure: 0 }, earliest, latest }
}

// Leaves the craft in the middle of a turn to `first`, or holding it, and then turns to `second`.
fn check_estimate(
  edit satellite: Satellite,
  first: Angle,
  ticks: Ticks,
  second: Angle,
  must_settle: Bool = true,
) {
  _ = satellite.photograph(instant_job(first, ticks, ticks))
  if turn_ticks(satellite.craft.rig, believed_motion(satellite), second) is some(allowed) {
    expect satellite.photograph(instant_job(second, ticks, ticks + allowed)) != :unsettled
    expect satellite.is_settled_on(second) or not must_settle
  }
}

test "no turn takes longer than its estimate" {
  var rng = random.new(each(0..8))
  for _ in 0..500 {
    rig = Rig { ..desk, has_friction: rng.below(2) == 0 }
    spin = if rng.below(2) == 0 { 0 } else { rng.between(-95, 95) }
    drift = rng.between(-top_drift, top_drift) / 10.pow(rng.below(3))
    var craft = launch(rig, rng.below(360), spin, drift: drift)
    check_estimate(
      edit craft,
      degrees(rng.below(36) * 10),
      rng.below(seconds(20)),
      degrees(rng.below(36) * 10),
    )
  }
}

test "no turn outlasts its estimate at the edge of the sun sensor's view, where the sensors disagree" {
  var rng = random.new(each(0..4))
  for _ in 0..250 {
    rig = Rig { ..desk, has_friction: rng.below(2) == 0 }
    var craft = launch(rig, rng.below(360), drift: rng.between(-top_drift, top_drift))
    beyond = rng.between(-500, 500) / 4.pow(rng.below(4))
    bearing = Angle.from_millidegrees([-1, 1][rng.below(2)] * (60_000 + beyond))
    first = [bearing, degrees(rng.below(360))][rng.below(2)]
    check_estimate(edit craft, first, rng.below(seconds(20)), bearing, must_settle: false)
  }
}

test "no turn with a nearly full flywheel takes longer than its estimate" {
  (has_friction, heading, spin, drift, first, ticks, second) = each(
    (false, 2, 90, -1333, 20, 341, 0),
    (false, 165, -87, -1101, 210, 21, 140),
    (false, 79, 89, -18372, 190, 145, 290),
    (true, 59, 83, 14812, 50, 1877, 240),
  )
  var craft = launch(Rig { ..desk, has_friction }, heading, spin, drift: drift)
  check_estimate(edit craft, degrees(first), ticks, degrees(second))
}
