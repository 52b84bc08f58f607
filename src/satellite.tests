import ./fixtures { degrees, desk, launch, seconds }
import ./units { wheel_rpm }

const millidegree = full_turn / 360_000

test "a turn settles on its bearing in the time that was allowed" (bearing: Angle) {
  var satellite = launch(Rig { ..desk, has_friction: each(false, true) })
  allowed = steering.travel_ticks(degrees(0).distance_to(bearing), steering.cruise_rate)
  expect satellite.aim(bearing, 0, allowed)
  expect satellite.craft.heading.distance_to(bearing) <= millidegree
}

test "a turn takes the short way across zero" {
  var satellite = launch(heading: 350)
  expect satellite.aim(degrees(10), 0, seconds(3))
}

test "a turn that's given too little time stops at its deadline" {
  var satellite = launch()
  expect not satellite.aim(degrees(180), 0, seconds(3))
  expect satellite.now == seconds(3)
}

test "a lap against friction leaves speed in the flywheel" {
  var satellite = launch()
  for bearing in [120, 240, 0] { expect satellite.aim(degrees(bearing), 0, seconds(60)) }
  expect -600 < satellite.craft.wheel / wheel_rpm < -570
}

test "the heading drifts in the dark, until the sun sensor sees the lamp again" {
  var satellite = launch(heading: 180, drift: degree_per_second / 60)
  expect satellite.aim(degrees(180), seconds(60), seconds(60))
  expect satellite.believed_heading.distance_to(degrees(180)) <= millidegree
  expect satellite.craft.heading.distance_to(degrees(179)) <= 2 * millidegree
  expect satellite.last_fix == 0

  expect satellite.aim(degrees(50), 0, seconds(80))
  expect satellite.craft.heading.distance_to(degrees(50)) <= millidegree
  expect satellite.last_fix == satellite.now
}
