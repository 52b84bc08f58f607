import ./angle
import ./craft { Craft, Rig }
import ./fixtures { degrees, desk, launch, seconds }
import ./satellite { Shot }
import ./units { joule }

const reserve = 60 * joule

// A two-second shot with a tolerance of one degree. The times are in seconds.
fn window_at(bearing: Int, opens: Int, closes: Int) -> Window {
  shot = Shot { bearing: degrees(bearing), tolerance: angle.steps_in(1000), exposure: seconds(2) }
  Window { target: 0, shot, opens: seconds(opens), closes: seconds(closes) }
}

test "a charged craft shoots if there's time to turn" {
  expect decide(launch(), window_at(90, 0, 8), reserve) is :shoot(_)
  expect decide(launch(), window_at(90, 0, 7), reserve) == :skip(:no_time)
  expect decide(launch(), window_at(0, 0, 2), reserve) is :shoot(_)
}

test "a cost may use everything above the reserve, and nothing more" {
  roomy = window_at(90, 0, 8)
  :shoot(job) = decide(launch(), roomy, reserve) else panic("a full battery is enough")
  window = Window { ..roomy, closes: job.latest + job.shot.exposure }  // no time to recharge
  price = cost(launch(), job)
  with_charge = Satellite(Craft(desk, degrees(0), 0, reserve + price), 0)
  expect decide(with_charge, window, reserve) == :shoot(job)
  expect decide(with_charge, window, reserve + 1) == :skip(:reserve(price, 0, price - 1))
}

test "one visit to the lamp charges enough, if the window is long enough for it" {
  var satellite = launch(heading: each(0, 90, 180), joules: 30)
  window = window_at(90, 0, 100)
  :visit_lamp(Visit { reason: :recharge, until, .. }) =
    decide(satellite, window, reserve) else panic("it should charge")
  satellite.rest(until, reserve)
  expect decide(satellite, window, reserve) is :shoot(_)
}

test "a target is skipped at once if waiting could never pay for it" {
  satellite = each(
    launch(Rig { ..desk, capacity: 65 * joule }, joules: 60),  // The battery is too small.
    launch(Rig { ..desk, lamp_power: 100 }, joules: 60),       // The lamp is too dim.
    launch(heading: 180, joules: 0),                           // It can't turn to the lamp.
  )
  expect decide(satellite, window_at(90, 0, 10_000), reserve) is :skip(:reserve(_, _, _))
}

test "a tumble is stopped first, which takes time, and fans or friction" {
  expect decide(launch(spin: 120), window_at(90, 0, 100), reserve)
    is :visit_lamp(Visit { reason: :shed, .. })
  expect decide(launch(spin: 120), window_at(90, 0, 30), reserve)
    is :visit_lamp(Visit { reason: :slow_down, .. })
  expect decide(launch(spin: 120), window_at(90, 0, 10), reserve) == :skip(:wheel_too_fast)

  fanless = launch(Rig { ..desk, has_fans: false }, spin: 120)
  expect decide(fanless, window_at(90, 0, 100), reserve)
    is :visit_lamp(Visit { reason: :slow_down, .. })

  unstoppable = launch(Rig { ..desk, has_fans: false, has_friction: false }, spin: 120)
  expect decide(unstoppable, window_at(90, 0, 100), reserve) == :skip(:wheel_too_fast)
}

test "after a long time in the dark, the craft looks at the lamp first if it has time" {
  var satellite = launch(heading: 180, drift: degree_per_second / 30)
  shot = Shot { ..window_at(180, 0, 0).shot, exposure: seconds(40) }
  _ = satellite.photograph(Job { shot, earliest: 0, latest: 0 })

  expect decide(satellite, window_at(170, 40, 100), reserve)
    is :visit_lamp(Visit { reason: :fix_heading, .. })
  expect decide(satellite, window_at(170, 40, 50), reserve) is :shoot(_)

  // The lamp will come into view on the way to this one.
  expect decide(satellite, window_at(30, 40, 100), reserve) is :shoot(_)
}
