import random
import ./eclipses { Schedule, no_eclipses, only_once }
import ./fixtures { degrees, desk }
import ./units { longest_time }

// The plain version follows the battery through every tick, and lists each time that would do.
fn plain_departures(forecast: Forecast) -> List<Int> {
  Forecast { rig, shot, .. } = forecast
  Schedule { start, duration, period, cutoff } = rig.eclipses
  var charge = forecast.on_arrival, times = List<Int>()
  for time in forecast.arrival..=forecast.latest {
    needed = forecast.needed + eclipse_energy(rig, shot.bearing, time + forecast.duration)
    if time >= forecast.earliest and charge >= needed { times.push(time) }
    is_out = start <= time < cutoff and (time - start) % period < duration
    charge += (if is_out { 0 } else { rig.lamp_power }) - electronics_power
    charge = charge.clamp(0, rig.capacity)
  }

  times
}

// Its orbits are short, and its lamp is often near the one that just makes up for the eclipses.
fn random_forecast(edit rng: random.Rng) -> Forecast {
  (dark, light) = (1 + rng.below(100), 1 + rng.below(300))
  period = if rng.below(8) == 0 { only_once } else { dark + light }
  eclipses = Schedule {
    start: rng.below(600),
    duration: dark,
    period,
    cutoff: 1000 + rng.below(3000),
  }

  break_even = electronics_power * (dark + light) / light
  lamp_power = [rng.below(110), rng.below(1000), break_even + rng.between(-3, 20)][rng.below(3)]
  capacity = 1 + rng.below(30_000)
  (arrival, duration) = (rng.below(700), rng.below([10, 700][rng.below(2)]))
  Forecast {
    rig: Rig { ..desk, lamp_power, capacity, eclipses },
    drift: 0,
    arrival,
    on_arrival: rng.below(capacity + 1),
    shot: Shot { bearing: degrees(rng.below(3)), tolerance: 0, exposure: 0 },
    duration,
    needed: 1 + rng.below(capacity),
    earliest: arrival + rng.below([1, 200][rng.below(2)]),
    latest: eclipses.cutoff - duration - rng.below([1, 1000][rng.below(2)]),
  }
}

test "a departure is found just when following the battery tick by tick would find one" {
  var rng = random.new(each(0..8)), long_waits = 0
  for _ in 0..1000 {
    forecast = random_forecast(edit rng)
    times = plain_departures(forecast)
    first = times.first() else {
      expect forecast.departure() is none
      continue
    }

    expect forecast.departure() is some(time) and times.has(time)
    schedule = forecast.rig.eclipses
    if schedule.spell_at(first) == schedule.spell_at(forecast.earliest) {
      expect forecast.departure() == first
    }

    if first > forecast.earliest + 3 * schedule.period { long_waits += 1 }
  }

  expect long_waits > 20
}

test "with no eclipses, the departure without a search is the first that there is" {
  var rng = random.new(1), waits = 0
  for _ in 0..1000 {
    var forecast = random_forecast(edit rng)
    forecast.rig.eclipses = no_eclipses
    departure = forecast.departure_in_lasting_light()
    if forecast.rig.lamp_power >= electronics_power {
      expect departure == plain_departures(forecast).first()
    } else {
      is_ready = forecast.on_arrival >= forecast.needed and forecast.earliest <= forecast.latest
      expect departure == if is_ready { forecast.earliest } else { none }
    }

    if departure is some(time) and time > forecast.earliest { waits += 1 }
  }

  expect waits > 100
}

test "a century of flickering is looked through at once" {
  // Each two ticks gain one milliwatt-tick, or none.
  (lamp_power, can_pay) = each((201, true), (200, false))
  eclipses = Schedule { start: 0, duration: 1, period: 2, cutoff: longest_time }
  forecast = Forecast {
    rig: Rig { ..desk, lamp_power, capacity: longest_time, eclipses },
    drift: 0,
    arrival: 1,
    on_arrival: 0,
    shot: Shot { bearing: degrees(0), tolerance: 0, exposure: 1 },
    duration: 1,
    needed: longest_time / 3,
    earliest: 1,
    latest: longest_time - 1,
  }

  expect (forecast.departure() is not none) == can_pay
}
