import random
import ./agenda { Agenda }
import ./craft { Craft }
import ./every_tick { compare_with_every_tick }
import ./fixtures { parse }
import ./flight { Outcome }
import ./planner { Window, could_cost, should_give_way, spends_its_charge }

// The plain version, with no scouts and no tape.
fn plain_fly(mission: Mission, report: fn(Event, Satellite)) -> Satellite {
  craft = Craft(mission.rig, mission.heading, mission.spin, mission.charge)
  var satellite = Satellite(craft, mission.drift)
  var agenda = Agenda(mission)
  var waiting = List<Window>()
  var visit: (Window, Int)? = none
  loop {
    window = agenda.most_urgent(mission, satellite.now) else {
      satellite.rest(agenda.next_due() else break, mission.reserve)
      continue
    }

    next_due = agenda.next_due(window.is_must)
    if waiting.has(window) {
      satellite.rest(next_due else panic("there's a later window"), mission.reserve)
      continue
    }

    if visit is some((in_hand, until)) and in_hand == window and satellite.now < until {
      satellite.rest(min(until, next_due else until), mission.reserve)
      continue
    }

    outcome: Outcome = match planner.decide(satellite, window, mission.reserve) {
      :skip(obstacle) => :skipped(obstacle)
      :shoot(job)
          if not window.is_must
            and agenda.next_window(mission, only_musts: true) is some(next_must)
            and ((agenda.first_deadline() is some(deadline) and could_cost(job, deadline))
              or spends_its_charge(satellite, job, next_must, mission.reserve)) => {
        report(:move(window, :give_way), satellite)
        waiting.push(window)
        continue
      }
      :shoot(job)
          if agenda.next_window(mission, window.is_must) is some(later)
            and should_give_way(job, window, later) => {
        report(:move(window, :give_way), satellite)
        satellite.rest(next_due else panic("there's a later window"), mission.reserve)
        continue
      }
      :shoot(job) => {
        report(:move(window, :turn), satellite)
        visit = none
        match satellite.photograph(job) {
          :picture(taken) => :picture(taken)
          :strayed(taken) => :strayed(taken)
          :unsettled => continue
        }
      }
      :visit_lamp(errand, until) => {
        report(:move(window, :visit_lamp(errand)), satellite)
        visit = (window, until)
        continue
      }
    }

    report(:outcome(window, outcome), satellite)
    agenda.finish_most_urgent(mission)
    if window.is_must { waiting.clear() }
  }

  satellite.rest(mission.length, mission.reserve)
  satellite
}

// Two hours of repeating and one-off targets, after the given lines.
fn busy_mission(edit rng: random.Rng, setup: Str, has_musts: Bool = false) -> Mission {
  var text = "run for=2h\n{setup}\n"
  for index in 0..60 {
    (opens, repeat) = if index < 20 {
      (rng.below(300), "every={200 + rng.below(900)}s")
    } else {
      (rng.below(7200), "")
    }

    text.add(
      "target t at={rng.below(360)} from={opens}s to={opens + 15 + rng.below(165)}s {repeat}"
    )
    if has_musts and rng.below(3) == 0 { text.add(" must=on") }
    text.add(" exposure={1 + rng.below(9)}s tolerance=0.{1 + rng.below(9)}\n")
  }

  parse(text) catch _ { panic("it's a valid mission") }
}

fn compare_with_plain(mission: Mission, crew: Crew) {
  var events = List<(Event, Snapshot)>(), plain_events = List<(Event, Snapshot)>()
  end = fly(mission, crew, (event, satellite) => events.push((event, satellite.snapshot())))
  plain_end =
    plain_fly(mission, (event, satellite) => plain_events.push((event, satellite.snapshot())))
  expect events == plain_events
  expect end.snapshot() == plain_end.snapshot()
}

const setups = [
  "lamp at=180 watts=1.5",
  "lamp at=30 watts=0.9\nbattery joules=100",
  "lamp at=0 watts=3\ncraft fans=off drift=-10",
  "lamp at=0 watts=3\ncraft fans=off friction=off spin=70",
  "lamp at=0 watts=2\ncraft heading=20 spin=-500 friction=off",
  "lamp at=0 watts=0.1",
  "lamp at=180 watts=2\neclipse from=5m to=20m",
]

test "scouts change no event and no state" (seed: u32) {
  var rng = random.new(seed)
  crew = Crew {
    scouts: 1 + rng.below(3),
    solo_steps: 1 + rng.below(20),
    tape_size: 1 + rng.below(60),
  }

  compare_with_plain(
    busy_mission(edit rng, setups[rng.below(setups.size)], each(false, true)),
    crew,
  )
}

test "windows that are lost before the first tick don't start the scouts" {
  mission = parse("""
    run for=10m
    lamp at=0
    {"target short at=90 to=0.5s\n".repeat(5)}
    target later at=90 from=1m to=2m every=1m
    """)
  compare_with_plain(mission, Crew { scouts: 2, solo_steps: 2, tape_size: 1000 })
}

// A tape that was never of use would only make the program slow, so no other test would notice it.
test "most of a tape is replayed, though its scout guessed wrong" {
  var rng = random.new(1)
  mission = busy_mission(edit rng, "lamp at=180 watts=2")
  var flight = Flight(mission), scout = Flight(mission)
  flight.fly_steps(mission, 10, (_, _) => {})
  scout_stretch(edit scout, mission, flight.satellite.snapshot(), 60_000, mission.length, 1000)
  var tape = copy scout.satellite.tape
  flight.play(mission, edit tape, mission.length, (_, _) => {})
  expect tape.searches > 300 and 3 * tape.replays > 2 * tape.searches
}

fn pick(edit rng: random.Rng, choices: [Str]) -> Text { choices[rng.below(choices.size)] }

fn random_crew(edit rng: random.Rng) -> Crew {
  Crew { scouts: 1 + rng.below(3), solo_steps: 1 + rng.below(8), tape_size: 1 + rng.below(20) }
}

// Multiples of 30 degrees lie on the edges of the sun sensor's view, and of the panel's.
fn random_degrees(edit rng: random.Rng) -> Text {
  pick(edit rng, ["{30 * rng.below(12)}", "{rng.between(-359, 359)}.{rng.below(1000)}"])
}

// Every setting is drawn. `scale` stretches the times and the battery, and is 1 for 20 minutes.
fn random_mission(
  edit rng: random.Rng,
  scale: Int,
  eclipse: Str = "",
  has_musts: Bool = false,
) -> Mission {
  watts = pick(edit rng, ["1", "2.2", "5", "0.{1 + rng.below(999)}", "{1 + rng.below(1000)}"])
  joules = scale * [300, 300, 1 + rng.below(100)][rng.below(3)]
  spin = pick(edit rng, ["0", "0", "0", "{rng.between(-95, 95)}", "{rng.between(-720, 720)}"])
  drift = pick(edit rng, ["0", "0.5", "-0.002", "-10", "{rng.between(-9, 9)}.{rng.below(1000)}"])
  var text = """
    run for={scale * (600 + rng.below(600))}s
    lamp at={random_degrees(edit rng)} watts={watts}
    battery joules={joules} charge={min(rng.below(200), 100)} reserve={max(rng.between(-9, 50), 0)}
    craft heading={random_degrees(edit rng)} spin={spin} drift={drift}
    """
  for switch in ["fans", "friction"] { text.add(" {switch}={pick(edit rng, ["on", "on", "off"])}") }

  for _ in 0..1 + rng.below(10) {
    (opens, span) = (scale * rng.below(300), scale * (1 + rng.below(120)))
    exposure = pick(edit rng, ["0.01", "{1 + rng.below(5)}", "{1 + rng.below(40 * scale)}"])
    text.add("\ntarget t at={random_degrees(edit rng)} from={opens}s to={opens + span}s")
    text.add(" exposure={exposure}s tolerance={pick(edit rng, ["0.001", "0.1", "1", "90"])}")
    if has_musts and rng.below(2) == 0 { text.add(" must=on") }
    if rng.below(4) > 0 {
      text.add(" every={span + scale * max(rng.between(-50, 200), 0)}s")
    }
  }

  parse("{text}\n{eclipse}") catch _ { panic("it's a valid mission") }
}

// From a flicker to a few minutes, at a scale of 1.
fn random_eclipse(edit rng: random.Rng, scale: Int) -> Text {
  longest = scale * [1, 30, 200, 200][rng.below(4)]
  (from, duration) = (rng.below(2 * longest), 1 + rng.below(longest))
  line = "eclipse from={from}s to={from + duration}s"
  if rng.below(4) == 0 { line } else { "{line} every={duration + rng.below(2 * longest)}.01s" }
}

test "a drawn mission with eclipses is flown as it would be tick by tick" (seed: u32) {
  var rng = random.new(seed)
  (eclipse, crew) = (random_eclipse(edit rng, 1), random_crew(edit rng))
  _ = compare_with_every_tick(random_mission(edit rng, 1, eclipse), crew)
}

test "drawn missions of several hours with eclipses are flown as they would be tick by tick" {
  set_time_limit(120s)
  var rng = random.new(each(0..3))
  for _ in 0..6 {
    (eclipse, crew) = (random_eclipse(edit rng, 20), random_crew(edit rng))
    _ = compare_with_every_tick(random_mission(edit rng, 20, eclipse), crew)
  }
}

test "a drawn mission is flown as it would be tick by tick" (seed: u32) {
  var rng = random.new(seed)
  _ = compare_with_every_tick(random_mission(edit rng, 1), random_crew(edit rng))
}

test "a drawn mission with must-haves is flown as it would be tick by tick" (seed: u32) {
  var rng = random.new(seed)
  eclipse = if rng.below(2) == 0 { random_eclipse(edit rng, 1) } else { "" }
  mission = random_mission(edit rng, 1, eclipse, has_musts: true)
  _ = compare_with_every_tick(mission, random_crew(edit rng))
}

test "drawn missions of several hours have every kind of outcome, as they would tick by tick" {
  set_time_limit(120s)
  var rng = random.new(1), outcomes = List<Outcome>()
  for _ in 0..30 {
    outcomes += compare_with_every_tick(random_mission(edit rng, 20), random_crew(edit rng))
  }

  expect outcomes.any(outcome => outcome is :picture(_))
  expect outcomes.any(outcome => outcome is :strayed(_))
  expect outcomes.any(outcome => outcome is :skipped(:no_time))
  expect outcomes.any(outcome => outcome is :skipped(:reserve(_, _, _)))
  expect outcomes.any(outcome => outcome is :skipped(:wheel_too_fast))
}

test "an exposure of two days is as it would be tick by tick" {
  set_time_limit(120s)
  (at, craft, is_picture) = each(
    (20, "drift=10", true),                      // The lamp is in view.
    (180, "drift=0.002", true),                  // It drifts by six degrees.
    (180, "drift=-0.5", false),                  // It drifts until the lamp is in view.
    (100, "drift=-10 spin=60 fans=off", false),  // The flywheel is fast.
    // It's at the edge of the sensor's view.
    (61, "drift=10 spin=-40 fans=off friction=off", true),
  )
  mission = parse("""
    run for=4d
    lamp at=180 watts=0.6
    battery joules=500000
    craft {craft}
    target long at={at} exposure=2d tolerance=10
    target last at=90 from=3d23h
    """)
  outcomes = compare_with_every_tick(mission, Crew { scouts: 2, solo_steps: 1, tape_size: 1 })
  expect outcomes[0] is :picture(_) | :strayed(_) and (outcomes[0] is :picture(_)) == is_picture
}

test "a rest of three days is as it would be tick by tick" {
  set_time_limit(120s)
  (watts, battery, craft) = each(
    ("0.101", "joules=1000 charge=1", "spin=30"),            // It takes days to reach the reserve.
    ("0.099", "joules=200", "heading=90"),                   // It goes flat at the lamp.
    ("1", "charge=0", "heading=180 drift=10"),               // It's flat in the dark.
    ("0.5", "joules=5", "spin=-700 fans=off friction=off"),  // It tumbles, in and out of power.
  )
  mission = parse("""
    run for=3d
    lamp at=180 watts={watts}
    battery {battery}
    craft {craft}
    target last at=90 from=2d23h
    """)
  expect compare_with_every_tick(mission, Crew { scouts: 1, solo_steps: 1 }).size == 1
}
