import random
import ./agenda { Agenda }
import ./craft { Craft }
import ./fixtures { parse }
import ./flight { Outcome }
import ./giving_way { leaves_no_charge_for, leaves_no_time_for, should_yield_time_to }
import ./planner { Visit }
import ./windows { Window }

// The plain version, with no scouts and no tape.
fn plain_fly(mission: Mission, report: fn(Event, Satellite)) -> Satellite {
  craft = Craft(mission.rig, mission.heading, mission.spin, mission.charge)
  var satellite = Satellite(craft, mission.drift)
  var agenda = Agenda(mission)
  var waiting = List<Window>()
  var visit: (Window, Int)? = none
  loop {
    window = agenda.most_urgent(mission, satellite.now) else {
      satellite.rest(agenda.next_due() else break, mission.reserve)
      continue
    }

    next_due = agenda.next_due(window.is_must)
    if waiting.has(window) {
      satellite.rest(next_due else panic("there's a later window"), mission.reserve)
      continue
    }

    if visit is some((in_hand, until)) and in_hand == window and satellite.now < until {
      satellite.rest(min(until, next_due else until), mission.reserve)
      continue
    }

    outcome: Outcome = match planner.decide(satellite, window, mission.reserve) {
      :skip(obstacle) => :skipped(obstacle)
      :shoot(job)
          if not window.is_must
            and agenda.next_window(mission, only_musts: true) is some(next_must)
            and ((agenda.first_deadline() is some(deadline) and leaves_no_time_for(job, deadline))
              or leaves_no_charge_for(satellite, job, next_must, mission.reserve)) => {
        report(:move(window, :give_way), satellite)
        waiting.push(window)
        continue
      }
      :shoot(job)
          if agenda.next_window(mission, window.is_must) is some(later)
            and should_yield_time_to(job, window, later) => {
        report(:move(window, :give_way), satellite)
        satellite.rest(next_due else panic("there's a later window"), mission.reserve)
        continue
      }
      :shoot(job) => {
        report(:move(window, :turn), satellite)
        visit = none
        match satellite.photograph(job) {
          :picture(taken) => :picture(taken)
          :strayed(taken) => :strayed(taken)
          :unsettled => continue
        }
      }
      :visit_lamp(Visit { reason, until, .. }) => {
        report(:move(window, :visit_lamp(reason)), satellite)
        visit = (window, until)
        continue
      }
    }

    report(:outcome(window, outcome), satellite)
    agenda.finish_most_urgent(mission)
    if window.is_must { waiting.clear() }
  }

  satellite.rest(mission.length, mission.reserve)
  satellite
}

// Two hours of repeating and one-off targets, after the given lines.
fn busy_mission(edit rng: random.Rng, setup: Str, has_musts: Bool = false) -> Mission {
  var text = "run for=2h\n{setup}\n"
  for index in 0..60 {
    (opens, repeat) = if index < 20 {
      (rng.below(300), "every={200 + rng.below(900)}s")
    } else {
      (rng.below(7200), "")
    }

    text.add(
      "target t at={rng.below(360)} from={opens}s to={opens + 15 + rng.below(165)}s {repeat}"
    )
    if has_musts and rng.below(3) == 0 { text.add(" must=on") }
    text.add(" exposure={1 + rng.below(9)}s tolerance=0.{1 + rng.below(9)}\n")
  }

  parse(text) catch _ { panic("it's a valid mission") }
}

fn compare_with_no_scouts(mission: Mission, crew: Crew) {
  var events = List<(Event, Snapshot)>(), plain_events = List<(Event, Snapshot)>()
  end = fly(mission, crew, (event, satellite) => events.push((event, satellite.snapshot())))
  plain_end =
    plain_fly(mission, (event, satellite) => plain_events.push((event, satellite.snapshot())))
  expect events == plain_events
  expect end.snapshot() == plain_end.snapshot()
}

const setups = [
  "lamp at=180 watts=1.5",
  "lamp at=30 watts=0.9\nbattery joules=100",
  "lamp at=0 watts=3\ncraft fans=off drift=-10",
  "lamp at=0 watts=3\ncraft fans=off friction=off spin=70",
  "lamp at=0 watts=2\ncraft heading=20 spin=-500 friction=off",
  "lamp at=0 watts=0.1",
  "lamp at=180 watts=2\neclipse from=5m to=20m",
]

test "scouts change no event and no state" (seed: u32) {
  var rng = random.new(seed)
  crew = Crew {
    scouts: 1 + rng.below(3),
    solo_steps: 1 + rng.below(20),
    tape_size: 1 + rng.below(60),
  }

  compare_with_no_scouts(
    busy_mission(edit rng, setups[rng.below(setups.size)], each(false, true)),
    crew,
  )
}

test "windows that are lost before the first tick don't start the scouts" {
  mission = parse("""
    run for=10m
    lamp at=0
    {"target short at=90 to=0.5s\n".repeat(5)}
    target later at=90 from=1m to=2m every=1m
    """)
  compare_with_no_scouts(mission, Crew { scouts: 2, solo_steps: 2, tape_size: 1000 })
}

// A tape that was never of use would only make the program slow, so no other test would notice it.
test "most of a tape is replayed, though its scout guessed wrong" {
  var rng = random.new(1)
  mission = busy_mission(edit rng, "lamp at=180 watts=2")
  var flight = Flight(mission), scout = Flight(mission)
  flight.fly_steps(mission, 10, (_, _) => {})
  scout_stretch(edit scout, mission, flight.satellite.snapshot(), 60_000, mission.length, 1000)
  var tape = copy scout.satellite.tape
  flight.play(mission, edit tape, mission.length, (_, _) => {})
  expect tape.searches > 300 and 3 * tape.replays > 2 * tape.searches
}
