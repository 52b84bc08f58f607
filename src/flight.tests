import random
import ./angle
import ./craft { Rig, top_wheel }
import ./every_tick { all_windows }
import ./fixtures { degrees, desk, mission_with, parse, seconds }
import ./satellite { Shot, top_drift }
import ./scouts { Crew }
import ./tape { Snapshot }
import ./targets { Target, Targets, ids_of }
import ./units { degree_per_second, joule }

const orbits = "eclipse from=55m to=90m every=90m"

// The times are in seconds, and the tolerance is one degree.
fn target(bearing: Int, opens: Int, closes: Int, exposure: Int = 2, period: Int? = none) -> Target {
  tolerance = angle.steps_in(1000)
  Target {
    name: "target",
    shot: Shot { bearing: degrees(bearing), tolerance, exposure: seconds(exposure) },
    opens: seconds(opens),
    closes: seconds(closes),
    period: period.map(whole => seconds(whole)),
  }
}

fn must(take ordinary: Target) -> Target { Target { ..ordinary, is_must: true } }

fn mission_of(length: Int, targets: [Target]) -> Mission {
  mission_with(seconds(length), Targets.of(targets))
}

fn with_only(base: Mission, only: Target) -> Mission {
  Mission { ..base, targets: Targets.of([only]) }
}

// These lines, and a lamp at 180 degrees.
fn under_lamp(lines: Str, lamp: Str = "watts=1") -> Mission { parse("lamp at=180 {lamp}\n{lines}") }

fn ten_minutes(lines: Str) -> Mission { under_lamp("run for=10m\n{lines}") }

// Up to five minutes of ordinary windows, with no eclipses.
fn random_short_mission(edit rng: random.Rng) -> Mission {
  var targets = List<Target>()
  for _ in 0..rng.below(8) {
    opens = rng.below(200)
    span = 1 + rng.below(60)
    period: Int? = if rng.below(2) == 0 { span + rng.below(90) } else { none }
    targets.push(target(rng.below(12) * 30, opens, opens + span, 1 + rng.below(12), period))
  }

  capacity = (1 + rng.below(150)) * joule
  Mission {
    ..mission_of(1 + rng.below(300), targets),
    rig: Rig {
      lamp: degrees(rng.below(360)),
      lamp_power: rng.below(3000),
      capacity,
      has_fans: rng.below(2) == 0,
      has_friction: rng.below(2) == 0,
    },
    spin: rng.below(2) * rng.between(-150, 150) * degree_per_second,
    drift: rng.between(-top_drift, top_drift),
    charge: rng.below(capacity + 1),
    reserve: rng.below(capacity / 2),
  }
}

// An event, its target's position in the mission, and the state when it was reported.
data Record { event: Event, position: Int, state: Snapshot }

// What a flight reported, in order.
data Records { all: List<Record> }

// Every test here flies its missions by this, and then asks about the records.
fn fly(mission: Mission) -> Records {
  var all = List<Record>()
  ids = ids_of(mission.targets)
  end = scouts.fly(mission, Crew { scouts: 0 }, (event, satellite) => {
    position = ids.find(event.window().target) else panic("it's a target")
    all.push(Record { event, position, state: satellite.snapshot() })
  })

  expect end.now == mission.length
  Records { all }
}

fn Records.events(self) -> List<Event> { @all.map(record => record.event) }
fn Records.must_events(self) -> List<Event> { @events().filter(event => event.window().is_must) }

// For a mission with one must-have.
fn Records.takes_must(self) -> Bool { @must_events().last() is some(:outcome(_, :picture(_))) }

// The record of a window's outcome.
data Settled { window: Window, outcome: Outcome, position: Int, state: Snapshot }

fn Records.settled(self) -> List<Settled> {
  @all.filter_map(record => {
    :outcome(window, outcome) = record.event else return none
    Settled { window, outcome, position: record.position, state: record.state }
  })
}

// For a mission with one window.
fn Records.only_settled(self) -> Settled {
  settled = @settled()
  expect settled.size == 1
  settled[0]
}

fn Records.outcome(self) -> Outcome { @only_settled().outcome }

// The minute is that in which the outcome was reported.
fn Records.outcome_and_minute(self) -> (Outcome, Int) {
  Settled { outcome, state, .. } = @only_settled()
  (outcome, state.now / seconds(60))
}

// Each outcome in order, as its target's position and whether it was a picture.
fn Records.results(self) -> List<(Int, Bool)> {
  @settled().map(settled => (settled.position, settled.outcome is :picture(_)))
}

expect fly(mission_of(60, [])).results() == []

test "the window that closes first goes first, and a tie goes to the first that's listed" {
  targets = [target(10, 0, 90), target(20, 0, 90), target(30, 0, 40)]
  expect fly(mission_of(90, targets)).results() == [(2, true), (0, true), (1, true)]
}

test "must-haves go before ordinary windows, and in each kind the first to close goes first" {
  ordinary = [target(10, 0, 90), target(20, 0, 60), target(30, 0, 60)]
  targets =
    ordinary[..] + [must(target(40, 0, 200)), must(target(50, 0, 99)), must(target(60, 0, 99))]
  expect fly(mission_of(200, targets)).results() == [4, 5, 3, 1, 2, 0].map(index => (index, true))
}

test "the craft turns early for a window that's no longer than its exposure" {
  expect fly(mission_of(90, [target(180, 60, 62)])).results() == [(0, true)]
}

test "of two windows that clash, one is lost" {
  targets = [target(90, 30, 33), target(270, 30, 33)]
  expect fly(mission_of(90, targets)).results() == [(0, true), (1, false)]
}

test "a long exposure with time to spare gives way to a short window" {
  targets = [target(90, 0, 300, exposure: 40), target(270, 30, 35)]
  expect fly(mission_of(300, targets)).results() == [(1, true), (0, true)]
}

test "a long exposure doesn't give way if that would lose it" {
  targets = [target(90, 0, 60, exposure: 40), target(270, 30, 35)]
  expect fly(mission_of(300, targets)).results() == [(0, true), (1, false)]
}

test "nothing waits for a far-off window that's shorter than its exposure" {
  hopeless = target(20, 3300, 3420, exposure: 3600)
  targets = [hopeless] + List.filled(4, target(90, 0, 3600, exposure: 60))
  expect fly(mission_of(3600, targets)).results()
    == [(1, true), (2, true), (3, true), (4, true), (0, false)]
}

test "a window that's shorter than its exposure doesn't hide a short one just behind it" {
  targets = [target(90, 0, 300, exposure: 40), target(20, 30, 31), target(270, 32, 37)]
  expect fly(mission_of(300, targets)).results() == [(1, false), (2, true), (0, true)]
}

test "a stream of short windows doesn't hold up the others for good" {
  targets = [target(90, 0, 600, exposure: 40), target(20, 0, 600), target(0, 20, 25, period: 30)]
  expect fly(mission_of(600, targets)).results().has((0, true))
  expect fly(mission_of(600, targets)).results().has((1, true))
}

test "a must-have doesn't give way to an ordinary window" {
  targets = [must(target(90, 0, 300, exposure: 40)), target(270, 30, 35)]
  expect fly(mission_of(300, targets)).results() == [(0, true), (1, false)]
}

test "a must-have gives way to another, even if an ordinary window opens first" {
  targets = [must(target(90, 0, 300, exposure: 40)), target(0, 20, 300), must(target(270, 30, 35))]
  expect fly(mission_of(300, targets)).results() == [(2, true), (0, true), (1, true)]
}

test "a must-have doesn't give way to another if that would lose it" {
  targets = [must(target(90, 0, 60, exposure: 40)), must(target(270, 30, 35))]
  expect fly(mission_of(300, targets)).results() == [(0, true), (1, false)]
}

test "an ordinary window that comes up doesn't end a must-have's wait for another" {
  // The second gives way at 60 s. By 105 s it's past the middle of its window, and no longer would.
  musts = [target(0, 0, 60, exposure: 60), target(0, 0, 200, exposure: 60), target(0, 120, 125)]
  targets = musts.map(first => must(first)) + [target(0, 117, 300)]
  expect fly(mission_of(300, targets)).results() == [(0, true), (2, true), (1, true), (3, true)]
}

test "an ordinary picture waits for each repeat of a must-have, until there's room for it" {
  targets = [target(90, 0, 300, exposure: 60), must(target(0, 20, 25, period: 50))]
  expect fly(mission_of(260, targets)).results() == List.filled(5, (1, true)) + [(0, false)]
  roomier = [targets[0], must(target(0, 20, 25, period: 150))]
  expect fly(mission_of(260, roomier)).results() == [(1, true), (0, true), (1, true)]
}

test "nothing waits for a far-off must-have that's shorter than its exposure" {
  targets = [must(target(20, 3300, 3420, exposure: 3600)), target(90, 0, 100, exposure: 60)]
  expect fly(mission_of(3600, targets)).results() == [(1, true), (0, false)]
}

test "a window repeats until the run ends, which may cut the last one short" {
  targets = [target(90, 20, 30, period: 60)]
  expect fly(mission_of(140, targets)).results() == [(0, true), (0, true)]
  expect fly(mission_of(141, targets)).results() == [(0, true), (0, true), (0, false)]
}

test "a small battery pays for many pictures, by recharging between them" {
  small = Mission { ..mission_of(900, List.filled(12, target(150, 0, 900))), charge: 60 * joule }
  expect fly(small).results() == List.filled_by(12, index => (index, true))
}

test "circling the room fills the flywheel, unless there are fans" {
  laps = List.filled_by(3, i => target(120 * i, 12 * i, 12 * i + 30, exposure: 1, period: 36))
  base = Mission { ..mission_of(1200, laps), rig: Rig { ..desk, lamp_power: 5000 } }
  has_fans = each(false, true)
  outcomes = fly(Mission { ..base, rig: Rig { ..base.rig, has_fans } }).settled()
  expect outcomes.all(settled => settled.outcome is not :skipped(:wheel_too_fast)) == has_fans
}

test "a craft that's set down spinning stops, and then takes its picture" {
  (spin, has_fans, closes) = each((80, false, 600), (120, false, 600), (100, true, 40))
  mission = Mission {
    ..mission_of(600, [target(90, 0, closes)]),
    rig: Rig { ..desk, has_fans },
    spin: spin * degree_per_second,
  }

  expect fly(mission).results() == [(0, true)]
}

test "opening a window earlier doesn't lose it, unless the flywheel is really at its top speed" {
  var rng = random.new(each(0..4)), pictures = 0
  for _ in 0..50 {
    base = Mission {
      ..mission_of(300, []),
      rig: Rig { ..desk, has_fans: rng.below(2) == 0, has_friction: rng.below(4) > 0 },
      heading: degrees(rng.below(360)),
      spin: rng.between(-150, 150) * degree_per_second,
    }

    (bearing, opens) = (rng.below(360), 30 + rng.below(200))
    if fly(with_only(base, target(bearing, opens, 300))).outcome() is not :picture(_) { continue }
    Settled { outcome, state, .. } = fly(with_only(base, target(bearing, 0, 300))).only_settled()
    expect outcome is :picture(_) or (state.momentum - state.rate).abs() == top_wheel
    pictures += 1
  }

  expect pictures > 25
}

test "no speed of the flywheel loses a window that has half a minute to spare" {
  var rng = random.new(each(0..4)), pictures = 0
  for _ in 0..150 {
    spin = [rng.below(70), rng.between(70, 95), rng.between(95, 300)][rng.below(3)]
    base = Mission {
      ..mission_of(600, []),
      rig: Rig { ..desk, has_fans: rng.below(2) == 0, has_friction: rng.below(4) > 0 },
      heading: degrees(rng.below(360)),
      spin: [-1, 1][rng.below(2)] * spin * degree_per_second,
      charge: [300, rng.between(10, 90)][rng.below(2)] * joule,
    }

    (bearing, opens, is_must) = (rng.below(360), 15 + rng.below(250), rng.below(2) == 0)
    :picture(taken) = fly(with_only(base, target(bearing, opens, 500))).outcome() else continue
    earlier = target(bearing, rng.below(opens), taken.start / seconds(1) + 32)
    expect fly(with_only(base, Target { ..earlier, is_must })).outcome() is :picture(_)
    pictures += 1
  }

  expect pictures > 80
}

test "a window that waiting can't save doesn't hold up the rest for a fast flywheel" {
  (craft, hopeless) = each(
    ("spin=80", "at=90 exposure=3m"),  // The battery is too small.
    ("spin=89 fans=off", "at=90 exposure=3m"),
    ("spin=89 fans=off", "at=270 from=1m"),  // The flywheel stays too fast.
    ("spin=89 fans=off friction=off", "at=270"),
  )
  mission = parse("""
    run for=1h
    lamp at=180
    craft {craft}
    target hopeless {hopeless} must=on
    target door at=0 from=3m to=4m
    """)
  expect fly(mission).results() == [(0, false), (1, true)]
}

test "a target just outside the sun sensor's view is shot, and doesn't hold up the rest" {
  mission = parse("""
    run for=1h
    lamp at=180
    craft drift=3
    target door at=60.002
    target shelf at=10
    """)
  expect fly(mission).results() == [(0, true), (1, true)]
}

test "after a long exposure in the dark, the gyro is corrected for a target that's barely in view" {
  mission = parse("""
    run for=1h
    lamp at=180
    battery joules=1000
    craft drift=-0.5
    target dark at=170 exposure=3m tolerance=5
    target door at=60
    """)
  expect fly(mission).results() == [(0, true), (1, true)]
}

test "with time to spare, no drift spoils a picture that's in the sun sensor's view" {
  var rng = random.new(each(0..4))
  for _ in 0..25 {
    dark = target(rng.between(90, 270), 0, 400, exposure: 1 + rng.below(300))
    mission = Mission {
      ..mission_of(600, [dark, target(rng.between(-60, 60), 0, 600)]),
      rig: Rig { ..desk, capacity: 1000 * joule },
      charge: 1000 * joule,
      drift: rng.between(-top_drift, top_drift),
    }

    expect fly(mission).results().last() == (1, true)
  }
}

test "a picture waits through as many eclipses as it takes, if its window is long enough" {
  // Each orbit gains about 118 J, and 1,000 J are needed.
  setup =
    "run for=2d\n{orbits}\nbattery joules=2000 charge=1\ntarget far at=90 exposure=5m tolerance=5"
  expect fly(under_lamp("{setup} to=13h", "watts=0.2")).outcome_and_minute()
    is (:picture(_), 720..=750)
  expect fly(under_lamp("{setup} to=12h", "watts=0.2")).outcome_and_minute()
    is (:skipped(:reserve(_, _, _)), 0)
}

test "a picture that no eclipse leaves enough for waits until the last is over" {
  setup = "{orbits}\nbattery joules=200\ntarget door at=0 from=61m"
  expect fly(under_lamp("run for=9h50m\n{setup}", "watts=0.12")).outcome_and_minute()
    is (:picture(_), 540..=590)
  expect fly(under_lamp("run for=9h\n{setup}", "watts=0.12")).outcome_and_minute()
    is (:skipped(:reserve(_, _, _)), 60)
}

test "a window is lost at once if waiting can't pay for it" {
  (lamp, setup) = each(
    ("watts=1", "battery joules=10"),                    // The battery is too small.
    ("watts=0.1", "battery charge=50"),                  // The lamp is too dim.
    ("watts=0.164", "battery joules=1000 charge=10"),    // The motor takes all that an orbit gains.
    ("watts=1", "battery charge=0\ncraft heading=180"),  // The panel faces away.
  )
  lines = "run for=61d\n{orbits}\n{setup}\ntarget door at=0 from=61m to=60d exposure=2m"
  expect fly(under_lamp(lines, lamp)).outcome_and_minute() is (:skipped(:reserve(_, _, _)), 60)
}

test "a craft that's just short of charge in an eclipse doesn't wait a tick at a time" {
  // The smallest of these batteries can't pay for the picture, and the largest can.
  closes = each("30m", "40m")
  for joules in 2850..3050 {
    mission = parse("""
      run for=2h
      lamp at=180
      eclipse from=0 to=35m
      battery joules={joules / 10}.{joules % 10} reserve=25
      target door at=90 from=20m to={closes} tolerance=20
      """)
    expect fly(mission).events().count(event => event is :move(_, :visit_lamp(:wait_for_lamp))) <= 2
  }
}

test "a flickering lamp still charges the battery for a picture" {
  flicker = each("to=0.01s every=0.02s", "to=1s every=2s", "to=10s every=20s")
  lines = "run for=4m\neclipse {flicker}\nbattery charge=0\ntarget door at=90"
  expect fly(under_lamp(lines)).outcome() is :picture(_)
}

test "a picture only waits for the lamp if the drift may spoil it, and waiting would help" {
  // The gyro drifts half a degree a minute.
  (settings, is_picture, minute) = each(
    ("at=0 from=56m", true, 56),
    ("at=0 from=58m", true, 90),
    ("at=180 from=58m", true, 90),
    ("at=0 from=58m tolerance=2", true, 58),
    ("at=0 from=58m to=90m", false, 58),         // The lamp is back too late.
    ("at=180 from=58m exposure=3m", false, 61),  // It would stray after a fix too.
    ("at=0 from=54m exposure=2m", true, 56),
    ("at=0 from=54m exposure=4m", true, 94),     // It would run too far into the dark.
    ("at=0 from=54m exposure=60m", false, 114),  // No light lasts long enough.
  )
  lines = "run for=6h\n{orbits}\nbattery joules=100000\ntarget t {settings}"
  (outcome, reported) = fly(under_lamp(lines)).outcome_and_minute()
  expect outcome is :picture(_) | :strayed(_) and (outcome is :picture(_)) == is_picture
  expect reported == minute
}

test "a craft that has drifted right away from the lamp finds it again for a picture" {
  setup = "craft drift={each(-10, -3, 2, 5)}\nbattery joules=1000"
  lines = "run for=2h\n{orbits}\n{setup}\ntarget t at={each(0, 120)} from=80m"
  expect fly(under_lamp(lines)).outcome_and_minute() is (:picture(_), 90)
}

test "in a mission with eclipses, opening a window earlier doesn't lose it" {
  var rng = random.new(each(0..4)), pictures = 0
  for _ in 0..50 {
    (dark, light) = (1 + rng.below(35), 2 + rng.below(55))
    lamp = "watts=0.{rng.between(150, 999)}"
    lines = """
      run for=12h
      eclipse from={light}m to={light + dark}m every={light + dark}m
      battery joules={rng.between(50, 600)} charge={rng.below(101)}
      target t at={rng.below(360)} exposure={1 + rng.below(90)}s to=10h
      """
    opens = rng.below(300)
    if fly(under_lamp("{lines} from={opens + rng.below(300)}m", lamp)).outcome()
        is not :picture(_) {
      continue
    }

    expect fly(under_lamp("{lines} from={opens}m", lamp)).outcome() is :picture(_)
    pictures += 1
  }

  expect pictures > 20
}

test "a must-have goes to the lamp first if there's time, and otherwise straight there" {
  dark = "battery joules=1000\ntarget dark at=160 from=30s to=2m30s exposure=2m tolerance=5"
  expect fly(ten_minutes("{dark}\ntarget comet at=250 from=2m42s to=4m must=on")).must_events()
    is [:move(_, :visit_lamp(:fix_heading)), :move(_, :turn), :outcome(_, :picture(_))]
  expect fly(ten_minutes("{dark}\ntarget comet at=160 from=2m42s to=2m44s must=on")).must_events()
    is [:move(_, :turn), :outcome(_, :strayed(_))]
}

test "a must-have skips the lamp if the way there would leave the flywheel too full" {
  mission = ten_minutes("""
    battery joules=1000
    craft spin=87 heading=150 fans=off
    target dark at=160 from=30s to=2m40s exposure=2m tolerance=5
    target comet at=250 from=2m42s to=3m must=on
    """)
  expect fly(mission).must_events() is [:move(_, :turn), :outcome(_, :strayed(_))]
}

test "a must-have recharges if it can, and never uses the reserve" {
  setup = "battery charge=21\ntarget comet at=90 exposure=10s must=on"
  expect fly(ten_minutes("{setup} to=2m")).must_events()
    is [:move(_, :visit_lamp(:recharge)), :move(_, :turn), :outcome(_, :picture(_))]
  expect fly(ten_minutes("{setup} to=20s")).must_events()
    is [:outcome(_, :skipped(:reserve(_, _, _)))]
}

test "a must-have doesn't use the charge that the rest of an eclipse needs" {
  setup = "eclipse to=10m\nbattery charge=41\ntarget comet at=0 exposure=10s must=on"
  expect fly(ten_minutes(setup)).must_events() is [:outcome(_, :skipped(:reserve(_, _, _)))]
}

test "no ordinary window is shot while a must-have recharges, or interrupts it" {
  targets = [must(target(90, 0, 300, exposure: 40)), target(0, 30, 35)]
  mission = Mission { ..mission_of(300, targets), charge: 70 * joule }
  expect fly(mission).results() == [(0, true), (1, false)]
  interrupted = ten_minutes("""
    battery charge=23
    target comet at=90 exposure=40s must=on
    target door at=0 from=30s to=35s
    """)
  expect fly(interrupted).must_events()
    is [:move(_, :visit_lamp(:recharge)), :move(_, :turn), :outcome(_, :picture(_))]
}

test "every window is reported once, and pictures keep to their windows and the reserve" {
  var rng = random.new(each(0..4)), pictures = 0
  for _ in 0..50 {
    mission = random_short_mission(edit rng)
    var reported = List<Window>(), shutter_closed = 0
    for settled in fly(mission).settled() {
      Settled { window, outcome, state, .. } = settled
      reported.push(window)
      :picture(taken) = outcome else continue
      shot = mission.targets.get(window.target).shot
      expect taken.start >= max(window.opens, shutter_closed)
      shutter_closed = taken.start + shot.exposure
      expect shutter_closed <= window.closes
      expect state.heading.distance_to(shot.bearing) <= shot.tolerance
      expect state.charge >= mission.reserve
      pictures += 1
    }

    expect reported.sorted_by(window => (window.target, window.opens)) == all_windows(mission)
  }

  expect pictures > 30
}

test "with time and charge for it, no ordinary window costs a must-have its picture" (seed: u32) {
  var rng = random.new(seed), targets = List<Target>()
  for _ in 0..rng.below(12) {
    (opens, span) = (rng.below(200), 1 + rng.below(120))
    targets.push(
      target(rng.below(360), opens, opens + span, 1 + rng.below(60), span + rng.below(90))
    )
  }

  (opens, exposure) = (15 + rng.below(100), 1 + rng.below(20))
  targets.push(must(target(rng.below(360), opens, opens + exposure + rng.below(20), exposure, 200)))
  mission = Mission {
    ..mission_of(600, targets),
    rig: Rig { ..desk, capacity: 2000 * joule },
    charge: 2000 * joule,
  }

  expect fly(mission).results().count(seen => seen == (targets.size - 1, true)) == 3
}

test "windows that come up and wait their turn change nothing for those ahead of them" {
  var rng = random.new(each(0..4)), reasons = List<VisitReason>()
  for _ in 0..100 {
    are_musts = rng.below(2) == 0
    var text = """
      run for=10m
      lamp at=180
      battery charge={[100, rng.below(40)][rng.below(2)]}
      craft spin={rng.below(2) * rng.between(-150, 150)}
      {["", "eclipse from={rng.below(40)}s to={40 + rng.below(60)}s"][rng.below(2)]}
      """
    for opens in [0, 20] {
      text.add("\ntarget ahead at={rng.below(360)} from={opens}s to={40 + rng.below(100)}s")
      text.add(" exposure={1 + rng.below(20)}s tolerance=0.{1 + rng.below(4)}")
      if are_musts { text.add(" must=on") }
    }

    alone = fly(parse(text)).all
    for _ in 0..1 + rng.below(8) {
      text.add("\ntarget behind at={rng.below(360)} from={21 + rng.below(100)}s")
      if are_musts and rng.below(2) == 0 { text.add(" must=on") }
    }

    expect fly(parse(text)).all.filter(record => record.position < 2) == alone
    for record in alone {
      if record.event is :move(_, :visit_lamp(reason)) { reasons.push_unique(reason) }
    }
  }

  expect reasons.size == VisitReason.all.size
}

test "a more urgent window that's lost as soon as it comes up doesn't change the plan" {
  mission = parse("""
    run for=10m
    lamp at=180
    target poster at=150 from=20s to=35s exposure=10s
    target comet at=270 from=36s to=66s exposure=20s tolerance=0.3
    target hopeless at=0 from=43s to=44s exposure=2s
    """)
  expect fly(mission).results() == [(0, true), (2, false), (1, true)]
}

test "no ordinary picture spends the charge that a must-have needs" {
  var rng = random.new(each(0..4)), affordable = 0
  for _ in 0..150 {
    (opens, exposure, dusk) = (60 + rng.below(400), 1 + rng.below(110), rng.below(500))
    closes = opens + exposure + 5 + rng.below(60)
    var text = """
      run for=15m
      lamp at=180 watts={["1", "0.{rng.between(100, 999)}", "0.0{rng.between(10, 99)}"][rng.below(3)]}
      battery charge={min(rng.between(30, 150), 100)}
      craft spin={rng.below(2) * rng.between(-40, 40)}
      {["", "eclipse from={dusk}s to={dusk + 1 + rng.below(400)}s"][rng.below(2)]}
      target comet at={rng.below(360)} from={opens}s to={closes}s exposure={exposure}s must=on
      """
    text.add(" tolerance=90")

    // Estimates are on the safe side, so this leaves out one that can barely be paid for.
    alone = parse(text)
    if not fly(Mission { ..alone, reserve: alone.reserve + 10 * joule }).takes_must() { continue }

    for _ in 0..1 + rng.below(8) {
      text.add("\ntarget trifle at={rng.below(360)} from={rng.below(opens)}s")
      text.add(" exposure={1 + rng.below([5, 100][rng.below(2)])}s")
    }

    expect fly(parse(text)).takes_must()
    affordable += 1
  }

  expect affordable > 50
}

test "a must-have that leaves time to recharge holds no ordinary picture back" (seed: u32) {
  var rng = random.new(seed)
  ordinary = List.filled_by(6, _ => target(rng.below(360), 0, 300, exposure: 1 + rng.below(100)))
  comet = must(target(rng.below(360), 320, 720, exposure: 1 + rng.below(100)))
  expect fly(mission_of(720, ordinary + [comet])).results()
    == fly(mission_of(720, ordinary)).results() + [(6, true)]
}

test "the time to recharge allows for a must-have that comes up on the way to the lamp" {
  mission = parse("""
    run for=10m
    lamp at=180 watts=3
    battery joules=40
    eclipse from=125s to=396s
    craft drift=-3
    target comet at=131 from=37s to=54s exposure=10s tolerance=90 must=on
    target trifle at=168 from=20s exposure=2s
    """)
  expect fly(mission).takes_must()
}

test "an ordinary picture ends 11.78 s before the last start of every must-have that's left" {
  var rng = random.new(each(0..4)), pictures = 0
  for _ in 0..50 {
    var targets = List<Target>()
    for _ in 0..2 + rng.below(10) {
      (opens, span) = (rng.below(300), 1 + rng.below([20, 300][rng.below(2)]))
      drawn = target(rng.below(360), opens, opens + span, 1 + rng.below(5), span + rng.below(400))
      targets.push(must(drawn))
    }

    targets += List.filled_by(6, _ => target(0, rng.below(300), 900, exposure: 1 + rng.below(60)))
    mission = mission_of(900, targets)
    var left = all_windows(mission).filter(window => window.is_must)
    for settled in fly(mission).settled() {
      Settled { window, outcome, state, .. } = settled
      left.retain(other => other != window)
      if window.is_must or outcome is :skipped(_) { continue }
      expect left.all(comet => {
        state.now + 1178 <= max(comet.closes - comet.shot.exposure, comet.opens)
      })

      pictures += 1
    }
  }

  expect pictures > 100
}
