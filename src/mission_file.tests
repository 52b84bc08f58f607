import ./fixtures { degrees, desk, seconds }

const head = "run for=10m\nlamp at=180\n"

test "settings that are left out have defaults" {
  shot = Shot { bearing: degrees(90), tolerance: full_degree, exposure: seconds(1) }
  expect parse("{head}target door at=90") == Mission {
    length: seconds(600),
    rig: desk,
    heading: degrees(0),
    spin: 0,
    drift: degree_per_second / 120,
    charge: 300 * joule,
    reserve: 60 * joule,
    targets: Targets.of([Target { name: "door", shot, opens: 0, closes: longest_time }]),
  }
}

const full_degree = angle.full_turn / 360

test "every setting is read, in any order, among comments and blank lines" {
  text = """
    # A comment.
    target café every=2m to=1m from=30s tolerance=2 exposure=0.25s at=-90  # Another.

    craft friction=off fans=off drift=-6 spin=-2 heading=45
    battery reserve=12.5 charge=50 joules=80
    lamp watts=2.5 at=90
    run for=1h
    """
  shot = Shot { bearing: degrees(270), tolerance: angle.full_turn / 180, exposure: 25 }
  expect parse("\u{feff}" + text.replace("\n", each("\n", "\r\n"))) == Mission {
    length: seconds(3600),
    rig: Rig {
      lamp: degrees(90),
      lamp_power: 2500,
      capacity: 80 * joule,
      has_fans: false,
      has_friction: false,
    },
    heading: degrees(45),
    spin: -2 * degree_per_second,
    drift: -degree_per_second / 10,
    charge: 40 * joule,
    reserve: 10 * joule,
    targets: Targets.of([Target { name: "café", shot, opens: 3000, closes: 6000, period: 12_000 }]),
  }
}

test "a mistake is reported with its line" {
  (line, start) = each(
    ("moon at=3", "expected run, lamp, battery, craft or target"),
    ("lamp at=0", "there's already a lamp line"),
    ("craft fans", "expected KEY=VALUE"),
    ("craft fans=no", "fans= must be on or off"),
    ("craft spin=1 spin=2", "spin= is given twice"),
    ("craft spni=1", "spni= isn't a setting"),
    ("craft spin=720.001", "spin= must be a number from -720 to 720"),
    ("battery joules=0", "joules= must be a number from 0.001"),
    ("target", "a target needs a name"),
    ("target at=3", "a target needs a name"),
    ("target \u{1b}[2J at=3", "a target's name can't"),
    ("target a", "at= is missing"),
    ("target a at=3 from=5", "from= must be a time"),
    ("target a at=3 exposure=0", "exposure= must be more than 0"),
    ("target a at=3 from=5s to=5s", "the window must close after it opens"),
    ("target a at=3 every=1m", "to= is missing"),
    ("target a at=3 to=5s every=4s", "every= must be at least"),
    ("target a at=3 from=10m", "the window must open before the run ends"),
  )
  _ = parse(head + line) catch e {
    expect e.line == 3 and e.message.starts_with(start)
    return
  }

  panic("it was accepted")
}

expect parse("lamp at=0") fails Invalid { line: none, message: "a run line is needed" }
expect parse("run for=1s") fails Invalid { line: none, message: "a lamp line is needed" }
