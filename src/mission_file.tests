import sim
import ./fixtures { degrees, desk, eclipsed, parse, seconds }

const head = "run for=10m\nlamp at=180\n"

test "settings that are left out have defaults" {
  shot = Shot { bearing: degrees(90), tolerance: full_degree, exposure: seconds(1) }
  expect parse("{head}target door at=90") == Mission {
    length: seconds(600),
    rig: desk,
    heading: degrees(0),
    spin: 0,
    drift: degree_per_second / 120,
    charge: 300 * joule,
    reserve: 60 * joule,
    targets: Targets.of([Target { name: "door", shot, opens: 0, closes: longest_time }]),
  }
}

expect parse("{head}target door at=90 must=off") == parse("{head}target door at=90")

const full_degree = angle.full_turn / 360

test "every setting is read, in any order, among comments and blank lines" {
  text = """
    # A comment.
    target café every=2m to=1m from=30s tolerance=2 exposure=0.25s must=on at=-90  # Another.

    craft friction=off fans=off drift=-6 spin=-2 heading=45
    battery reserve=12.5 charge=50 joules=80
    lamp watts=2.5 at=90
    run for=1h
    """
  shot = Shot { bearing: degrees(270), tolerance: angle.full_turn / 180, exposure: 25 }
  expect parse("\u{feff}" + text.replace("\n", each("\n", "\r\n"))) == Mission {
    length: seconds(3600),
    rig: Rig {
      lamp: degrees(90),
      lamp_power: 2500,
      capacity: 80 * joule,
      has_fans: false,
      has_friction: false,
    },
    heading: degrees(45),
    spin: -2 * degree_per_second,
    drift: -degree_per_second / 10,
    charge: 40 * joule,
    reserve: 10 * joule,
    targets: Targets.of([
      Target { name: "café", shot, opens: 3000, closes: 6000, period: 12_000, is_must: true },
    ]),
  }
}

test "a mistake is reported with its line" {
  (line, start) = each(
    ("moon at=3", "expected run, lamp, battery, craft, eclipse or target"),
    ("lamp at=0", "there's already a lamp line"),
    ("craft fans", "expected KEY=VALUE"),
    ("craft fans=no", "fans= must be on or off"),
    ("craft spin=1 spin=2", "spin= is given twice"),
    ("craft spni=1", "spni= isn't a setting"),
    ("craft spin=720.001", "spin= must be a number from -720 to 720"),
    ("battery joules=0", "joules= must be a number from 0.001"),
    ("target", "a target needs a name"),
    ("target at=3", "a target needs a name"),
    ("target \u{1b}[2J at=3", "a target's name can't"),
    ("target a", "at= is missing"),
    ("target a at=3 from=5", "from= must be a time"),
    ("target a at=3 exposure=0", "exposure= must be more than 0"),
    ("target a at=3 from=5s to=5s", "the window must close after it opens"),
    ("target a at=3 every=1m", "to= is missing"),
    ("target a at=3 to=5s every=4s", "every= must be at least"),
    ("target a at=3 from=10m", "the window must open before the run ends"),
    ("target a at=3 must=yes", "must= must be on or off"),
    ("target a at=3 must=", "must= must be on or off"),
    ("target a at=3 must=only", "must= must be on or off"),
    ("target a at=3 must=off must=on", "must= is given twice"),
    ("eclipse from=1m", "to= is missing"),
    ("eclipse to=0", "the eclipse must end after it begins"),
    ("eclipse from=2m to=1m", "the eclipse must end after it begins"),
    ("eclipse from=1m to=2m every=1m", "every= must be longer than the eclipse"),
    ("eclipse from=1m to=2m every=0", "every= must be longer than the eclipse"),
    ("eclipse from=9m to=20m every=10m", "every= must be longer than the eclipse"),
    ("eclipse from=10m to=11m", "the eclipse must begin before the run ends"),
    ("eclipse to=1m at=3", "at= isn't a setting"),
  )
  _ = parse(head + line) catch e {
    expect e.line == 3 and e.message.starts_with(start)
    return
  }

  panic("it was accepted")
}

expect parse("lamp at=0") fails Invalid { line: none, message: "a run line is needed" }
expect parse("run for=1s") fails Invalid { line: none, message: "a lamp line is needed" }

expect parse("{head}eclipse to=1m\neclipse from=2m to=3m") fails Invalid {
  line: 4,
  message: "there's already an eclipse line",
}

expect parse("eclipse from=10m to=11m\n{head}") fails Invalid { line: 1, .. }

test "an eclipse is cut off at the run's end, wherever its line is" {
  (line, rig) = each(
    ("eclipse to=1m", eclipsed(0, 60, run_end: 600)),
    ("eclipse from=9m to=36500d", eclipsed(540, 36_500 * 86_400, run_end: 600)),
    ("eclipse every=61s to=3m from=2m", eclipsed(120, 180, period: 61, run_end: 600)),
  )
  expect parse(each("{head}{line}", "{line}\n{head}")).rig == rig
}

// The plain version, which has the whole text, and splits every line into words.
fn plain_parse(bytes: [u8]) -> Mission fails Invalid {
  text = bytes.utf8() else fail Invalid { line: none, message: "the mission isn't UTF-8 text" }
  var mission = blank_mission()
  var seen = List<Section>()
  var targets = Builder.new()
  var openings = List<(Ticks, Int)>(), eclipse_line = 0
  for index, line in text.trim_prefix("\u{feff}").lines() {
    words = line.cut('#').0.words().list()
    keyword = words.first() else continue
    {
      if keyword == "target" {
        target = read_target(words[1..])
        targets.add(target)
        openings.push((target.opens, index + 1))
      } else {
        section = Section.from_name(keyword) else fail Mistake {
          message: "expected run, lamp, battery, craft, eclipse or target, but found \"{keyword}\"",
        }

        if seen.has(section) {
          fail Mistake { message: "there's already {section.article} {keyword} line" }
        }

        seen.push(section)
        if keyword == "eclipse" { eclipse_line = index + 1 }
        read_section(edit mission, section, words[1..])
      }
    } catch mistake {
      fail Invalid { line: index + 1, message: mistake.message }
    }
  }

  for section in Section.all {
    if seen.has(section) or section is :eclipse { continue }
    if section is :run | :lamp {
      fail Invalid { line: none, message: "a {section.name} line is needed" }
    }

    read_section(edit mission, section, []) catch _ { panic("its settings all have defaults") }
  }

  if eclipse_line > 0 {
    mission.rig.eclipses.cutoff = mission.length
    if mission.rig.eclipses.count() == 0 {
      fail Invalid { line: eclipse_line, message: "the eclipse must begin before the run ends" }
    }
  }

  if openings.first_where(((opens, _)) => opens >= mission.length) is some((_, line)) {
    fail Invalid { line, message: "the window must open before the run ends" }
  }

  mission.targets = targets.finish()
  mission
}

const good_settings = [
  ["at=90", "at=-360", "at=359.999", "at=-0.5", "at=0007"],
  ["", "from=0", "from=0s", "from=1.5m", "from=1m30.25s", "from=9m", "from=10m"],
  ["", "", "to=10m", "to=1d2h3m4s", "to=2m", "to=36500d", "to=3000000000s"],
  ["", "", "", "", "every=1d", "every=10m", "every=36500d"],
  ["", "", "exposure=0.01s", "exposure=2s", "exposure=0.001h", "exposure=1d", "exposure=1m1s"],
  ["", "", "must=on", "must=off"],
  ["", "", "tolerance=0.001", "tolerance=90", "tolerance=1.25", "#", "# at=3 é"],
]

fn any_target_line() -> List<u8> {
  var words: List<Text> = []
  for choices in good_settings { words.insert(Sim.below(words.size + 1), sim.one_of(choices)) }
  name = sim.one_of(["a", "door-2", "café", "at"])
  var line = concat(["target {name} {words.join(sim.one_of([" ", " \t"]))}"])
  if Sim.below(4) == 0 {
    // One byte is changed, added or dropped.
    at = Sim.below(line.size)
    if Sim.below(2) == 0 { _ = line.remove(at) }
    if Sim.below(3) > 0 {
      line.insert(at, sim.one_of(concat(["019.-=# \r\nsmhdx\u{c}\u{1}é"])))
    }
  }

  line
}

type Reading = mission(Mission) | invalid(Invalid)

test "a mission that comes in pieces is read as the plain version reads it" (_seed: u8) {
  for _ in 0..30 {
    var lines: List<List<u8>> = [concat(["run for=10m"]), concat(["lamp at=180"])]
    for _ in 0..Sim.below(4) { lines.insert(Sim.below(lines.size + 1), any_target_line()) }
    for _ in 0..sim.one_of([0, 0, 1, 1, 2]) {
      eclipse = concat(["eclipse from={8 + Sim.below(3)}m to=11m every={2 + Sim.below(5)}m"])
      lines.insert(Sim.below(lines.size + 1), eclipse)
    }

    marks = byte_order_mark.repeat(sim.one_of([0, 0, 0, 0, 0, 1, 2, 3]))
    text = concat([marks, lines.join(concat([sim.one_of(["\n", "\r\n", "\n\n"])]))])
    trace(text.utf8_lossy())

    var at = 0
    fast = Reading.mission(read_pieces(() => {
      if at == text.size { return none }
      piece = text[at..].first_items(1 + Sim.below(100))
      at += piece.size
      copy piece
    })) catch e {
      :invalid(e)
    }

    expect fast == (Reading.mission(plain_parse(text)) catch e { :invalid(e) })
  }
}

test "the scanner takes the usual lines itself" {
  line = each(
    "target a at=1\n",
    "target  b\tat=-1.5 from=0 to=1m5s every=1h tolerance=2 # c\n",
    "target c must=on at=1\n",
    "target d at=1 must=off\n",
  )
  expect scan_target(line, 0) is some((_, end)) and end == line.size - 1
}
