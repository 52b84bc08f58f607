// Reads a mission from text. README.md describes the format.
import ./angle { Angle, steps_in }
import ./craft { Rig }
import ./eclipses { Schedule, only_once }
import ./fields { Fields, Mistake }
import ./mission { Mission }
import ./satellite { Shot }
import ./target_scanner { scan_target }
import ./targets { Builder, Target, Targets }
import ./units { Ticks, degree_per_second, joule, longest_time }

// `line` counts from 1, and is none if the mistake is a missing line.
pub data Invalid { line: Int?, message: Text }

// The lines that may each appear once.
table Section | if_missing: Missing | article: Str {
  run         | :mistake            | "a"
  lamp        | :mistake            | "a"
  battery     | :defaults           | "a"
  craft       | :defaults           | "a"
  eclipse     | :nothing            | "an"
}

type Missing = mistake | defaults | nothing

fn take_angle(edit fields: Fields, key: Str, default: Str? = none) -> Angle {
  Angle.from_millidegrees(fields.number(key, "-360", "360", default))
}

fn take_duration(edit fields: Fields, key: Str, default: Str? = none) -> Ticks {
  ticks = fields.time(key, default)
  if ticks == 0 { fail Mistake { message: "{key}= must be more than 0" } }
  ticks
}

// The schedule is cut off later, since the run's length may not be known yet.
fn take_eclipses(edit fields: Fields) -> Schedule {
  start = fields.time("from", "0")
  duration = fields.time("to") - start
  period = if fields.has("every") { fields.time("every") } else { only_once }
  if duration <= 0 {
    fail Mistake { message: "the eclipse must end after it begins" }
  }

  if period <= duration {
    fail Mistake { message: "every= must be longer than the eclipse" }
  }

  Schedule { start, duration, period, cutoff: longest_time }
}

fn read_section(edit mission: Mission, section: Section, words: [Str]) {
  var fields = Fields(words)
  match section {
    :run => mission.length = take_duration(edit fields, "for")
    :lamp => {
      mission.rig.lamp = take_angle(edit fields, "at")
      mission.rig.lamp_power = fields.number("watts", "0.001", "1000", "1")
    }
    :battery => {
      capacity = fields.number("joules", "0.001", "1000000000", "300") * (joule / 1000)
      charge = capacity / 100 * fields.number("charge", "0", "100", "100") / 1000
      reserve = (capacity / 100 * fields.number("reserve", "0", "100", "20")).ceil_div(1000)
      mission = Mission { ..mission, rig: Rig { ..mission.rig, capacity }, charge, reserve }
    }
    :craft => {
      mission.heading = take_angle(edit fields, "heading", "0")
      mission.spin = fields.number("spin", "-720", "720", "0") * degree_per_second / 1000
      mission.drift = fields.number("drift", "-10", "10", "0.5") * degree_per_second / 60_000
      mission.rig.has_fans = fields.switch("fans", "on")
      mission.rig.has_friction = fields.switch("friction", "on")
    }
    :eclipse => mission.rig.eclipses = take_eclipses(edit fields)
  }

  fields.finish()
}

fn read_target(words: [Str]) -> Target {
  name = words.first() else fail Mistake { message: "a target needs a name" }
  if name.has('=') {
    fail Mistake { message: "a target needs a name before its settings" }
  }

  if name.char_list().any(char => char.is_unsafe_to_print()) {
    fail Mistake { message: "a target's name can't have control characters" }
  }

  var fields = Fields(words[1..])
  shot = Shot {
    bearing: take_angle(edit fields, "at"),
    tolerance: steps_in(fields.number("tolerance", "0.001", "90", "1")),
    exposure: take_duration(edit fields, "exposure", "1s"),
  }

  opens = fields.time("from", "0")
  closes = if fields.has("to") or fields.has("every") { fields.time("to") } else { longest_time }
  period: Ticks? = if fields.has("every") { fields.time("every") } else { none }
  is_must = fields.switch("must", "off")
  fields.finish()

  if closes <= opens {
    fail Mistake { message: "the window must close after it opens" }
  }

  if period is some(ticks) and ticks < closes - opens {
    fail Mistake { message: "every= must be at least as long as the window" }
  }

  Target { name, shot, opens, closes, period, is_must }
}

// Every field of this is replaced by a section, or by that section's defaults.
fn blank_mission() -> Mission {
  ahead = Angle { steps: 0 }
  rig = Rig { lamp: ahead, lamp_power: 0, capacity: 0, has_fans: false, has_friction: false }
  Mission {
    length: 0,
    rig,
    heading: ahead,
    spin: 0,
    drift: 0,
    charge: 0,
    reserve: 0,
    targets: Targets.of([]),
  }
}

// A mission that's partly read.
type Draft {
  mission: Mission = blank_mission(),
  seen: List<Section> = [],
  targets: Builder = Builder.new(),
  lines: Int = 0,
  eclipse_line: Int? = none,

  // The opening time and the line of each target that may be the first to open after the run ends.
  latecomers: List<(Ticks, Int)> = [],

  // It's only reported at the end, since text that isn't UTF-8 is reported first, wherever it is.
  mistake: Invalid? = none,
}

inline fn Draft.add_target(edit self, target: Target) {
  @targets.add(target)
  if target.opens < @mission.length { return }  // The length is 0 until it's known.
  if @latecomers.last() is some((latest, _)) and target.opens <= latest { return }
  @latecomers.push((target.opens, @lines))
}

fn Draft.read_line(edit self, line: Str) {
  words = line.cut('#').0.words().list()
  keyword = words.first() else return
  if keyword == "target" { return @add_target(read_target(words[1..])) }
  section = Section.from_name(keyword) else fail Mistake {
    message: "expected run, lamp, battery, craft, eclipse or target, but found \"{keyword}\"",
  }

  if @seen.has(section) {
    fail Mistake { message: "there's already {section.article} {keyword} line" }
  }

  @seen.push(section)
  if section is :eclipse { @eclipse_line = @lines }
  read_section(edit @mission, section, words[1..])
}

const byte_order_mark = "\u{feff}"

fn Draft.read_lines(edit self, bytes: [u8]) {
  whole = bytes.utf8() else {
    @mistake = Invalid { line: none, message: "the mission isn't UTF-8 text" }
    return
  }

  // A file that has been through two editors may start with two marks.
  text = if @lines > 0 {
    whole
  } else {
    whole.trim_prefix(byte_order_mark).trim_prefix(byte_order_mark)
  }

  var start: Size = 0
  while start < text.size and @mistake is none {
    @lines += 1
    if scan_target(text, start) is some((target, end)) {
      @add_target(target)
      start = end + 1
    } else {
      line = text[start..].cut('\n').0
      @read_line(line) catch mistake {
        @mistake = Invalid { line: @lines, message: mistake.message }
      }

      start += line.size + 1
    }
  }
}

fn Draft.finish(take self) -> Mission fails Invalid {
  Draft { mission: so_far, seen, targets, eclipse_line, latecomers, mistake, .. } = take self
  if mistake is some(invalid) { fail invalid }

  var mission = so_far
  for section in Section.all {
    if seen.has(section) { continue }
    match section.if_missing {
      :mistake => fail Invalid { line: none, message: "a {section.name} line is needed" }
      :defaults => read_section(edit mission, section, []) catch _ {
        panic("its settings all have defaults")
      }
      :nothing => {}
    }
  }

  if eclipse_line is some(line) {
    if mission.rig.eclipses.start >= mission.length {
      fail Invalid { line, message: "the eclipse must begin before the run ends" }
    }

    mission.rig.eclipses.cutoff = mission.length
  }

  if latecomers.first_where(((opens, _)) => opens >= mission.length) is some((_, line)) {
    fail Invalid { line, message: "the window must open before the run ends" }
  }

  mission.targets = targets.finish()
  mission
}

// Reads a mission a piece at a time, so that its text is never all in memory.
pub fn read_pieces<E>(next_piece: fn() -> List<u8>? fails E) -> Mission fails Invalid | E {
  var draft = Draft {}, unfinished_line = List<u8>()
  while next_piece() is some(piece) {
    last_end = piece.find_last('\n') else {
      unfinished_line.extend(piece)
      continue
    }

    first_end = piece.find_or_end('\n')
    unfinished_line.extend(piece[..first_end + 1])
    draft.read_lines(unfinished_line)
    draft.read_lines(piece[first_end + 1..last_end + 1])
    unfinished_line.clear()
    unfinished_line.extend(piece[last_end + 1..])
  }

  draft.read_lines(unfinished_line)
  draft.finish()
}
