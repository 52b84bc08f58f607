// Reads a usual target line in one pass, with no allocation. It gives up on anything else, such as
// a mistake or a name that isn't ASCII, and mission_file then has the last word.
import ./angle { Angle, steps_in }
import ./satellite { Shot }
import ./targets { Target }
import ./units { Ticks, longest_time, ticks_per_second }

// Returns a line feed at the end of the text.
inline fn peek(text: [u8], at: Size) -> u8 {
  if at < text.size { text[at] } else { '\n' }
}

inline fn is_blank(byte: u8) -> Bool { byte is ' ' | '\t' | '\r' }

inline fn skip_blanks(text: [u8], edit at: Size) {
  while is_blank(peek(text, at)) { at += 1 }
}

inline fn skip_word(text: [u8], edit at: Size, word: [u8]) -> Bool {
  if at + word.size > text.size or text[at..at + word.size] != word { return false }
  at += word.size
  true
}

// A number with no sign, in thousandths.
inline fn scan_number(text: [u8], edit at: Size) -> Int? {
  if not peek(text, at).is_digit() { return none }
  var whole = 0
  while peek(text, at).is_digit() {
    if whole >= 100_000_000 { return none }
    whole = whole * 10 + (peek(text, at) - '0')
    at += 1
  }

  var number = whole * 1000
  if peek(text, at) != '.' { return number }
  at += 1
  if not peek(text, at).is_digit() { return none }
  for worth in [100, 10, 1] {
    if not peek(text, at).is_digit() { break }
    number += worth * Int(peek(text, at) - '0')
    at += 1
  }

  number  // A fourth place is left for the caller to trip over.
}

inline fn scan_time(text: [u8], edit at: Size) -> Ticks? {
  if peek(text, at) == '0' and peek(text, at + 1) <= ' ' {
    at += 1
    return 0
  }

  var total: Ticks = 0, last_unit = longest_time
  loop {
    number = try scan_number(text, edit at)
    unit = ticks_per_second * match peek(text, at) {
      's' => 1
      'm' => 60
      'h' => 3600
      'd' => 24 * 3600
      else => return none
    }

    at += 1
    if unit >= last_unit or number * unit % 1000 != 0 { return none }
    total = try Ticks.of(total + number * unit / 1000)
    if not peek(text, at).is_digit() { return total }
    last_unit = unit
  }
}

inline fn scan_switch(text: [u8], edit at: Size) -> Bool? {
  if skip_word(text, edit at, "on") { return true }
  if skip_word(text, edit at, "off") { false } else { none }
}

// Reads the line that starts at `start`, and returns where it ends too.
pub inline fn scan_target(text: [u8], start: Size) -> (Target, Size)? {
  var at = start
  if not skip_word(text, edit at, "target") or not is_blank(peek(text, at)) { return none }
  skip_blanks(text, edit at)
  name_start = at
  while peek(text, at) is '!'..='~' and peek(text, at) is not '=' | '#' { at += 1 }
  name = text[name_start..at]

  var bearing: Int? = none, tolerance: Int? = none, exposure: Ticks? = none
  var from: Ticks? = none, to: Ticks? = none, period: Ticks? = none, is_must: Bool? = none
  while is_blank(peek(text, at)) {
    skip_blanks(text, edit at)
    if bearing is none and skip_word(text, edit at, "at=") {
      is_negative = peek(text, at) == '-'
      at += Int(is_negative)
      size = try scan_number(text, edit at)
      bearing = if is_negative { -size } else { size }
    } else if from is none and skip_word(text, edit at, "from=") {
      from = try scan_time(text, edit at)
    } else if to is none and skip_word(text, edit at, "to=") {
      to = try scan_time(text, edit at)
    } else if exposure is none and skip_word(text, edit at, "exposure=") {
      exposure = try scan_time(text, edit at)
    } else if tolerance is none and skip_word(text, edit at, "tolerance=") {
      tolerance = try scan_number(text, edit at)
    } else if period is none and skip_word(text, edit at, "every=") {
      period = try scan_time(text, edit at)
    } else if is_must is none and skip_word(text, edit at, "must=") {
      is_must = try scan_switch(text, edit at)
    }
  }

  if peek(text, at) == '#' { at += text[at..].find_or_end('\n') }
  if peek(text, at) != '\n' { return none }

  (millidegrees, widest) = (try bearing, tolerance else 1000)
  (opens, closes) = (from else 0, to else longest_time)
  if millidegrees.abs() > 360_000 or not 1 <= widest <= 90_000 { return none }
  if exposure == 0 or closes <= opens { return none }
  if period is some(ticks) and (to is none or ticks < closes - opens) { return none }

  shot = Shot {
    bearing: Angle.from_millidegrees(millidegrees),
    tolerance: steps_in(widest),
    exposure: exposure else ticks_per_second,
  }

  (Target { name, shot, opens, closes, period, is_must: is_must else false }, at)
}
