// Numbers and times as people write them.
must not panic

import ./units { Ticks, ticks_per_second }

// Reads a number such as "-12.5" in thousandths. Returns none if it has more than three places.
pub fn parse_thousandths(text: Str) -> Int? {
  (whole, places) = text.trim_prefix("-").cut('.')
  fraction = places else "0"
  if not 1 <= fraction.size <= 3 { return none }

  // No setting comes near a u32's limit.
  units = try u32.of(try whole.parse_digits(10))
  thousandths = try u16.of(try fraction.pad_end(3, '0').parse_digits(10))
  size = Int(units) * 1000 + thousandths
  if text.starts_with("-") { -size } else { size }
}

// From the largest to the smallest.
table TimeUnit | ticks: Ticks {
  d            | 24 * 3600 * ticks_per_second
  h            | 3600 * ticks_per_second
  m            | 60 * ticks_per_second
  s            | ticks_per_second
}

// Reads a time such as "2.5s", "1h30m" or "0". Returns none if it isn't a whole number of ticks.
pub fn parse_time(text: Str) -> Ticks? {
  if text == "0" { return 0 }
  if text.is_empty() or text.has('-') { return none }

  var rest = text, total: Ticks = 0
  for unit in TimeUnit.all {
    (number, some(after)) = rest.cut_text(unit.name) else continue
    thousandths = try (try parse_thousandths(number)).checked_mul(unit.ticks)
    if thousandths % 1000 != 0 { return none }
    total = try Ticks.of(total + thousandths / 1000)
    rest = after
  }

  if rest.is_empty() { total } else { none }
}

// As in "1:02:03.45". The hours don't roll over into days.
pub fn clock_text(time: Ticks) -> Text {
  seconds = time / ticks_per_second
  minutes = seconds / 60 % 60
  hundredths = time % ticks_per_second * 100 / ticks_per_second
  "{seconds / 3600}:{minutes.zero_pad(2)}:{(seconds % 60).zero_pad(2)}.{hundredths.zero_pad(2)}"
}

pub fn thousandths_text(number: Size) -> Text { "{number / 1000}.{(number % 1000).zero_pad(3)}" }
