// The KEY=VALUE words of one line of a mission file. Each is checked as it's taken.
import ./quantities { parse_thousandths, parse_time }
import ./units { Ticks }

pub data Mistake { message: Text }

pub type Fields { values: Map<Text, Text> }

pub fn Fields.new(words: [Str]) -> Fields {
  var values = Map<Text, Text>()
  for word in words {
    (key, some(value)) = word.cut('=')
      else fail Mistake { message: "expected KEY=VALUE, but found \"{word}\"" }
    if values.has(key) { fail Mistake { message: "{key}= is given twice" } }
    values[key] = value
  }

  Fields { values }
}

pub fn Fields.has(self, key: Str) -> Bool { @values.has(key) }

// A default is written as it would be in the file. A key that has none is required.
fn Fields.remove(edit self, key: Str, default: Str?) -> Text {
  if @values.swap_remove(key) is some(value) { return value }
  default else fail Mistake { message: "{key}= is missing" }
}

// Returns the number in thousandths. `low` and `high` are written as they would be in the file.
pub fn Fields.number(edit self, key: Str, low: Str, high: Str, default: Str? = none) -> Int {
  least = parse_thousandths(low) else panic("a limit is a number")
  most = parse_thousandths(high) else panic("a limit is a number")
  if parse_thousandths(@remove(key, default)) is some(number) and least <= number <= most {
    return number
  }

  fail Mistake { message: "{key}= must be a number from {low} to {high}, with up to three places" }
}

pub fn Fields.time(edit self, key: Str, default: Str? = none) -> Ticks {
  parse_time(@remove(key, default)) else fail Mistake {
    message: "{key}= must be a time such as 2.5s or 1h30m, in steps of 0.01s and up to 36500d",
  }
}

pub fn Fields.switch(edit self, key: Str, default: Str) -> Bool {
  match @remove(key, default) {
    "on" => true
    "off" => false
    else => fail Mistake { message: "{key}= must be on or off" }
  }
}

// Refuses any key that wasn't taken, since it's probably misspelled.
pub fn Fields.finish(self) {
  for key, _ in @values {
    fail Mistake { message: "{key}= isn't a setting of this line" }
  }
}
