expect parse_thousandths("12") == 12_000
expect parse_thousandths("-0.05") == -50
expect parse_thousandths("1.234") == 1234

test "a number that's malformed, too fine or too large is refused" {
  text =
    each("", "-", "--1", "+1", "1.", ".5", "1.-5", "1.2345", "1e3", "1,5", "99999999999999999999")
  expect parse_thousandths(text) is none
}

expect parse_time("0") == 0
expect parse_time("0.01s") == 1
expect parse_time("1.5m") == 9000
expect parse_time("1d2h3m4.05s") == 9_378_405
expect parse_time("36500d") == units.longest_time

test "a time that's malformed, too fine or too long is refused" {
  text = each(
    "",
    "5",
    "s",
    "-0s",
    "0.005s",
    "10ms",
    "1s1m",
    "1m1m",
    "1m30",
    "36500d0.01s",
    "4000000000d",
  )
  expect parse_time(text) is none
}

expect clock_text(0) == "0:00:00.00"
expect clock_text(9_378_405) == "26:03:04.05"

test "a number reads back as it was written" (number: u32) {
  expect parse_thousandths(thousandths_text(number)) == number
}
