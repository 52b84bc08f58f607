// The lamp is out from 55 to 90 in each 90, and the run ends in the third eclipse.
const orbits = Schedule { start: 55, duration: 35, period: 90, cutoff: 250 }

expect orbits.spell_at(54) == Spell { is_lit: true, start: 0, end: 55 }
expect orbits.spell_at(55) == Spell { is_lit: false, start: 55, end: 90 }
expect orbits.spell_at(90) == Spell { is_lit: true, start: 90, end: 145 }
expect orbits.spell_at(249) == Spell { is_lit: false, start: 235, end: 250 }
expect orbits.count() == 3

expect no_eclipses.spell_at(0) == Spell { is_lit: true, start: 0, end: none }
expect no_eclipses.count() == 0

test "an eclipse that would begin as the run ends doesn't exist" {
  schedule = Schedule { ..orbits, cutoff: 145 }
  expect schedule.spell_at(90).end is none and schedule.count() == 1
}

test "an eclipse that doesn't repeat is the last, however long the run is" {
  schedule = Schedule { start: 0, duration: 1, period: only_once, cutoff: longest_time }
  expect schedule.spell_at(longest_time - 1) == Spell { is_lit: true, start: 1, end: none }
  expect schedule.count() == 1
}

test "the spells of each small schedule take turns, and fill the run" {
  (start, duration, gap, cutoff) = (each(0..4), each(1..4), each(1..4), each(4..16))
  schedule = Schedule { start, duration, period: duration + gap, cutoff }
  var spell = schedule.spell_at(0), eclipses = Int(not spell.is_lit)
  for time in 0..cutoff {
    if spell.end == time {
      spell = Spell { is_lit: not spell.is_lit, start: time, end: schedule.spell_at(time).end }
      eclipses += Int(not spell.is_lit)
    }

    expect schedule.spell_at(time) == spell
    expect spell.is_lit == (time < start or (time - start) % (duration + gap) >= duration)
  }

  expect schedule.count() == eclipses
  expect schedule.spell_at(cutoff)
    == if spell.is_lit { spell } else { Spell { is_lit: true, start: cutoff, end: none } }
}
