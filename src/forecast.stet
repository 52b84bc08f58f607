// Looks ahead through eclipses, for a time when a craft that rests at the lamp could pay for a
// picture. However many eclipses a window spans, only four spells are searched.
import ./angle { half_turn }
import ./craft { Rig, electronics_power, peak_power }
import ./eclipses { Spell }
import ./estimates { eclipse_energy, last_safe_end }
import ./satellite { Drift, Shot }
import ./steering { cruise_rate, settled_error, travel_ticks }

pub data Forecast {
  rig: Rig,
  drift: Drift,
  arrival: Int,     // when the craft will be at the lamp
  on_arrival: Int,  // its charge then
  shot: Shot,
  duration: Size,  // from leaving the lamp to the end of the exposure
  needed: Int,     // the charge to leave with, apart from what an eclipse needs
  earliest: Int,   // when it may leave
  latest: Int,
  needs_fix: Bool = false,  // whether it must leave with its gyro just corrected
} where arrival <= earliest

// What the battery gains in a tick at the lamp.
fn Forecast.gain(self, spell: Spell) -> Int {
  (if spell.is_lit { @rig.lamp_power } else { 0 }) - electronics_power
}

// A generous time to undo the drift of this long in an eclipse.
fn Forecast.turn_back_ticks(self, dark_ticks: Size) -> Size {
  doubt = min(dark_ticks * @drift.abs(), half_turn)
  if doubt <= settled_error { 0 } else { travel_ticks(doubt, cruise_rate) }
}

// What this long in an eclipse takes from the battery. The motor's share is small, but without it a
// craft could wait for a charge that it gets no nearer to from one orbit to the next.
fn Forecast.drain(self, ticks: Size) -> Size {
  holding_power = if @rig.has_friction and @drift != 0 { 1 } else { 0 }
  moving_ticks = max(@turn_back_ticks(ticks) - travel_ticks(0, cruise_rate), 0)
  ticks * (electronics_power + holding_power) + moving_ticks * peak_power(false)
}

// The charge at the end of an eclipse, this many orbits after the end of a whole one.
fn Forecast.after_orbits(self, charge: Int, orbits: Size) -> Int {
  schedule = @rig.eclipses
  drain = @drain(schedule.duration)
  gain = (schedule.period - schedule.duration) * (@rig.lamp_power - electronics_power)
  (charge + orbits * (gain - drain)).clamp(0, max(@rig.capacity - drain, 0))
}

fn Forecast.charge_at(self, time: Int) -> Int {
  schedule = @rig.eclipses
  var at = @arrival, charge = @on_arrival
  while at < time {
    spell = schedule.spell_at(at)
    ticks = min(spell.end else time, time) - at
    at += ticks
    if spell.is_lit {
      charge = min(charge + ticks * @gain(spell), @rig.capacity)
      continue
    }

    charge = max(charge - @drain(ticks), 0)
    if ticks == schedule.duration {
      orbits = (time - at) / schedule.period
      charge = @after_orbits(charge, orbits)
      at += orbits * schedule.period
    }
  }

  charge
}

fn Forecast.needed_at(self, departure: Int) -> Int {
  @needed + eclipse_energy(@rig, @shot.bearing, departure + @duration)
}

// The first time in a range that passes a test, whose answer changes at most once in that range.
fn first_time(first: Int, last: Int, passes: fn(Int) -> Bool) -> Int? {
  if passes(first) { return first }
  if not passes(last) { return none }

  var failed = first, passed = last
  while passed - failed > 1 {
    middle = (failed + passed) / 2
    if passes(middle) { passed = middle } else { failed = middle }
  }

  passed
}

// The first time in a spell when the craft could leave, which may be just as the spell ends.
pub fn Forecast.departure_in(self, spell: Spell) -> Int? {
  claim if result is some(time) { @earliest <= time <= @latest }

  if @needs_fix and not spell.is_lit { return none }
  end = spell.end.map(edge => edge - Int(@needs_fix)) else @latest
  start = max(spell.start, @arrival)

  // After an eclipse the craft turns back to the lamp, which is reckoned as any other turn is.
  is_after_eclipse = spell.is_lit and start > @arrival
  turn_back = if is_after_eclipse { @turn_back_ticks(@rig.eclipses.duration) } else { 0 }
  ready = min(start + turn_back, end)
  var from = max(ready, @earliest)
  var last = min(end, @latest)
  if @needs_fix and last_safe_end(@rig, @drift, @shot, spell.start) is some(safe_end) {
    last = min(last, safe_end - @duration)
  }

  if from > last { return none }

  when_ready = @charge_at(start) - (ready - start) * peak_power(false)
  while from <= last {
    // While the exposure would end in the light, the need only rises, and no faster than the
    // battery charges. While it would end in an eclipse, the need only falls.
    ending = @rig.eclipses.spell_at(from + @duration)
    to = min(ending.end.map(edge => edge - 1 - @duration) else last, last)
    found = first_time(from, to, time => {
      needed = @needed_at(time)
      needed <= when_ready + (time - ready) * @gain(spell)
        and (ending.is_lit or needed <= @rig.capacity)
    })

    if found is some(time) and @needed_at(time) <= @rig.capacity { return time }
    from = to + 1
  }

  none
}

// A time when the craft could leave, if there is one. It's the first, if that's in the same spell
// as `earliest`.
pub fn Forecast.departure(self) -> Int? {
  claim if result is some(time) { @earliest <= time <= @latest }

  if @earliest > @latest { return none }
  schedule = @rig.eclipses
  first = schedule.spell_at(@earliest)
  if @departure_in(first) is some(time) { return time }

  // From one dawn to the next, the charge either keeps rising or keeps falling. So the best whole
  // spell of light is the first or the last, and only a part of one can follow that.
  next_dawn = try (if first.is_lit { schedule.spell_at(try first.end) } else { first }).end
  if next_dawn > @latest { return none }
  last_dawn = @latest - (@latest - next_dawn) % schedule.period
  for dawn in [next_dawn, max(last_dawn - schedule.period, next_dawn), last_dawn] {
    if @departure_in(schedule.spell_at(dawn)) is some(time) { return time }
  }

  none
}

// `departure` for a lamp that will never go out again, which is the usual case and needs no search.
// It differs in one way. A lamp of under 0.1 W lets the battery run down, and this takes a craft
// that arrives with enough to still have it, however long it waits.
pub inline fn Forecast.departure_in_lasting_light(self) -> Int? {
  claim if result is some(time) { @earliest <= time <= @latest }

  (shortfall, gain) = (@needed - @on_arrival, @rig.lamp_power - electronics_power)
  if shortfall > 0 and (@needed > @rig.capacity or gain <= 0) { return none }
  charging = if shortfall > 0 { shortfall.ceil_div(gain) } else { 0 }
  time = max(@arrival + charging, @earliest)
  if time <= @latest { time } else { none }
}
