// When the lamp is out.
import ./units { Energy, Ticks, longest_time }

// The period of an eclipse that doesn't repeat, since no run lasts this long.
pub const only_once = longest_time + 1
pub type Period = Int where 0 < it <= only_once

// The first eclipse, and how it repeats. The lamp is lit from `cutoff` on, which is the run's end.
pub data Schedule { start: Ticks, duration: Ticks, period: Period, cutoff: Ticks }
  where 0 < duration < period

pub const no_eclipses = Schedule { start: 0, duration: 1, period: only_once, cutoff: 0 }

pub spec fn Schedule.is_out_at(self, time: Int) -> Bool {
  @start <= time < @cutoff and (time - @start) % @period < @duration
}

// An eclipse, or the light between two. It lasts up to `end`, or for good if there's none.
pub data Spell { is_lit: Bool, start: Ticks, end: Ticks? } where is_lit or end is not none

pub spec fn Spell.has(self, time: Int) -> Bool {
  @start <= time and if @end is some(end) { time < end } else { true }
}

// Whether the lamp will never go out again.
pub inline fn Spell.is_endless(self) -> Bool { @end is none }

// What's left of an eclipse from a time in it. It's 0 in the light.
pub inline fn Spell.darkness_left(self, time: Ticks) -> Int {
  if not @is_lit and @end is some(end) { end - time } else { 0 }
}

// Whether the lamp is as the spell says for all of it, and changes at its end.
pub spec fn Schedule.has_spell(self, spell: Spell) -> Bool {
  opaque

  (every time: Int {
    if spell.has(time) { @is_out_at(time) != spell.is_lit }
  }) and if spell.end is some(end) { @is_out_at(end) == spell.is_lit } else { true }
}

// The end of an eclipse, and what the battery held then.
pub data Dawn { time: Ticks, charge: Energy }

// How many eclipses begin before the run ends.
pub fn Schedule.count(self) -> Size { max(@cutoff - @start, 0).ceil_div(@period) }

// The light from a given time until the next eclipse, if the run lasts that long.
fn Schedule.light(self, start: Ticks, next_eclipse: Int) -> Spell {
  Spell { is_lit: true, start, end: if next_eclipse < @cutoff { next_eclipse } else { none } }
}

pub fn Schedule.spell_at(self, time: Ticks) -> Spell {
  claim result.has(time) and @has_spell(result)

  in_run = min(time, @cutoff - 1)
  if in_run < @start { return @light(0, @start) }

  dusk = in_run - (in_run - @start) % @period
  dawn = min(dusk + @duration, @cutoff)
  if time < dawn { return Spell { is_lit: false, start: dusk, end: dawn } }
  @light(dawn, dusk + @period)
}
