// Directions in the room. A full turn is 2^32 steps, so an angle wraps as a u32 does, and a craft
// can spin for years without losing precision.
import math { tau }

pub const full_turn = 1 << 32
pub const half_turn = full_turn / 2
pub const quarter_turn = full_turn / 4

pub data Angle { steps: u32 }

// The short way from one angle to another, in steps. Counterclockwise is positive.
pub type Offset = Int where -half_turn <= it < half_turn

// Enough for a full turn either way.
pub type Millidegrees = Int where -360_000 <= it <= 360_000

// Rounds toward zero, so that a tolerance is never wider than what was asked for.
pub fn steps_in(millidegrees: Millidegrees) -> Int { millidegrees * full_turn / 360_000 }

pub fn Angle.from_millidegrees(millidegrees: Millidegrees) -> Angle {
  Angle { steps: u32.wrap(steps_in(millidegrees)) }
}

// `turned`, for a proof's numbers, which have no limit.
pub spec fn Angle.plus(self, steps: Int) -> Angle {
  Angle { steps: u32((@steps + steps).floor_mod(full_turn)) }
}

pub fn Angle.turned(self, steps: Int) -> Angle {
  claim result == @plus(steps)

  Angle { steps: @steps +% u32.wrap(steps) }
}

pub fn Angle.opposite(self) -> Angle { @turned(half_turn) }

pub fn Angle.offset_to(self, other: Angle) -> Offset {
  claim @turned(result) == other

  Int(i32.wrap(other.steps -% @steps))
}

// How far apart two angles are, worked out with no wrapping arithmetic.
pub spec fn gap(a: Angle, b: Angle) -> Int {
  direct = (Int(a.steps) - Int(b.steps)).abs()
  min(direct, full_turn - direct)
}

pub fn Angle.distance_to(self, other: Angle) -> Int {
  claim result == gap(self, other)

  @offset_to(other).abs()
}

// The share of a lamp's light that a flat panel catches, out of `full_light`.
pub type Light = Int where 0 <= it <= full_light
pub const full_light = 1 << 15

pub const slice_bits = 22  // The table divides a turn into 1,024 slices.
pub const slice_size = 1 << slice_bits
const cosines = cosine_table()

fn cosine_table() -> [u16; 1024] {
  var slices = [u16(0); 1024]
  for slice in 0..1024 {
    light = (F64(slice) * tau / 1024.0).cos() * F64(full_light)
    slices[slice] = u16(light.round().to_int_clamped(0, full_light))  // The back gets no light.
  }

  slices
}

// How far a lamp is past the start of the first slice, whose middle is straight ahead.
pub fn Angle.slice_position(self, lamp: Angle) -> u32 { lamp.steps -% @steps +% (slice_size / 2) }

pub fn light_in(slice: Size) -> Light {
  require slice < 1024

  cosines[slice]
}

pub proof fn light_is_symmetric(slice: Int) {
  require 0 <= slice < 1024
  claim light_in(slice) == light_in((1024 - slice) % 1024)
}

// The light on a panel that faces this way.
pub fn Angle.light_from(self, lamp: Angle) -> Light { cosines[@slice_position(lamp) >> slice_bits] }
