// The braking curve, on which the controller wants the square root of `2 * braking * error`.
//
// Each root depends on the one before, and is slow. But apart from rounding, every stop follows the
// same curve, and only differs in where its ticks fall on it. So a chart predicts each root to
// within one, in vectors, and all that's left to do in order is to choose between two whole
// numbers. Nothing is proved about the chart, since each tick that it predicts is checked.
part proofs/braking

import ./angle { full_turn }
import ./course { Course, row_size }
import ./craft { after_friction, friction_divisor, friction_bits }
import ./satellite { Drift }
import ./steering { braking, braking_distance, curve_rate, easing, easing_distance }

// No stop from the cruising rate takes this many ticks on the curve.
pub const longest_stop = 12 * row_size
const padded = longest_stop + 2 * row_size

// The root at `easing_distance`, where the curve ends.
const last_root = 2 * braking * easing

type Base = i32 where 0 <= it <= 3_900_000
pub type Root = i32 where 0 <= it <= 4_000_000

// The curve is cut into bands that are one tick wide, from the fastest to the slowest. A stop is at
// the same `phase` of each band, from 0 to 1, where its root is
// `base + fraction + phase * (slope + phase * bend)`.
pub type Chart {
  base: [Base; padded] = [0; padded],
  fraction: [F32; padded] = [0.0; padded],
  slope: [F32; padded] = [0.0; padded],
  bend: [F32; padded] = [0.0; padded],
}

pub fn Chart.blank() -> Chart { Chart {} }

// The root one tick before this one, with each rounding replaced by its average.
fn earlier_root(course: Course, root: F64) -> F64 {
  kept = if course.has_friction { 1.0 - 1.0 / F64(friction_divisor) } else { 1.0 }
  rounding = if course.has_friction { kept / 2.0 } else { 0.0 }
  extra_step = kept * (F64(course.push - course.drift) - 0.5) - rounding + F64(course.drift)
  middle = F64(braking) * kept
  middle + (middle * middle + root * root + F64(2 * braking) * extra_step).sqrt()
}

// A chart suits every course with the same drift, push and friction.
pub fn Chart.draw(edit self, course: Course) {
  var low = F64(last_root), middle = (low + earlier_root(course, low)) / 2.0
  for band in reverse 0..longest_stop {
    high = earlier_root(course, low)
    bend = 2.0 * (high + low - 2.0 * middle)
    @base[band] = i32(low.to_int() else panic("the root is finite"))
    @fraction[band] = F32(low - low.floor())
    @slope[band] = F32(high - low - bend)
    @bend[band] = F32(bend)
    (low, middle) = (high, earlier_root(course, middle))
  }
}

// A band is a little more than `braking` wide, so dividing by that is at most three bands early.
inline fn Chart.band_of(self, root: Int) -> Size {
  require last_root <= root < last_root + longest_stop * braking

  early = longest_stop - 1 - (root - last_root) / braking
  early + Int(@base[early] > root) + Int(@base[early + 1] > root) + Int(@base[early + 2] > root)
}

inline fn Chart.phase_of(self, band: Size, root: F64) -> F32 {
  beyond = F32(root - F64(@base[band])) - @fraction[band]
  beyond / (@slope[band] + @bend[band] * (beyond / (@slope[band] + @bend[band])))
}

// Where a stop is on a chart, and what's added to each root to make the craft's next rate.
pub data Placement {
  band: Band,
  phase: F32,
  root_to_rate: RootToRate,
  drift: Drift,
  has_friction: Bool,
}

type Band = Int where 0 <= it < longest_stop
type RootToRate = Int where -30_000 <= it <= 30_000

pub spec fn Placement.suits(self, course: Course) -> Bool {
  @root_to_rate == course.push - course.drift
    and @drift == course.drift
    and @has_friction == course.has_friction
}

// Finds the stop that starts with this error. Also returns how many ticks it takes to get down to
// `least_error` or the end of the curve, which may be a few too many.
pub inline fn Chart.place(self, course: Course, error: Int, least_error: Int) -> (Placement, Size) {
  require easing_distance < error < braking_distance
  claim result.0.band + result.1 <= longest_stop and result.0.suits(course)

  root = F64(2 * braking * error).sqrt()
  whole_root = root.to_int() else panic("the root is finite")
  band = @band_of(whole_root)
  var ticks = longest_stop - band
  if least_error > easing_distance {
    least_root = F64(2 * braking * least_error).sqrt().to_int() else panic("the root is finite")
    ticks = min(ticks, max(whole_root - least_root, 0) / braking + 1)
  }

  Course { push, drift, has_friction, .. } = course
  (
    Placement {
      band,
      phase: @phase_of(band, root),
      root_to_rate: push - drift,
      drift,
      has_friction,
    },
    ticks,
  )
}

// The ticks of one stop. A tick's root is `guesses[n]` if its error is at least `thresholds[n]`,
// and otherwise one less. That holds if it's within `nearness`, which the caller has to check.
// Errors and thresholds are angles, and so they wrap.
pub type Stop {
  pub readonly guesses: [Root; padded] = [0; padded],
  pub readonly thresholds: [u32; padded] = [0; padded],

  // The error as each tick starts is at `n + 1`, after the one that the craft came from.
  pub readonly errors: [u32; padded] = [0; padded],

  // Below its pivot, a tick goes one step less far. From its pivot, it would end at its landing.
  pivots: [u32; padded] = [0; padded],
  landings: [u32; padded] = [0; padded],
}

pub fn Stop.new() -> Stop { Stop {} }

// The least error whose root is at least this. The half keeps a float's rounding from mattering.
// No Root comes near the clamp, which is only how a vector of floats is converted.
inline fn threshold(root: Root) -> u32 {
  claim is_threshold(root, result)

  scale = 1.0 / F64(2 * braking)
  u32((F64(root) * F64(root)).mul_add(scale, 1.0 - scale / 2.0).to_int_clamped(0, 1 << 30))
}

// An error may be this far below its threshold, or one less above it. The thresholds to either side
// are about `guess / braking` away, and this is 95% of that.
pub inline fn nearness(guess: Root) -> i32 { (guess - (guess >> 3)) >> 14 }

// Predicts the row of ticks that starts at `at`.
pub inline fn Stop.predict(edit self, chart: Chart, placement: Placement, at: Size) {
  require placement.band + at + row_size <= padded
  proved require @is_predicted(placement, at)
  claim @is_predicted(placement, at + row_size) and @errors == old @errors
  claim every n in 0..at { @has_prediction_of(old self, n) }

  Placement { band, phase, has_friction, .. } = placement
  (root_to_rate, drift) = (i32(placement.root_to_rate), i32(placement.drift))
  friction_mask = if has_friction { i32(-1) } else { i32(0) }
  var guesses: [Root; row_size] = [0; row_size], thresholds = [u32(0); row_size]
  var pivots = [u32(0); row_size], landings = [u32(0); row_size]
  for k in 0..row_size {
    slope = phase.mul_add(chart.bend[band + at + k], chart.slope[band + at + k])
    beyond = phase.mul_add(slope, chart.fraction[band + at + k] + 0.5)
    guesses[k] = chart.base[band + at + k] + i32(beyond.to_int_clamped(0, 2 * braking))
  }

  for k in 0..row_size { thresholds[k] = threshold(guesses[k]) }
  for k in 0..row_size {
    driven = guesses[k] + root_to_rate
    raised = (driven + (friction_divisor - 1)) & friction_mask
    step = driven - (raised >> friction_bits) + drift

    // Where one less would also have one less drag, both go equally far.
    is_tie = ((raised | ~friction_mask) & (friction_divisor - 1)) == 0
    pivots[k] = if is_tie { thresholds[k] -% 1000 } else { thresholds[k] }
    landings[k] = pivots[k] -% u32.wrap(step)
  }

  prove every k in 0..row_size {
    is_prediction(placement, guesses[k], thresholds[k], pivots[k], landings[k])
  }

  for k in 0..row_size { @guesses[at + k] = guesses[k] }
  for k in 0..row_size { @thresholds[at + k] = thresholds[k] }
  for k in 0..row_size { @pivots[at + k] = pivots[k] }
  for k in 0..row_size { @landings[at + k] = landings[k] }
}

// Call this once the first row is predicted. Returns how far the error is above the first pivot.
pub inline fn Stop.start(edit self, error: Int, believed_rate: Int) -> u32 {
  claim @is_followed(0, result) and @has_predictions_of(old self)
  claim @errors[0] == u32.wrap(error + believed_rate) and @errors[1] == u32.wrap(error)

  (@errors[0], @errors[1]) = (u32.wrap(error + believed_rate), u32.wrap(error))
  @errors[1] -% @pivots[0]
}

// Works out a row's errors, once the next row is predicted. Each takes two cycles after the last.
pub inline fn Stop.follow(edit self, at: Size, edit excess: u32) {
  require at + row_size + 2 <= padded
  proved require @is_followed(at, excess)
  claim @is_followed(at + row_size, excess) and @has_predictions_of(old self)
  claim every n in 0..at + 2 { @errors[n] == (old @errors)[n] }

  for k in 0..row_size {
    next_pivot = @pivots[at + k + 1]
    excess = (excess +% (@landings[at + k] -% next_pivot)) +% (excess >> 31)
    @errors[at + k + 2] = excess +% next_pivot
  }
}
