// Why a tick of a stop is on the braking curve, if its error is near its threshold.
part of braking

// Whether this is the least error whose root is at least `root`.
spec fn is_threshold(root: Int, least: Int) -> Bool {
  2 * braking * (least - 1) < root * root <= 2 * braking * least
}

// How far the controller believes that a tick goes, if it gets the rate that it wants.
pub spec fn Placement.step_at(self, root: Int) -> Int {
  after_friction(root + @root_to_rate, @has_friction) + @drift
}

spec fn is_prediction(
  placement: Placement,
  guess: Int,
  least: u32,
  pivot: u32,
  landing: u32,
) -> Bool {
  step = placement.step_at(guess)
  is_threshold(guess, least)
    and (guess < last_root
      or (landing == (pivot - step).floor_mod(full_turn)
        and pivot == if placement.step_at(guess - 1) == step { least -% 1000 } else { least }))
}

// Whether this many ticks have been predicted.
pub spec fn Stop.is_predicted(self, placement: Placement, ticks: Int) -> Bool {
  ticks <= padded and every n in 0..ticks {
    is_prediction(placement, @guesses[n], @thresholds[n], @pivots[n], @landings[n])
  }
}

pub spec fn Stop.has_prediction_of(self, other: Stop, n: Int) -> Bool {
  0 <= n < padded
    and @guesses[n] == other.guesses[n]
    and @thresholds[n] == other.thresholds[n]
    and @pivots[n] == other.pivots[n]
    and @landings[n] == other.landings[n]
}

pub spec fn Stop.has_predictions_of(self, other: Stop) -> Bool {
  @guesses == other.guesses
    and @thresholds == other.thresholds
    and @pivots == other.pivots
    and @landings == other.landings
}

spec fn next_error(error: u32, pivot: u32, landing: u32) -> u32 {
  landing +% (error -% pivot) +% ((error -% pivot) >> 31)
}

// Whether this many ticks have the errors that their predictions give.
pub spec fn Stop.is_followed(self, ticks: Int, excess: u32) -> Bool {
  0 <= ticks <= padded - 2
    and excess == @errors[ticks + 1] -% @pivots[ticks]
    and every n in 0..ticks {
      @errors[n + 2] == next_error(@errors[n + 1], @pivots[n], @landings[n])
    }
}

// Whether an error is near enough to a guess's threshold to tell what its root is.
pub spec fn is_near(error: u32, guess: Root, least: u32) -> Bool {
  -nearness(guess) <= i32.wrap(error -% least) < nearness(guess)
}

pub spec fn chosen_root(error: u32, guess: Root, least: u32) -> Int {
  if i32.wrap(error -% least) < 0 { guess - 1 } else { Int(guess) }
}

proof fn chooses_root(error: u32, guess: Root, least: u32) {
  require is_threshold(guess, least), is_near(error, guess, least)
  require easing_distance < error < braking_distance
  claim curve_rate(error) == if error < least { guess - 1 } else { Int(guess) }
  claim i32.wrap(error -% least) == error - least
  claim last_root <= curve_rate(error) <= error / easing

  // An error that's near the threshold can't reach the next one, either way.
  prove (guess - 1) * (guess - 1) <= 2 * braking * error < (guess + 1) * (guess + 1)
}

pub proof fn follows_curve(stop: Stop, placement: Placement, ticks: Int, excess: u32, n: Int) {
  require stop.is_predicted(placement, ticks), stop.is_followed(ticks, excess), 0 <= n < ticks
  require easing_distance < stop.errors[n + 1] < braking_distance
  require is_near(stop.errors[n + 1], stop.guesses[n], stop.thresholds[n])

  spec error = stop.errors[n + 1]
  claim chosen_root(error, stop.guesses[n], stop.thresholds[n]) == curve_rate(error)
  claim last_root <= curve_rate(error) <= error / easing
  claim stop.errors[n + 2] == error - placement.step_at(curve_rate(error))

  prove is_prediction(
    placement,
    stop.guesses[n],
    stop.thresholds[n],
    stop.pivots[n],
    stop.landings[n],
  )
  chooses_root(error, stop.guesses[n], stop.thresholds[n])
  prove stop.errors[n + 2] == next_error(error, stop.pivots[n], stop.landings[n])
}
