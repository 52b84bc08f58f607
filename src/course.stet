// What the shortcuts through a turn start from. A course is mirrored if need be, so that each
// shortcut only has to be written for one direction, which is "forward".
import ./angle { Offset, full_turn, half_turn, light_in, slice_bits, slice_size }
import ./craft {
  Leg, Rig, Torque, after_friction, creeps, electronics_power, fan_power, fan_torque, power_for,
  top_torque,
}
import ./satellite { Drift }
import ./steering { counts_as_settled, easing_distance, wanted_torque }
import ./units { Energy, Ticks }

// A course lasts while the fans and the sun sensor stay as they are. It gives limits that ensure
// that, and a tick may start as long as none of them has been passed.
pub data Course {
  error: Offset,  // the turn that the controller believes is left
  rate: Rate,
  drift: Drift,  // none while the lamp is in view
  push: Torque,
  has_friction: Bool,
  slice_position: u32,
  charge: Energy,
  capacity: Energy,
  base_power: BasePower,  // what everything but the motor draws
  ticks: Ticks,
  ahead: Size,  // how far the craft may go
  behind: Size,
  fall: Size,  // how far its momentum may change
  rise: Size,
}

type BasePower = Int where 0 <= it <= electronics_power + fan_power

// A craft that's this slow crosses at most one slice of light in a tick.
pub const top_rate = 1 << slice_bits
pub const top_easing_rate = 1 << 19
pub type Rate = Int where -top_rate <= it <= top_rate

// Vector code works on this many ticks at a time.
pub const row_size = 16

// What the panel makes in each slice of a turn, and then in the first few again.
pub type Sunlight = [Power; 1024 + row_size]
pub type Power = i32 where 0 <= it <= 1_000_000

pub spec fn wraps_around(sunlight: Sunlight) -> Bool {
  every slice in 1024..1024 + row_size { sunlight[slice] == sunlight[slice - 1024] }
}

pub spec fn is_sunlight_of(sunlight: Sunlight, rig: Rig, is_lit: Bool) -> Bool {
  wraps_around(sunlight) and every slice in 0..1024 {
    sunlight[slice] == if is_lit { rig.power_in(slice) } else { 0 }
  }
}

pub const darkness: Sunlight = [0; 1024 + row_size]

pub fn sunlight(rig: Rig) -> Sunlight {
  claim is_sunlight_of(result, rig, true)

  var powers: Sunlight = [0; 1024 + row_size]
  for slice in 0..powers.size { powers[slice] = i32(rig.solar_power(light_in(slice % 1024))) }
  powers
}

// What follows is how a course goes tick by tick, which is what its shortcuts are proved against.

pub spec fn Course.is_valid(self) -> Bool {
  (@push == 0 or @push.abs() == fan_torque) and @error > -half_turn and @charge <= @capacity
}

// `torque` is the total of the motor's torques so far.
pub spec data Point { error: Int, travel: Int, rate: Int, torque: Int }

pub spec fn Course.next_torque(self, point: Point) -> Int {
  wanted_torque(point.error, point.rate + @drift)
}

// Where the craft is after this many ticks.
pub spec fn Course.after(self, ticks: Int) -> Point {
  claim if ticks >= 0 { result.error == @error - result.travel - ticks * @drift }

  if ticks <= 0 {
    return Point { error: @error, travel: 0, rate: @rate, torque: 0 }
  }

  last = @after(ticks - 1)
  torque = @next_torque(last)
  rate = after_friction(last.rate + torque + @push, @has_friction)
  Point {
    error: last.error - rate - @drift,
    travel: last.travel + rate,
    rate,
    torque: last.torque + torque,
  }
}

pub spec fn Course.torque_in(self, tick: Int) -> Int {
  claim -top_torque <= result <= top_torque

  @next_torque(@after(tick))
}

pub spec fn Course.position_after(self, ticks: Int) -> Int {
  (@slice_position + @after(ticks).travel).floor_mod(full_turn)
}

// What the battery gains in a tick, if it has room.
pub spec fn Course.gain_in(self, sunlight: Sunlight, tick: Int) -> Int {
  sunlight[@position_after(tick) / slice_size] - @base_power - power_for(@torque_in(tick))
}

pub spec fn Course.charge_after(self, sunlight: Sunlight, ticks: Int) -> Int {
  if ticks <= 0 { return @charge }
  min(@charge_after(sunlight, ticks - 1) + @gain_in(sunlight, ticks - 1), @capacity)
}

pub spec fn Course.momentum_gain(self, ticks: Int) -> Int {
  @after(ticks).rate - @rate - @after(ticks).torque
}

// Friction can move the momentum this far beyond where it is at either end of a leg.
pub const momentum_wobble = 8192

pub spec fn Course.is_smooth_at(self, tick: Int, ticks: Int) -> Bool {
  wobble = if @push != 0 { 0 } else { momentum_wobble }  // The fans outweigh friction.
  min(@momentum_gain(ticks), 0) - wobble
    <= @momentum_gain(tick)
    <= max(@momentum_gain(ticks), 0) + wobble
}

pub spec fn Course.creeps_in(self, tick: Int) -> Bool {
  creeps(@after(tick).rate, @torque_in(tick), @push, @has_friction)
}

// Whether a tick starts within the course's limits, and the motor leaves the craft's rate between
// `top_easing_rate` backward and `fastest` forward. A course has no ticks in which it creeps.
pub spec fn Course.allows(self, tick: Int, fastest: Int) -> Bool {
  point = @after(tick)
  -@behind <= point.travel <= @ahead
    and -@fall <= @momentum_gain(tick) <= @rise
    and point.rate.abs() <= top_rate
    and -half_turn < point.error < half_turn
    and -top_easing_rate <= point.rate + @torque_in(tick) <= fastest
    and not @creeps_in(tick)
}

pub spec fn Course.is_settled_after(self, ticks: Int) -> Bool {
  counts_as_settled(@after(ticks).error, @after(ticks).rate + @drift)
}

// Whether a leg is just what its ticks would give, and all of them are allowed.
pub spec fn Course.has_leg(self, sunlight: Sunlight, leg: Leg, fastest: Int) -> Bool {
  end = @after(leg.ticks)
  0 < leg.ticks <= @ticks
    and leg.travel == end.travel
    and leg.rate == end.rate
    and leg.torque == end.torque
    and leg.charge == @charge_after(sunlight, leg.ticks)
    and every tick in 0..leg.ticks { @allows(tick, fastest) and @is_smooth_at(tick, leg.ticks) }
}

pub spec fn Course.is_unsettled_for(self, ticks: Int) -> Bool {
  every tick in 0..ticks { not @is_settled_after(tick) }
}

// Whether a tick is in the body of a turn, and goes forward.
pub spec fn Course.is_turning_in(self, tick: Int) -> Bool {
  point = @after(tick)
  driven = point.rate + @torque_in(tick) + @push
  easing_distance < point.error.abs() < half_turn and 0 <= driven <= top_rate - fan_torque
}

// The momentum only goes one way while the fans push, or the craft keeps going forward.
pub proof fn momentum_goes_one_way(course: Course, start: Int, end: Int) {
  spec gain = course.momentum_gain(end) - course.momentum_gain(start)

  require course.is_valid(), 0 <= start <= end
  require every tick in start..end {
    course.allows(tick, top_rate) and (course.push != 0 or course.is_turning_in(tick))
  }

  claim if course.push > 0 { gain >= 0 } else { gain <= 0 }

  if end > start { momentum_goes_one_way(course, start, end - 1) }
}
