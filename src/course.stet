// What the shortcuts through a turn start from. A course is mirrored if need be, so that each
// shortcut only has to be written for one direction, which is "forward".
import ./angle { Offset, light_in, slice_bits }
import ./craft { Rig, Torque, electronics_power, fan_power }
import ./satellite { Drift }
import ./units { Energy, Ticks }

// A course lasts while the fans and the sun sensor stay as they are. It gives limits that ensure
// that, and a tick may start as long as none of them has been passed.
pub data Course {
  error: Offset,  // the turn that the controller believes is left
  rate: Rate,
  drift: Drift,  // none while the lamp is in view
  push: Torque,
  has_friction: Bool,
  slice_position: u32,
  charge: Energy,
  capacity: Energy,
  base_power: BasePower,  // what everything but the motor draws
  ticks: Ticks,
  ahead: Size,  // how far the craft may go
  behind: Size,
  fall: Size,  // how far its momentum may change
  rise: Size,
}

type BasePower = Int where 0 <= it <= electronics_power + fan_power

// A craft that's this slow crosses at most one slice of light in a tick.
pub const top_rate = 1 << slice_bits
pub type Rate = Int where -top_rate <= it <= top_rate

// Vector code works on this many ticks at a time.
pub const row_size = 16

// What the panel makes in each slice of a turn, and then in the first few again.
pub type Sunlight = [Power; 1024 + row_size]
pub type Power = i32 where 0 <= it <= 1_000_000

pub fn sunlight(rig: Rig) -> Sunlight {
  var powers: Sunlight = [0; 1024 + row_size]
  for slice in 0..powers.size { powers[slice] = i32(rig.solar_power(light_in(slice % 1024))) }
  powers
}
