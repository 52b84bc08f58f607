// The simulation's units. They're all integers, so a run gives the same answer everywhere.
import ./angle { full_turn }

pub const ticks_per_second = 100

// A century keeps every product of a time and a power or a rate well inside an Int.
pub const longest_time = 36_500 * 24 * 3600 * ticks_per_second
pub type Ticks = Int where 0 <= it <= longest_time

// Energy is counted in milliwatt-ticks, so a power is also the energy that one tick takes.
pub type Milliwatts = Int where 0 <= it <= 1_000_000
pub const joule = 1000 * ticks_per_second
pub const most_energy = 1_000_000_000 * joule
pub type Energy = Int where 0 <= it <= most_energy

// A rate is in steps per tick. The craft's inertia is 1, so its rate is also its angular momentum,
// and a torque is the change in that rate over one tick.
pub const degree_per_second = full_turn / (360 * ticks_per_second)

// The flywheel has 1/200 of the craft's inertia. This is its momentum at 1 rpm, or 6 degrees a
// second.
pub const wheel_rpm = 6 * degree_per_second / 200
