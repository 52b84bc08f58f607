// The hardware and its physics: a craft on a turntable, with a flywheel, fans and a battery. The
// camera looks along the heading, and the solar panel is on the back.
import ./angle { Angle, Light, full_light, light_in, slice_bits, slice_size }
import ./eclipses { Schedule, Spell, no_eclipses }
import ./units { Energy, Milliwatts, Ticks, degree_per_second, ticks_per_second, wheel_rpm }

pub const top_wheel = 3000 * wheel_rpm
pub const top_torque: Int = 20 * degree_per_second / ticks_per_second
pub const fan_torque = 3 * degree_per_second / ticks_per_second

// The turntable's friction takes one part in this many of the craft's rate in each tick.
pub const friction_divisor = 1 << friction_bits
pub const friction_bits = 11

// A craft that only follows its gyro's drift is slower than this.
const top_creep = degree_per_second / 4

// What each part draws, in milliwatts.
pub const electronics_power = 100
pub const top_motor_power = 400
pub const fan_power = 600
pub const camera_power = 1500

pub type Torque = Int where -top_torque <= it <= top_torque

// What stays the same for a whole run.
pub data Rig {
  lamp: Angle,
  lamp_power: Milliwatts,  // what the panel makes when it faces the lamp
  capacity: Energy,
  has_fans: Bool,
  has_friction: Bool,
  eclipses: Schedule = no_eclipses,
}

// The heading at which the panel faces the lamp.
pub fn Rig.charging_heading(self) -> Angle { @lamp.opposite() }

pub fn Rig.solar_power(self, light: Light) -> Milliwatts { @lamp_power * light / full_light }

pub spec fn Rig.slice_at(self, heading: Angle) -> Int {
  @charging_heading().slice_position(heading) >> slice_bits
}

// What the panel makes in a slice of the turn.
pub spec fn Rig.power_in(self, slice: Int) -> Int {
  opaque

  claim 0 <= result <= @lamp_power

  @solar_power(light_in(slice.floor_mod(1024)))
}

pub spec fn Rig.power_at(self, heading: Angle) -> Int { @power_in(@slice_at(heading)) }

pub type Fans = off | clockwise | counterclockwise

// The torque that the fans put on the craft.
pub fn Rig.push(self, fans: Fans) -> Torque {
  match if @has_fans { fans } else { Fans.off } {
    :off => 0
    :clockwise => -fan_torque
    :counterclockwise => fan_torque
  }
}

// What the controller asks for during one tick. The torque is on the craft.
pub data Command { torque: Torque = 0, fans: Fans = :off, is_shooting: Bool = false }

pub type Craft {
  pub readonly rig: Rig,
  pub readonly heading: Angle,
  pub readonly rate: Int,
  pub readonly wheel: Int,  // angular momentum, as seen from the room
  pub readonly charge: Int,
  pub readonly launch_momentum: Int,
  pub spell: Spell,  // A craft has no clock, so whoever runs its ticks keeps this up to date.
}
  // With fans and friction off, nothing changes the combined angular momentum.
  claim if not @rig.has_fans and not @rig.has_friction { @rate + @wheel == @launch_momentum }
  // The flywheel stays within its top speed, and the battery between nothing and its capacity.
  claim -top_wheel <= @wheel <= top_wheel
  claim 0 <= @charge <= @rig.capacity

// The flywheel starts at rest.
pub fn Craft.new(rig: Rig, heading: Angle, rate: Int, charge: Energy) -> Craft {
  require charge <= rig.capacity

  Craft {
    rig,
    heading,
    rate,
    wheel: 0,
    charge,
    launch_momentum: rate,
    spell: rig.eclipses.spell_at(0),
  }
}

pub fn Craft.momentum(self) -> Int { @rate + @wheel }

pub inline fn Craft.power_when_lit(self) -> Milliwatts {
  @rig.solar_power(@rig.charging_heading().light_from(@heading))
}

pub fn Craft.solar_power(self) -> Milliwatts {
  claim result == if @spell.is_lit { @rig.power_at(@heading) } else { 0 }

  if @spell.is_lit { @power_when_lit() } else { 0 }
}

// What the motor draws. It rounds up, so that no torque is free.
pub spec fn power_for(torque: Int) -> Int {
  (torque.abs() * top_motor_power + top_torque - 1) / top_torque
}

pub fn motor_power(torque: Torque) -> Int {
  claim result == power_for(torque)

  (u32(torque.abs()) * top_motor_power + (top_torque - 1)) / top_torque
}

// What a tick draws, apart from the electronics.
fn power_demand(torque: Torque, push: Torque, is_shooting: Bool) -> Int {
  var demand = motor_power(torque)
  if push != 0 { demand += fan_power }
  if is_shooting { demand += camera_power }
  demand
}

// Rounds away from zero, so that a coasting craft comes to a stop.
pub fn drag(rate: Int) -> Int {
  claim rate - result == after_friction(rate, true)

  if rate > 0 { -(-rate >> friction_bits) } else { rate >> friction_bits }
}

// What the turntable takes from a rate in one tick, which is nothing with friction off.
pub inline fn drag_if(has_friction: Bool, rate: Int) -> Int {
  if has_friction { drag(rate) } else { 0 }
}

// The tightest loops only go forward, and there `drag_if` is
// `(rate + friction_divisor - 1) >> this`. Shifting by 63 leaves nothing of a positive Int, so one
// loop serves with friction or without, and has no branch for it.
pub inline fn forward_drag_shift(has_friction: Bool) -> Int {
  if has_friction { friction_bits } else { 63 }
}

// What's left of a rate after one tick of friction, if there is any.
pub spec fn after_friction(rate: Int, has_friction: Bool) -> Int {
  lost = (rate.abs() + friction_divisor - 1) / friction_divisor
  if not has_friction { rate } else if rate > 0 { rate - lost } else { rate + lost }
}

// Whether the craft is all but still, and the motor does nothing but make up for friction.
pub spec fn creeps(rate: Int, torque: Int, push: Int, has_friction: Bool) -> Bool {
  has_friction
    and push == 0
    and rate.abs() <= top_creep
    and after_friction(rate + torque, true) == rate
}

// What the flywheel gives the craft in this many ticks that all have the same torque and rate.
//
// The drag on a creeping craft is about one unit a tick, or far less, so rounding it up adds a lot
// over an eclipse. But the motor's torque then cancels it, whatever its size. So the flywheel only
// gives what both really come to, which is one unit for each `friction_divisor` steps of the table.
pub spec fn Rig.impulse(
  self,
  heading: Angle,
  rate: Int,
  torque: Int,
  push: Int,
  ticks: Int,
) -> Int {
  opaque

  claim if torque == 0 or not creeps(rate, torque, push, @has_friction) { result == ticks * torque }

  if not creeps(rate, torque, push, @has_friction) { return ticks * torque }
  (Int(heading.steps) % friction_divisor + ticks * rate).floor_div(friction_divisor)
}

// A craft creeps while it follows its gyro's drift against friction: it's all but still, and the
// motor only cancels the drag. The flywheel then gives less than the motor's torque, for the reason
// at `Rig.impulse`. So a shortcut that adds up torques has to stop short of any such tick.
pub inline fn is_creeping(rate: Int, torque: Int, push: Int, has_friction: Bool) -> Bool {
  claim result == creeps(rate, torque, push, has_friction)

  rate.abs() <= top_creep and torque == drag(rate + torque) and push == 0 and has_friction
}

// What the flywheel gives up in these ticks, which is their torques unless the craft creeps.
pub inline fn Rig.motor_impulse(
  self,
  heading: Angle,
  rate: Int,
  torque: Int,
  push: Int,
  ticks: Ticks,
) -> Int {
  claim result == @impulse(heading, rate, torque, push, ticks)

  if not is_creeping(rate, torque, push, @has_friction) { return ticks * torque }
  (Int(heading.steps) % friction_divisor + ticks * rate) >> friction_bits
}

// A creeping craft takes no more from the flywheel than its rounded torques, and takes it steadily.
pub proof fn impulse_is_between(
  rig: Rig,
  heading: Angle,
  rate: Int,
  torque: Int,
  push: Int,
  fewer: Int,
  ticks: Int,
) {
  spec part = rig.impulse(heading, rate, torque, push, fewer)
  spec whole = rig.impulse(heading, rate, torque, push, ticks)

  require 0 <= fewer <= ticks

  claim if torque >= 0 {
    0 <= part <= whole <= ticks * torque
  } else {
    ticks * torque <= whole <= part <= 0
  }
}

// The most that a tick can draw with the fans off.
pub fn peak_power(is_shooting: Bool) -> Milliwatts {
  electronics_power + top_motor_power + if is_shooting { camera_power } else { 0 }
}

// Runs one tick. Returns false if there wasn't enough power, in which case the motor, the fans and
// the camera all stay off.
pub inline fn Craft.tick(edit self, command: Command) -> Bool {
  claim @rig == old @rig and @spell == old @spell and @launch_momentum == old @launch_momentum
  claim @heading == (old @heading).turned(@rate)
  claim if command.fans is :off { @charge >= old @charge - peak_power(command.is_shooting) }

  // At its top speed, the flywheel can't take any more.
  torque = command.torque.clamp(@wheel - top_wheel, @wheel + top_wheel)
  push = @rig.push(command.fans)
  demand = power_demand(torque, push, command.is_shooting)

  var balance = @charge + @solar_power() - electronics_power
  is_powered = demand <= balance
  if is_powered {
    balance -= demand
    @wheel -= @rig.motor_impulse(@heading, @rate, torque, push, 1)
    @rate += torque + push
  }

  @charge = balance.clamp(0, @rig.capacity)  // A full battery wastes what's left over.
  @rate -= drag_if(@rig.has_friction, @rate)
  @heading = @heading.turned(@rate)
  is_powered
}

// Whether a powered tick would leave the rate as it is, if the flywheel has room.
pub fn Craft.is_steady(self, command: Command) -> Bool {
  change = command.torque + @rig.push(command.fans)
  change == drag_if(@rig.has_friction, @rate + change)
}

// How many of these ticks can each take a step, and stay within `room` all told.
pub inline fn steps_within(ticks: Ticks, step: Int, room: Int) -> Ticks {
  require step >= 0, room >= 0
  claim result <= ticks and result * step <= room

  if ticks * step <= room { ticks } else { room / step }
}

// How far the craft can turn one way in the same slice of light.
pub inline fn Craft.light_room(self, is_counterclockwise: Bool) -> Size {
  into_slice = Int(@rig.charging_heading().slice_position(@heading)) % slice_size
  if is_counterclockwise { slice_size - 1 - into_slice } else { into_slice }
}

// How many of these steady ticks have the same light, and room in the flywheel.
pub inline fn Craft.glide_limit(self, torque: Torque, ticks: Ticks) -> Ticks {
  claim result <= ticks and result * @rate.abs() <= @light_room(@rate > 0)
  claim (@wheel - result * torque).abs() <= top_wheel

  light_room = @light_room(@rate > 0)
  wheel_room = top_wheel + if torque > 0 { @wheel } else { -@wheel }
  steps_within(steps_within(ticks, @rate.abs(), light_room), torque.abs(), wheel_room)
}

// What a powered tick adds to the battery, if that and the flywheel have room.
pub inline fn Craft.gain(self, command: Command) -> Int {
  demand = power_demand(command.torque, @rig.push(command.fans), command.is_shooting)
  @solar_power() - electronics_power - demand
}

// The same as this many steady ticks, if they're all powered and within `glide_limit`.
pub inline fn Craft.glide(edit self, command: Command, ticks: Ticks) {
  spec push = (old @rig).push(command.fans)
  require @is_steady(command)
  proved require (@wheel - ticks * command.torque).abs() <= top_wheel
  proved require @charge + ticks * @gain(command) >= 0
  claim @rig == old @rig and @spell == old @spell and @launch_momentum == old @launch_momentum
  claim @heading == (old @heading).turned(ticks * @rate) and @rate == old @rate
  claim @wheel == old @wheel - @rig.impulse(old @heading, @rate, command.torque, push, ticks)
  claim @charge == min(old @charge + ticks * (old self).gain(command), @rig.capacity)

  @charge = min(@charge + ticks * @gain(command), @rig.capacity)
  @wheel -= @rig.motor_impulse(@heading, @rate, command.torque, @rig.push(command.fans), ticks)
  @heading = @heading.turned(ticks * @rate)
}

// What came of several powered ticks: how far the craft went, its final rate and charge, and all of
// the motor's torques added up.
pub data Leg { ticks: Ticks, travel: Int, rate: Int, torque: Int, charge: Int }

pub inline fn Craft.follow(edit self, leg: Leg) {
  proved require 0 <= leg.charge <= @rig.capacity, (@wheel - leg.torque).abs() <= top_wheel
  proved require @rig.has_fans or @rig.has_friction or leg.rate == @rate + leg.torque
  claim @rig == old @rig
    and @spell == old @spell
    and @launch_momentum == old @launch_momentum
    and @charge == leg.charge

  @wheel -= leg.torque
  @rate = leg.rate
  @heading = @heading.turned(leg.travel)
  @charge = leg.charge
}

pub inline fn Craft.jump_to(edit self, heading: Angle, rate: Int, momentum: Int, charge: Int) {
  proved require 0 <= charge <= @rig.capacity, (momentum - rate).abs() <= top_wheel
  proved require @rig.has_fans or @rig.has_friction or momentum == @launch_momentum

  (@heading, @rate, @wheel, @charge) = (heading, rate, momentum - rate, charge)
}

// Whether the battery is flat, in too little light to run anything or to recover.
pub fn Craft.is_dead(self) -> Bool { @charge == 0 and @solar_power() <= electronics_power }

// Whether it has stopped with a flat battery, where even a lamp that's lit can't revive it.
pub fn Craft.is_stranded(self) -> Bool {
  @charge == 0 and @rate == 0 and @power_when_lit() <= electronics_power
}

// The same as this many ticks with an empty command, if the light on the panel stays the same.
pub fn Craft.coast(edit self, ticks: Ticks) {
  require @rate == 0 or not @rig.has_friction

  @charge = (@charge + ticks * (@solar_power() - electronics_power)).clamp(0, @rig.capacity)
  @heading = @heading.turned(ticks * @rate)
}
