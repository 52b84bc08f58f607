// The craft with its sensors and its control loop. The controller steers by what it believes, which
// comes from a gyro that drifts, and from a sun sensor whenever the lamp is in view.
import ./angle { Angle, full_turn }
import ./craft { Command, Craft, Rig, peak_power }
import ./steering
import ./units { Ticks, degree_per_second }

// The sun sensor is beside the panel, and sees 60 degrees to each side.
pub const sensor_reach = full_turn / 6

// What the gyro adds to the true rate. The controller knows its size, but not its direction.
pub type Drift = Int where -degree_per_second <= it <= degree_per_second

pub type Satellite {
  pub readonly craft: Craft,
  pub readonly drift: Drift,
  pub readonly now: Ticks,
  pub readonly believed_heading: Angle,
  pub readonly believed_rate: Int,
  pub readonly last_fix: Ticks,  // when the heading was last known exactly
}

// The controller is told where the craft was set down.
pub fn Satellite.new(craft: Craft, drift: Drift) -> Satellite {
  Satellite {
    craft,
    drift,
    now: 0,
    believed_heading: craft.heading,
    believed_rate: craft.rate,
    last_fix: 0,
  }
}

pub fn sees_lamp(rig: Rig, heading: Angle) -> Bool {
  heading.distance_to(rig.charging_heading()) <= sensor_reach
}

// Runs one tick, and reads the sensors. Returns false if there wasn't power for the command.
inline fn Satellite.tick(edit self, command: Command) -> Bool {
  is_powered = @craft.tick(command)
  @now += 1

  if sees_lamp(@craft.rig, @craft.heading) {
    @believed_rate = @craft.rate
    @believed_heading = @craft.heading
    @last_fix = @now
  } else {
    @believed_rate = @craft.rate + @drift
    @believed_heading = @believed_heading.turned(@believed_rate)
  }

  is_powered
}

inline fn Satellite.steer_to(self, bearing: Angle) -> Command {
  Command { torque: steering.torque(@believed_heading.offset_to(bearing), @believed_rate) }
}

pub fn Satellite.is_settled_on(self, bearing: Angle) -> Bool {
  steering.is_settled(@believed_heading.offset_to(bearing), @believed_rate)
}

// Turns to a bearing, and holds it until at least `earliest`. Returns false if the craft isn't
// settled there by `latest`.
fn Satellite.aim(edit self, bearing: Angle, earliest: Ticks, latest: Ticks) -> Bool {
  require @now <= latest, earliest <= latest
  claim old @now <= @now <= latest
  claim if result { @now >= earliest }
  claim @craft.charge >= old @craft.charge - (@now - old @now) * peak_power(false)

  while @now < earliest or not @is_settled_on(bearing) {
    invariant old @now <= @now <= latest
    invariant @craft.charge >= old @craft.charge - (@now - old @now) * peak_power(false)

    if @now == latest { return false }
    _ = @tick(@steer_to(bearing))
  }

  true
}
