// Reuses what another craft did from nearly the same state.
//
// The craft's motion doesn't depend on its momentum or its charge, until one of them meets a limit
// or switches the fans. So if all else is equal, and they differ by less than that, both crafts
// move alike, and the difference stays as it was.
part of satellite

// How much less or more momentum, and charge, the craft could have had and still done the same. If
// either of a pair is negative, it needed exactly what it had.
pub data Margins { fall: Int, rise: Int, drain: Int, fill: Int }

const widest_margins = Margins {
  fall: unlimited,
  rise: unlimited,
  drain: unlimited,
  fill: unlimited,
}

inline fn is_within_margins(difference: Int, below: Int, above: Int) -> Bool {
  difference == 0 or (min(below, above) >= 0 and -below <= difference <= above)
}

// Friction can move the momentum this far beyond where it is at either end of a leg.
const momentum_wobble = 8192

// Notes that the flywheel and the charge have been within these bounds.
inline fn Satellite.note_extremes(
  edit self,
  fastest_wheel: Int,
  lowest_charge: Int,
  highest_charge: Int,
) {
  wheel_room = top_wheel - 2 * top_torque - fastest_wheel
  @margins = Margins {
    fall: min(@margins.fall, wheel_room),
    rise: min(@margins.rise, wheel_room),
    drain: min(@margins.drain, lowest_charge - peak_power(true)),
    fill: min(@margins.fill, @craft.rig.capacity - 1 - highest_charge),
  }
}

inline fn Satellite.note_state(edit self) {
  @note_extremes(@craft.wheel.abs(), @craft.charge, @craft.charge)
}

// Notes that the controller's choice would have changed outside `leeway`, and that the momentum has
// since changed by `change`, give or take `wobble`.
inline fn Satellite.note_choice(edit self, leeway: Leeway, change: Int = 0, wobble: Size = 0) {
  @margins.fall = min(@margins.fall, leeway.fall + min(change, 0) - wobble)
  @margins.rise = min(@margins.rise, leeway.rise - max(change, 0) - wobble)
}

// Notes that for some ticks, the fans were run or not by how much the battery had to spare.
inline fn Satellite.note_spare(edit self, spare: Int, ticks: Ticks) {
  if spare >= shedding_power {
    @margins.drain = min(@margins.drain, spare - ticks * shedding_power)
  } else {
    @margins.fill =
      min(@margins.fill, shedding_power - 1 - spare - (ticks - 1) * @craft.rig.lamp_power)
  }
}

// Returns the margins of what the craft has done since the last call.
pub fn Satellite.take_margins(edit self) -> Margins {
  margins = replace(edit @margins, widest_margins)
  @note_state()
  margins
}

// All that changes as a satellite flies.
pub data Snapshot {
  now: Ticks,
  last_fix: Ticks,
  heading: Angle,
  believed_heading: Angle,
  rate: i32,
  believed_rate: i32,
  momentum: i32,
  is_shedding: Bool,
  charge: Energy,
}

pub fn Satellite.snapshot(self) -> Snapshot {
  Snapshot {
    now: @now,
    last_fix: @last_fix,
    heading: @craft.heading,
    believed_heading: @believed_heading,
    rate: i32(@craft.rate),
    believed_rate: i32(@believed_rate),
    momentum: i32(@craft.momentum()),
    is_shedding: @is_shedding,
    charge: @craft.charge,
  }
}

// Takes on the state of a craft with the same rig and the same launch, at a later time.
pub inline fn Satellite.jump_to(edit self, state: Snapshot) {
  require state.now >= @now

  @craft.jump_to(state.heading, state.rate, state.momentum, state.charge)
  @track = proof_only(
    (@track + List<Angle?>.filled(state.now - @now, none))[..state.now] + [@craft.heading]
  )
  (@now, @last_fix, @is_shedding) = (state.now, state.last_fix, state.is_shedding)
  (@believed_heading, @believed_rate) = (state.believed_heading, state.believed_rate)
}

// Does what took another craft from `before` to `after`, if the same order would do just that here.
// Returns false, and changes nothing, if it might not.
pub inline fn Satellite.replay(
  edit self,
  before: Snapshot,
  after: Snapshot,
  margins: Margins,
) -> Bool {
  here = @snapshot()
  extra_momentum = here.momentum - before.momentum
  extra_charge = here.charge - before.charge
  if here != Snapshot { ..before, momentum: here.momentum, charge: here.charge }
      or not is_within_margins(extra_momentum, margins.fall, margins.rise)
      or not is_within_margins(extra_charge, margins.drain, margins.fill) {
    return false
  }

  @jump_to(Snapshot {
    ..after,
    momentum: after.momentum + extra_momentum,
    charge: after.charge + extra_charge,
  })

  true
}
