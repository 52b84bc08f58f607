// Makes a whole turn, and records it on the tape or replays it from there.
part of satellite

pub inline fn Satellite.snapshot(self) -> Snapshot {
  Snapshot {
    now: @now,
    last_fix: @last_fix,
    charge: @craft.charge,
    heading: @craft.heading,
    believed_heading: @believed_heading,
    rate: i32(@craft.rate),
    believed_rate: i32(@believed_rate),
    momentum: i32(@craft.momentum()),
    is_shedding: @is_shedding,
  }
}

pub inline fn Satellite.swap_tape(edit self, edit tape: Tape) { swap(edit tape, edit @tape) }

pub fn Satellite.start_recording(edit self, most_turns: Size) {
  @tape.start_recording(most_turns, @snapshot())
}

// Takes on the state of a craft with the same rig and the same launch, at this time or a later one.
pub inline fn Satellite.jump_to(edit self, state: Snapshot) {
  require state.matches_sensors(@craft.rig, @drift)

  @craft.jump_to(state.heading, state.rate, state.momentum, state.charge)
  (@now, @last_fix, @is_shedding) = (state.now, state.last_fix, state.is_shedding)
  (@believed_heading, @believed_rate) = (state.believed_heading, state.believed_rate)
}

// Narrows a turn's margins, to keep one of its steps clear of the hardware's limits.
inline fn note_limits(edit terms: Terms, rig: Rig, before: Snapshot, after: Snapshot) {
  ticks = after.now - before.now
  fastest_wheel = if ticks == 1 {
    (Int(before.momentum) - before.rate).abs()
  } else {
    max(Int(before.momentum).abs(), Int(after.momentum).abs()) + momentum_wobble + top_rate
  }

  wheel_room = top_wheel - top_torque - fastest_wheel
  terms.momentum.narrow(wheel_room, wheel_room)

  most_drawn = ticks * shedding_power
  highest_charge = min(before.charge + ticks * rig.lamp_power, after.charge + most_drawn)
  terms.charge.narrow(before.charge - most_drawn, rig.capacity - 1 - highest_charge)
}

// Narrows a turn's margins, so that the fans would have done the same in one step of a rest.
inline fn note_fans(
  edit terms: Terms,
  rig: Rig,
  reserve: Energy,
  before: Snapshot,
  after: Snapshot,
) {
  ticks = after.now - before.now
  spare = before.charge - reserve
  is_pushed = after.is_shedding and spare >= shedding_power
  if is_pushed {
    terms.charge.narrow(spare - ticks * shedding_power, unlimited)
  } else if after.is_shedding {
    terms.charge.narrow(unlimited, shedding_power - 1 - spare - (ticks - 1) * rig.lamp_power)
  }

  believed_momentum = Int(before.momentum) + before.believed_rate - before.rate
  first = shedding_leeway(rig, before.is_shedding, believed_momentum)
  terms.momentum.narrow(first.fall, first.rise)
  if ticks == 1 { return }

  later = shedding_leeway(rig, after.is_shedding, believed_momentum)
  change = Int(after.momentum) - before.momentum
  wobble = if is_pushed { 0 } else { momentum_wobble }  // The fans outweigh friction.
  terms.momentum.narrow(later.fall + min(change, 0) - wobble, later.rise - max(change, 0) - wobble)
}

// Whether a turn should stop here, for the order's own loop to look at the craft.
inline fn Satellite.should_pause(self, order: Order) -> Bool {
  @now == order.latest or @is_settled_on(order.bearing) or @craft.charge < peak_power(false)
}

// Steers until the craft has taken one step within `easing_distance`, or has to pause.
fn Satellite.record_turn(edit self, order: Order) {
  require @now < order.latest, order.earliest <= order.latest
  claim old @now <= @now <= order.latest
  claim @craft.rig == old @craft.rig and @craft.launch_momentum == old @craft.launch_momentum

  start = @snapshot()
  var terms = Terms {
    bearing: order.bearing,
    purpose: if order.is_resting { :rest } else { :shoot },
  }

  var before = start
  loop {
    is_last = @is_near(order.bearing)
    if is_last and not order.is_resting and @now < order.earliest { terms.purpose = :wait_to_shoot }
    @step(order)

    after = @snapshot()
    note_limits(edit terms, @craft.rig, before, after)
    if order.is_resting {
      note_fans(edit terms, @craft.rig, order.reserve, before, after)
    }

    if is_last or @should_pause(order) { return @tape.record(start, after, terms) }
    before = after
  }
}

// Works on an order for at least one tick.
inline fn Satellite.advance(edit self, order: Order) {
  require @now < order.latest, order.earliest <= order.latest
  claim old @now <= @now <= order.latest
  claim @craft.rig == old @craft.rig and @craft.launch_momentum == old @craft.launch_momentum

  // Until the first tick has read the sensors, the state is unlike any other.
  if @now == 0 or @is_near(order.bearing) or @craft.charge < peak_power(false) {
    return @step(order)
  }

  if @tape.is_recording { return @record_turn(order) }
  if @tape.replay(@snapshot(), order) is some(state) { return @jump_to(state) }

  @step(order)
  while not @is_near(order.bearing) and not @should_pause(order) { @step(order) }
}
