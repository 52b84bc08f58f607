// Makes a whole turn, and records it on the tape or replays it from there.
part of satellite

pub inline fn Satellite.snapshot(self) -> Snapshot {
  claim result.state(@craft.rig, @drift) == @state()

  Snapshot {
    now: @now,
    spell: @craft.spell,
    last_fix: @last_fix,
    charge: @craft.charge,
    heading: @craft.heading,
    believed_heading: @believed_heading,
    rate: i32(@craft.rate),
    believed_rate: i32(@believed_rate),
    momentum: i32(@craft.momentum()),
    is_shedding: @is_shedding,
    lowest_dawn: @lowest_dawn,
  }
}

pub inline fn Satellite.swap_tape(edit self, edit tape: Tape) { swap(edit tape, edit @tape) }

pub fn Satellite.start_recording(edit self, reserve: Energy, most_turns: Size) {
  @tape.start_recording(Setup { rig: @craft.rig, drift: @drift, reserve }, most_turns, @snapshot())
}

// Takes on the state of a craft with the same rig and the same launch.
pub inline fn Satellite.jump_to(edit self, state: Snapshot) {
  proved require state.state(@craft.rig, @drift).is_sound()
  proved require @craft.rig.has_fans
    or @craft.rig.has_friction
    or state.momentum == @craft.launch_momentum
  claim @state() == state.state(old @craft.rig, old @drift)
  claim @craft.launch_momentum == old @craft.launch_momentum

  @craft.jump_to(state.heading, state.rate, state.momentum, state.charge)
  (@craft.spell, @lowest_dawn) = (state.spell, state.lowest_dawn)
  (@now, @last_fix, @is_shedding) = (state.now, state.last_fix, state.is_shedding)
  (@believed_heading, @believed_rate) = (state.believed_heading, state.believed_rate)
}

// Narrows a turn's margins, to keep one of its steps clear of the hardware's limits.
inline fn note_limits(
  edit terms: Terms,
  rig: Rig,
  before: Snapshot,
  after: Snapshot,
  step: ProofOnly<Origin>,
) {
  proved require is_step_between(step, before, after), step.state.rig == rig
  claim terms.bearing == old terms.bearing and terms.purpose == old terms.purpose
  claim every shift: Shift {
    if terms.covers(shift) {
      (old terms).covers(shift) and every tick in 0..after.now - before.now {
        keeps_off_limits(step.after(tick), step.order, shift)
      }
    }
  }

  ticks = after.now - before.now
  fastest_wheel = if ticks == 1 {
    (Int(before.momentum) - before.rate).abs()
  } else {
    max(Int(before.momentum).abs(), Int(after.momentum).abs()) + momentum_wobble + top_rate
  }

  wheel_room = top_wheel - top_torque - fastest_wheel
  terms.momentum.narrow(wheel_room, wheel_room)

  most_drawn = ticks * shedding_power
  highest_charge = min(before.charge + ticks * rig.lamp_power, after.charge + most_drawn)
  terms.charge.narrow(before.charge - most_drawn, rig.capacity - 1 - highest_charge)
  prove every tick in 0..ticks {
    step.after(tick).wheel.abs() <= fastest_wheel
      and step.after(tick).charge >= before.charge - most_drawn + shedding_power
      and step.after(tick).work_on(step.order).charge <= highest_charge
  } by {
    step_is_bounded(step, after.state(rig, step.state.drift), tick)
  }
}

// Narrows a turn's margins, so that the fans would have done the same in one step of a rest.
inline fn note_fans(
  edit terms: Terms,
  rig: Rig,
  reserve: Energy,
  before: Snapshot,
  after: Snapshot,
  step: ProofOnly<Origin>,
) {
  proved require is_step_between(step, before, after), step.state.rig == rig
  proved require step.order.is_resting, step.order.reserve == reserve
  claim terms.bearing == old terms.bearing and terms.purpose == old terms.purpose
  claim every shift: Shift {
    if terms.covers(shift) {
      (old terms).covers(shift) and every tick in 0..after.now - before.now {
        keeps_fans(step.after(tick), step.order, shift)
      }
    }
  }

  ticks = after.now - before.now
  spare = before.charge - reserve
  is_pushed = after.is_shedding and spare >= shedding_power
  if is_pushed {
    terms.charge.narrow(spare - ticks * shedding_power, unlimited)
  } else if after.is_shedding {
    terms.charge.narrow(unlimited, shedding_power - 1 - spare - (ticks - 1) * rig.lamp_power)
  }

  believed_momentum = Int(before.momentum) + before.believed_rate - before.rate
  first = shedding_leeway(rig, before.is_shedding, believed_momentum)
  terms.momentum.narrow(first.fall, first.rise)
  if ticks > 1 {
    later = shedding_leeway(rig, after.is_shedding, believed_momentum)
    change = Int(after.momentum) - before.momentum
    wobble = if is_pushed { 0 } else { momentum_wobble }  // The fans outweigh friction.
    terms.momentum.narrow(
      later.fall + min(change, 0) - wobble,
      later.rise - max(change, 0) - wobble,
    )
  }

  prove every shift: Shift {
    if terms.covers(shift) {
      every tick in 0..ticks { keeps_fans(step.after(tick), step.order, shift) }
    }
  } by {
    prove every tick in 0..ticks { keeps_fans(step.after(tick), step.order, shift) } by {
      step_is_bounded(step, after.state(rig, step.state.drift), tick)
      prove (rig.push(step.state.task_for(step.order).fans) != 0) == is_pushed
    }
  }
}

// Whether a turn should stop here, for the order's own loop to look at the craft. One that
// isn't moving may have stalled.
inline fn Satellite.should_pause(self, order: Order) -> Bool {
  @now == order.latest
    or @is_settled_on(order.bearing)
    or @craft.charge < peak_power(false)
    or @craft.rate == 0
}

// Steers until the craft has taken one step within `easing_distance`, or has to pause.
fn Satellite.record_turn(edit self, order: Order) {
  require @now < order.latest, order.earliest <= order.latest
  proved require not @state().must_stop(order), @now > 0, @craft.spell.is_endless()
  claim old @now <= @now <= order.latest and (old @state()).reaches(order, @state())
  claim @craft.rig == old @craft.rig and @craft.launch_momentum == old @craft.launch_momentum

  start = @snapshot()
  var terms = Terms {
    bearing: order.bearing,
    purpose: if order.is_resting { :rest } else { :shoot },
  }

  spec origin = Origin { state: @state(), order }
  var before = start
  loop {
    invariant start.now <= @now < order.latest and before.state(@craft.rig, @drift) == @state()
    invariant @state() == origin.after(@now - start.now) and @craft.spell.is_endless()
    invariant terms.holds_for(origin, @now - start.now) and terms.purpose is not :wait_to_shoot
    invariant @state() == origin.state
      or (origin.state.reaches(order, @state()) and not @state().may_stop(order))

    spec earlier = terms
    spec step = Origin { state: @state(), order }
    is_last = @is_near(order.bearing)
    if is_last and not order.is_resting and @now < order.earliest { terms.purpose = :wait_to_shoot }
    @step(order)

    after = @snapshot()
    note_limits(edit terms, @craft.rig, before, after, proof_only(step))
    if order.is_resting {
      note_fans(edit terms, @craft.rig, order.reserve, before, after, proof_only(step))
    }

    proof terms_still_hold(origin, before.now - start.now, earlier, @state(), terms)
    proof step_goes_on(origin.state, order, step.state, @state())
    if is_last or @should_pause(order) {
      return @tape.record(@craft.rig, @drift, order, start, after, terms)
    }

    before = after
  }
}

// Works on an order for at least one tick.
inline fn Satellite.advance(edit self, order: Order) {
  require @now < order.latest, order.earliest <= order.latest
  proved require not @state().must_stop(order)
  claim old @now <= @now <= order.latest and (old @state()).reaches(order, @state())
  claim @craft.rig == old @craft.rig and @craft.launch_momentum == old @craft.launch_momentum

  spec start = @state()

  // Until the first tick has read the sensors, the state is unlike any other.
  if @now == 0 or @is_near(order.bearing) or @craft.charge < peak_power(false) {
    @step(order)
    proof step_goes_on(start, order, start, @state())
    return
  }

  if @craft.spell.is_endless() {
    if @tape.is_recording { return @record_turn(order) }
    if @tape.replay(@craft.rig, @drift, @snapshot(), order) is some(state) {
      proof model.orders_keep_the_rules(start, order, state.now - @now)
      return @jump_to(state)
    }
  }

  loop {
    invariant @state() == start or start.reaches(order, @state())

    @step(order)
    if @is_near(order.bearing) or @should_pause(order) { return }
  }
}
