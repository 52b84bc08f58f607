// Why a turn's margins are narrow enough for every tick of its steps.
part of satellite

// Whether these snapshots are from before and after one step from an origin.
spec fn is_step_between(origin: Origin, before: Snapshot, after: Snapshot) -> Bool {
  Origin { state, order } = origin
  state.is_sound()
    and state.now > 0
    and state.spell.is_endless()
    and state == before.state(state.rig, state.drift)
    and is_step(state, order, after.state(state.rig, state.drift))
}

// How far the charge and the momentum can be, in any tick of a step, from those at its ends.
proof fn step_is_bounded(origin: Origin, end: State, tick: Int) {
  spec start = origin.state
  spec state = origin.after(tick)
  spec next = state.work_on(origin.order)
  spec ticks = end.now - start.now

  require start.is_sound(), is_step(start, origin.order, end), 0 <= tick < ticks

  claim state.is_sound() and end.is_shedding == start.prepared_for(origin.order).is_shedding
  claim state.charge >= start.charge - (ticks - 1) * shedding_power
  claim state.charge <= start.charge + (ticks - 1) * start.rig.lamp_power
  claim next.charge
    <= min(start.charge + ticks * start.rig.lamp_power, end.charge + ticks * shedding_power)
  claim if tick == 0 {
    state == start and (ticks == 1 or start.rate.abs() <= top_rate)
  } else {
    is_inside_step(start, state, end, origin.order)
  }

  model.orders_keep_the_rules(start, origin.order, tick)
  model.orders_keep_the_rules(start, origin.order, tick + 1)
  model.orders_add_up(start, origin.order, tick + 1, ticks - tick - 1)
  model.orders_keep_the_rules(next, origin.order, ticks - tick - 1)
  prove end == origin.after(ticks - 1).work_on(origin.order)
}

// A step's margins, added to those of the turn so far, are right for the longer turn.
proof fn terms_still_hold(origin: Origin, ticks: Int, earlier: Terms, end: State, terms: Terms) {
  spec order = origin.order
  spec step = Origin { state: origin.after(ticks), order }

  require ticks >= 0, earlier.holds_for(origin, ticks), earlier.purpose is not :wait_to_shoot
  require is_step(step.state, order, end), ticks == 0 or not step.state.may_stop(order)
  require terms.bearing == earlier.bearing
  require terms.purpose
    == if is_waiting(step.state, order) { :wait_to_shoot } else { earlier.purpose }
  require every shift: Shift {
    if terms.covers(shift) {
      earlier.covers(shift) and every tick in 0..end.now - step.state.now {
        keeps_off_limits(step.after(tick), order, shift)
          and keeps_fans(step.after(tick), order, shift)
      }
    }
  }

  claim terms.holds_for(origin, end.now - origin.state.now)
  claim end == origin.after(end.now - origin.state.now)

  total = end.now - origin.state.now
  prove every tick in ticks..=total { origin.after(tick) == step.after(tick - ticks) }

  prove terms.purpose is :wait_to_shoot
    or every tick in 1..total { not origin.after(tick).may_stop(order) }
}

// A step takes a craft further on its way, as long as it didn't have to stop first.
proof fn step_goes_on(start: State, order: Order, middle: State, end: State) {
  require middle == start or (start.reaches(order, middle) and not middle.must_stop(order))
  require is_step(middle, order, end)
  claim start.reaches(order, end)

  if middle != start { model.reaches_further(start, order, middle, end) }
}
