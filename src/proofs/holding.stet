// Why the ticks are all alike while a bearing is held, or the craft is parked.
part of satellite

// Whether the panel stays in one slice of light, for the whole of a turn this far.
spec fn keeps_light(state: State, travel: Int) -> Bool {
  position = state.rig.charging_heading().slice_position(state.heading)
  0 <= position % slice_size + travel < slice_size
}

// Whether the lamp stays in view, or stays out of it, for the whole of a turn this far.
spec fn keeps_view(state: State, travel: Int) -> Bool {
  offset = state.rig.charging_heading().offset_to(state.heading)
  if not state.spell.is_lit {
    true
  } else if offset.abs() <= sensor_reach {
    (offset + travel).abs() <= sensor_reach
  } else {
    sensor_reach < offset.floor_mod(full_turn) + travel < full_turn - sensor_reach
  }
}

proof fn light_is_kept(state: State, travel: Int) {
  require keeps_light(state, travel)
  claim state.rig.power_at(state.heading.plus(travel)) == state.rig.power_at(state.heading)
}

proof fn view_is_kept(state: State, travel: Int) {
  require keeps_view(state, travel)
  claim (state.spell.is_lit and faces_lamp(state.rig, state.heading.plus(travel)))
    == state.sees_lamp()
}

// Whether these ticks would all have the same torque, rate and light, and the power for them.
spec fn can_glide(state: State, task: Task, ticks: Int) -> Bool {
  torque = state.wanted_torque(task.bearing)
  error = state.error(task.bearing)
  state.is_sound()
    and state.now > 0
    and state.rate
      == after_friction(state.rate + torque + state.rig.push(task.fans), state.rig.has_friction)
    and (state.believed_rate == 0
      or (error.abs() <= dead_band
        and (error - (ticks - 1) * state.believed_rate).abs() <= dead_band))
    and state.keeps_spell(ticks)
    and keeps_light(state, ticks * state.rate)
    and keeps_view(state, ticks * state.rate)
    and (state.wheel - ticks * torque).abs() <= top_wheel
    and state.charge >= ticks * task.most_power(state.rig)
}

spec fn after_glide(state: State, task: Task, ticks: Int) -> State {
  torque = state.wanted_torque(task.bearing)
  gain = state.solar_power() - task.base_power(state.rig) - power_for(torque)
  State {
    ..state,
    now: state.now + ticks,
    heading: state.heading.plus(ticks * state.rate),
    wheel: state.wheel - state.impulse(task, torque, ticks),
    charge: min(state.charge + ticks * gain, state.rig.capacity),
    believed_heading: state.believed_heading.plus(ticks * state.believed_rate),
    last_fix: if state.sees_lamp() { state.now + ticks } else { state.last_fix },
  }
}

proof fn can_glide_less(state: State, task: Task, ticks: Int, fewer: Int) {
  require can_glide(state, task, ticks), 0 < fewer <= ticks
  claim can_glide(state, task, fewer)
}

proof fn part_is_between(fewer: Int, ticks: Int, step: Int) {
  require 0 <= fewer <= ticks
  claim if step >= 0 {
    0 <= fewer * step <= ticks * step
  } else {
    ticks * step <= fewer * step <= 0
  }
}

proof fn glides(state: State, task: Task, ticks: Int) {
  require ticks == 0 or (ticks > 0 and can_glide(state, task, ticks))
  require state.is_sound(), state.now > 0
  claim state.run(task, ticks) == after_glide(state, task, ticks)

  if ticks > 0 {
    glides(state, task, ticks - 1)
    last = after_glide(state, task, ticks - 1)
    torque = state.wanted_torque(task.bearing)
    light_is_kept(state, (ticks - 1) * state.rate)
    view_is_kept(state, ticks * state.rate)
    prove last.error(task.bearing) == state.error(task.bearing) - (ticks - 1) * state.believed_rate
    prove last.wanted_torque(task.bearing) == torque
    prove power_for(torque) <= top_motor_power
    prove last.charge >= task.most_power(state.rig)
    push = state.rig.push(task.fans)
    impulse_is_between(state.rig, state.heading, state.rate, torque, push, ticks - 1, ticks - 1)
    ticks_with_power(last, task)
    prove last.tick(task).wheel == after_glide(state, task, ticks).wheel
    prove last.heading.plus(state.rate) == state.heading.plus(ticks * state.rate)
    prove last.believed_heading.plus(state.believed_rate)
      == state.believed_heading.plus(ticks * state.believed_rate)
    prove last.tick(task).charge == after_glide(state, task, ticks).charge
  }
}

// With enough charge, and room in the flywheel, the controller gets the torque that it wants.
proof fn ticks_with_power(state: State, task: Task) {
  spec torque = state.wanted_torque(task.bearing)
  spec next = state.tick(task)

  require state.charge >= task.most_power(state.rig), (state.wheel - torque).abs() <= top_wheel

  claim next.wheel == state.wheel - state.impulse(task, torque, 1)
  claim next.rate
    == after_friction(state.rate + torque + state.rig.push(task.fans), state.rig.has_friction)
  claim next.charge == min(
    state.charge + state.solar_power() - task.base_power(state.rig) - power_for(torque),
    state.rig.capacity,
  )
}

// Whether the flywheel is too full for a turn that the controller would ask for with this error.
spec fn is_stalled(state: State, error: Int) -> Bool {
  least = if state.sees_lamp() { 1 } else { stalling_error }
  (state.wheel == top_wheel and -half_turn < error <= -least)
    or (state.wheel == -top_wheel and least <= error < half_turn)
}

// A parked craft is flat, or else it's still and has no use of its fans to come. Then it's either
// at the lamp with nothing to correct, or stalled.
spec fn is_parked_for(state: State, order: Order, ticks: Int) -> Bool {
  is_charging = state.solar_power() > electronics_power
  highest_charge = if is_charging { state.rig.capacity } else { state.charge }
  error = state.error(order.bearing)
  state.is_sound()
    and state.now > 0
    and order.is_resting
    and state.keeps_spell(ticks)
    and keeps_light(state, ticks * state.rate)
    and keeps_view(state, ticks * state.rate)
    and if state.is_dead() {
      state.rate == 0 or not state.rig.has_friction
    } else {
      state.rate == 0
        and (not state.prepared_for(order).is_shedding
          or highest_charge < order.reserve + shedding_power)
        and ((state.sees_lamp() and state.wanted_torque(order.bearing) == 0)
          or (is_stalled(state, error) and is_stalled(state, error - ticks * state.believed_rate)))
    }
}

spec fn after_parking(state: State, order: Order, ticks: Int) -> State {
  charge = state.charge + ticks * (state.solar_power() - electronics_power)
  State {
    ..state.prepared_for(order),
    now: state.now + ticks,
    heading: state.heading.plus(ticks * state.rate),
    charge: max(min(charge, state.rig.capacity), 0),
    believed_heading: state.believed_heading.plus(ticks * state.believed_rate),
    last_fix: if state.sees_lamp() { state.now + ticks } else { state.last_fix },
  }
}

proof fn parks_for_a_tick(state: State, order: Order) {
  require is_parked_for(state, order, 1)
  claim state.searched(order).work_on(order) == after_parking(state, order, 1)

  view_is_kept(state, state.rate)
  prove state.searched(order) == state and state.task_for(order).fans is :off
}

proof fn stays_parked(state: State, order: Order, ticks: Int) {
  require is_parked_for(state, order, ticks), ticks > 0
  claim state.rest(order, ticks) == after_parking(state, order, ticks)

  if ticks == 1 {
    parks_for_a_tick(state, order)
  } else {
    part_is_between(ticks - 1, ticks, state.rate)
    part_is_between(ticks - 1, ticks, state.believed_rate)
    part_is_between(ticks - 1, ticks, state.solar_power() - electronics_power)
    stays_parked(state, order, ticks - 1)
    last = after_parking(state, order, ticks - 1)
    light_is_kept(state, (ticks - 1) * state.rate)
    view_is_kept(state, (ticks - 1) * state.rate)
    prove last.is_sound()
    keeps_the_rest(state, last, (ticks - 1) * state.rate, state.rate)
    prove state.is_dead()
      or last.error(order.bearing) == state.error(order.bearing) - (ticks - 1) * state.believed_rate
    prove is_parked_for(last, order, 1)
    parks_for_a_tick(last, order)
    prove last.heading.plus(state.rate) == state.heading.plus(ticks * state.rate)
    prove last.believed_heading.plus(state.believed_rate)
      == state.believed_heading.plus(ticks * state.believed_rate)
  }
}
