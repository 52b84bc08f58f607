// Why the ticks are all alike while a bearing is held, or the craft is parked.
part of satellite

// Whether the panel stays in one slice of light, for the whole of a turn this far.
spec fn keeps_light(state: State, travel: Int) -> Bool {
  position = state.rig.charging_heading().slice_position(state.heading)
  0 <= position % slice_size + travel < slice_size
}

// Whether the lamp stays in view, or stays out of it, for the whole of a turn this far.
spec fn keeps_view(state: State, travel: Int) -> Bool {
  offset = state.rig.charging_heading().offset_to(state.heading)
  if offset.abs() <= sensor_reach {
    (offset + travel).abs() <= sensor_reach
  } else {
    sensor_reach < offset.floor_mod(full_turn) + travel < full_turn - sensor_reach
  }
}

proof fn light_is_kept(state: State, travel: Int) {
  require keeps_light(state, travel)
  claim state.rig.power_at(state.heading.plus(travel)) == state.rig.power_at(state.heading)
}

proof fn view_is_kept(state: State, travel: Int) {
  require keeps_view(state, travel)
  claim (state.spell.is_lit and faces_lamp(state.rig, state.heading.plus(travel)))
    == state.sees_lamp()
}

// Whether these ticks would all have the same torque, rate and light, and the power for them.
spec fn can_glide(state: State, task: Task, ticks: Int) -> Bool {
  torque = state.wanted_torque(task.bearing)
  error = state.error(task.bearing)
  state.is_sound()
    and state.now > 0
    and state.rate
      == after_friction(state.rate + torque + state.rig.push(task.fans), state.rig.has_friction)
    and (state.believed_rate == 0
      or (error.abs() <= dead_band
        and (error - (ticks - 1) * state.believed_rate).abs() <= dead_band))
    and keeps_light(state, ticks * state.rate)
    and keeps_view(state, ticks * state.rate)
    and (state.wheel - ticks * torque).abs() <= top_wheel
    and state.charge >= ticks * task.most_power(state.rig)
}

spec fn after_glide(state: State, task: Task, ticks: Int) -> State {
  torque = state.wanted_torque(task.bearing)
  gain = state.rig.power_at(state.heading) - task.base_power(state.rig) - power_for(torque)
  State {
    ..state,
    now: state.now + ticks,
    heading: state.heading.plus(ticks * state.rate),
    wheel: state.wheel - ticks * torque,
    charge: min(state.charge + ticks * gain, state.rig.capacity),
    believed_heading: state.believed_heading.plus(ticks * state.believed_rate),
    last_fix: if state.sees_lamp() { state.now + ticks } else { state.last_fix },
  }
}

proof fn can_glide_less(state: State, task: Task, ticks: Int, fewer: Int) {
  require can_glide(state, task, ticks), 0 < fewer <= ticks
  claim can_glide(state, task, fewer)

  part_is_between(fewer, ticks, state.rate)
  part_is_between(fewer, ticks, state.wanted_torque(task.bearing))
}

proof fn part_is_between(fewer: Int, ticks: Int, step: Int) {
  require 0 <= fewer <= ticks
  claim if step >= 0 {
    0 <= fewer * step <= ticks * step
  } else {
    ticks * step <= fewer * step <= 0
  }
}

proof fn glides(state: State, task: Task, ticks: Int) {
  require ticks == 0 or (ticks > 0 and can_glide(state, task, ticks))
  require state.is_sound(), state.now > 0
  claim state.run(task, ticks) == after_glide(state, task, ticks)

  if ticks > 0 {
    if ticks > 1 { can_glide_less(state, task, ticks, ticks - 1) }
    glides(state, task, ticks - 1)
    last = after_glide(state, task, ticks - 1)
    torque = state.wanted_torque(task.bearing)
    light_is_kept(state, (ticks - 1) * state.rate)
    view_is_kept(state, ticks * state.rate)
    prove last.error(task.bearing) == state.error(task.bearing) - (ticks - 1) * state.believed_rate
    prove last.wanted_torque(task.bearing) == torque
    prove power_for(torque) <= top_motor_power
    prove last.charge >= task.most_power(state.rig)
    ticks_with_power(last, task)
    prove last.heading.plus(state.rate) == state.heading.plus(ticks * state.rate)
    prove last.believed_heading.plus(state.believed_rate)
      == state.believed_heading.plus(ticks * state.believed_rate)
    prove last.tick(task).charge == after_glide(state, task, ticks).charge
  }
}

// With enough charge, and room in the flywheel, the controller gets the torque that it wants.
proof fn ticks_with_power(state: State, task: Task) {
  spec torque = state.wanted_torque(task.bearing)
  spec next = state.tick(task)

  require state.charge >= task.most_power(state.rig), (state.wheel - torque).abs() <= top_wheel

  claim next.wheel == state.wheel - torque
  claim next.rate
    == after_friction(state.rate + torque + state.rig.push(task.fans), state.rig.has_friction)
  claim next.charge == min(
    state.charge
      + state.rig.power_at(state.heading)
      - task.base_power(state.rig)
      - power_for(torque),
    state.rig.capacity,
  )
}

// A parked craft is either flat in the dark, or at the lamp with nothing to correct and no use of
// its fans to come.
spec fn is_parked_in(state: State, order: Order) -> Bool {
  is_charging = state.rig.power_at(state.heading) > electronics_power
  highest_charge = if is_charging { state.rig.capacity } else { state.charge }
  state.is_sound()
    and state.now > 0
    and state.rate == 0
    and order.is_resting
    and (state.is_dead()
      or (state.sees_lamp()
        and (not state.prepared_for(order).is_shedding
          or highest_charge < order.reserve + shedding_power)
        and state.wanted_torque(order.bearing) == 0))
}

spec fn after_parking(state: State, order: Order, ticks: Int) -> State {
  charge = state.charge + ticks * (state.rig.power_at(state.heading) - electronics_power)
  State {
    ..state.prepared_for(order),
    now: state.now + ticks,
    charge: max(min(charge, state.rig.capacity), 0),
    believed_heading: state.believed_heading.plus(ticks * state.gyro_error()),
    last_fix: if state.sees_lamp() { state.now + ticks } else { state.last_fix },
  }
}

proof fn stays_parked(state: State, order: Order, ticks: Int) {
  require is_parked_in(state, order), ticks > 0
  claim state.rest(order, ticks) == after_parking(state, order, ticks)

  last = if ticks > 1 { after_parking(state, order, ticks - 1) } else { state }
  if ticks > 1 { stays_parked(state, order, ticks - 1) }
  part_is_between(ticks - 1, ticks, state.rig.power_at(state.heading) - electronics_power)
  prove is_parked_in(last, order)
  prove last.searched(order) == last and last.task_for(order).fans is :off
  prove last.work_on(order) == after_parking(last, order, 1)
}
