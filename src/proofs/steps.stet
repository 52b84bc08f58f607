// Why the controller would have made the same choices in every tick that a step passes over.
part of satellite

// Whether the momentum is between where it starts and ends, give or take what friction can do.
spec fn is_smooth(start: State, state: State, end: State, task: Task) -> Bool {
  wobble = if start.rig.push(task.fans) != 0 { 0 } else { momentum_wobble }
  state.rate.abs() <= top_rate
    and state.momentum() >= min(start.momentum(), end.momentum()) - wobble
    and state.momentum() <= max(start.momentum(), end.momentum()) + wobble
}

// Whether a shortcut from `start` to `end` may have a tick that starts in this state.
spec fn is_calm(start: State, state: State, end: State, task: Task, leeway: Leeway) -> Bool {
  state.sees_lamp() == start.sees_lamp()
    and -leeway.fall <= state.momentum() - start.momentum() <= leeway.rise
    and is_smooth(start, state, end, task)
}

spec fn is_shortcut(state: State, task: Task, leeway: Leeway, ticks: Int) -> Bool {
  state.now > 0 and 0 < ticks <= leeway.ticks and every tick in 0..ticks {
    is_calm(state, state.run(task, tick), state.run(task, ticks), task, leeway)
  }
}

spec fn stays_unsettled(state: State, task: Task, ticks: Int) -> Bool {
  every tick in 0..ticks { not state.run(task, tick).is_settled_on(task.bearing) }
}

proof fn glide_is_a_shortcut(state: State, task: Task, leeway: Leeway, ticks: Int) {
  require 0 < ticks <= leeway.ticks, can_glide(state, task, ticks)
  require -leeway.fall <= -ticks * state.wanted_torque(task.bearing) <= leeway.rise
  claim is_shortcut(state, task, leeway, ticks)
  claim state.is_settled_on(task.bearing) or stays_unsettled(state, task, ticks)

  glides(state, task, ticks)
  can_glide_less(state, task, ticks, 1)
  prove every tick in 0..ticks {
    is_calm(state, state.run(task, tick), state.run(task, ticks), task, leeway)
      and state.run(task, tick).is_settled_on(task.bearing) == state.is_settled_on(task.bearing)
  } by {
    if tick > 0 {
      can_glide_less(state, task, ticks, tick)
      view_is_kept(state, tick * state.rate)
    }

    can_glide_less(state, task, ticks, tick + 1)
    glides(state, task, tick)
    torque = state.wanted_torque(task.bearing)
    push = state.rig.push(task.fans)
    impulse_is_between(state.rig, state.heading, state.rate, torque, push, tick, ticks)
    prove state.run(task, tick).error(task.bearing)
      == state.error(task.bearing) - tick * state.believed_rate
  }
}

// Whether a believed momentum keeps `is_shedding`, and the fans' direction, all through a leeway.
spec fn keeps_shedding(is_shedding: Bool, momentum: Int, leeway: Leeway) -> Bool {
  (lowest, highest) = (momentum - leeway.fall, momentum + leeway.rise)
  if is_shedding {
    lowest > fan_torque or highest < -fan_torque
  } else {
    -shedding_threshold <= lowest and highest <= shedding_threshold
  }
}

// Whether a leeway has power for all of its ticks, and the fans stay as they start.
spec fn is_leeway_of(leeway: Leeway, start: State, order: Order) -> Bool {
  state = start.prepared_for(order)
  spare = state.charge - state.least_charge(order.reserve)
  state.charge >= leeway.ticks * start.task_for(order).most_power(state.rig)
    and state.keeps_spell(leeway.ticks)
    and (not order.is_resting
      or not state.rig.has_fans
      or keeps_shedding(state.is_shedding, state.believed_momentum(), leeway))
    and (not order.is_resting
      or not state.is_shedding
      or if spare >= shedding_power {
        leeway.ticks * shedding_power <= spare
      } else {
        not state.spell.is_lit or (leeway.ticks - 1) * state.rig.lamp_power < shedding_power - spare
      })
}

proof fn keeps_its_task(start: State, order: Order, leeway: Leeway, ticks: Int, done: Int) {
  spec state = start.prepared_for(order)
  spec task = start.task_for(order)

  require start.is_sound(),
    is_leeway_of(leeway, start, order),
    is_shortcut(state, task, leeway, ticks)
  require 0 < done <= ticks

  claim start.obey(order, done) == state.run(task, done)
  claim if done < ticks {
    start.obey(order, done).prepared_for(order) == start.obey(order, done)
      and start.obey(order, done).task_for(order) == task
  }

  if done > 1 { keeps_its_task(start, order, leeway, ticks, done - 1) }
  prove start.obey(order, done) == state.run(task, done)
  if done < ticks {
    model.runs_keep_the_rules(state, task, done)
    now = state.run(task, done)
    prove now.believed_momentum() - state.believed_momentum() == now.momentum() - state.momentum()
  }
}

// Whether the craft is near its bearing, but it's too early to shoot.
spec fn is_waiting(state: State, order: Order) -> Bool {
  not order.is_resting
    and state.now < order.earliest
    and state.error(order.bearing).abs() <= easing_distance
}

// Whether a tick in the middle of a step is like the first.
spec fn is_inside_step(start: State, state: State, end: State, order: Order) -> Bool {
  state.prepared_for(order) == state
    and state.is_shedding == start.prepared_for(order).is_shedding
    and state.task_for(order) == start.task_for(order)
    and state.sees_lamp() == start.sees_lamp()
    and state.spell == start.spell
    and is_smooth(start, state, end, start.task_for(order))
    and (is_waiting(start, order) or not state.may_stop(order))
}

// Whether `step` may go from one state to the other.
spec fn is_step(start: State, order: Order, end: State) -> Bool {
  opaque
  ticks = end.now - start.now
  ticks > 0
    and end == start.obey(order, ticks)
    and (not is_waiting(start, order) or end.now <= order.earliest)
    and (ticks == 1 or start.rate.abs() <= top_rate)
    and every tick in 1..ticks { is_inside_step(start, start.obey(order, tick), end, order) }
}

proof fn shortcut_is_a_step(start: State, order: Order, leeway: Leeway, ticks: Int) {
  spec state = start.prepared_for(order)
  spec task = start.task_for(order)

  require start.is_sound(),
    is_leeway_of(leeway, start, order),
    is_shortcut(state, task, leeway, ticks)
  require if is_waiting(start, order) {
    start.now + ticks <= order.earliest
  } else {
    (order.is_resting and (start.sees_lamp() or not start.spell.is_lit))
      or stays_unsettled(state, task, ticks)
  }

  claim is_step(start, order, state.run(task, ticks))

  end = state.run(task, ticks)
  keeps_its_task(start, order, leeway, ticks, ticks)
  prove is_calm(state, state.run(task, 0), end, task, leeway)
  prove every tick in 1..ticks { is_inside_step(start, start.obey(order, tick), end, order) } by {
    keeps_its_task(start, order, leeway, ticks, tick)
  }
}

proof fn tick_is_a_step(start: State, order: Order) {
  claim is_step(start, order, start.work_on(order))
}
