// Facts about runs of many ticks.
part of model

pub proof fn rests_add_up(state: State, order: Order, first: Int, more: Int) {
  require first >= 0, more >= 0
  claim state.rest(order, first).rest(order, more) == state.rest(order, first + more)

  if more > 0 { rests_add_up(state, order, first, more - 1) }
}

// Between two searches, a rest is just work on its order.
pub proof fn rests_without_searching(state: State, order: Order, ticks: Int) {
  spec start = state.searched(order)

  require ticks > 0, every tick in 1..ticks { not start.obey(order, tick).must_stop(order) }

  claim state.rest(order, ticks) == start.obey(order, ticks)

  if ticks > 1 { rests_without_searching(state, order, ticks - 1) }
}

pub proof fn reaches_further(start: State, order: Order, middle: State, end: State) {
  require start.reaches(order, middle), not middle.must_stop(order), middle.reaches(order, end)
  claim start.reaches(order, end)

  ticks = middle.now - start.now
  orders_add_up(start, order, ticks, end.now - middle.now)
  prove every tick in 1..end.now - start.now { not start.obey(order, tick).must_stop(order) } by {
    if tick > ticks { orders_add_up(start, order, ticks, tick - ticks) }
  }
}

pub proof fn orders_add_up(state: State, order: Order, first: Int, more: Int) {
  require first >= 0, more >= 0
  claim state.obey(order, first).obey(order, more) == state.obey(order, first + more)

  if more > 0 { orders_add_up(state, order, first, more - 1) }
}

pub proof fn orders_keep_the_rules(state: State, order: Order, ticks: Int) {
  spec end = state.obey(order, ticks)
  spec most_power = if order.is_resting { shedding_power } else { peak_power(false) }

  require state.is_sound(), ticks >= 0

  claim end.is_sound()
  claim -ticks * most_power <= end.charge - state.charge <= ticks * state.rig.lamp_power
  claim if not state.rig.has_fans and not state.rig.has_friction {
    end.momentum() == state.momentum()
  }

  claim if state.keeps_spell(ticks) {
    end.spell == state.spell and end.lowest_dawn == state.lowest_dawn
  }

  if ticks > 0 { orders_keep_the_rules(state, order, ticks - 1) }
}

pub proof fn worst_error_decides(state: State, shot: Shot, ticks: Int) {
  require ticks >= 0
  claim (state.worst_error(shot.bearing, ticks) <= shot.tolerance) == every tick in 0..=ticks {
    gap(state.shoot(shot.bearing, tick).heading, shot.bearing) <= shot.tolerance
  }

  if ticks > 0 { worst_error_decides(state, shot, ticks - 1) }
}

pub proof fn runs_add_up(state: State, task: Task, first: Int, more: Int) {
  require first >= 0, more >= 0
  claim state.run(task, first).run(task, more) == state.run(task, first + more)

  if more > 0 { runs_add_up(state, task, first, more - 1) }
}

// The rules of the hardware hold however many ticks are run.
pub proof fn runs_keep_the_rules(state: State, task: Task, ticks: Int) {
  spec end = state.run(task, ticks)

  require state.is_sound(), ticks >= 0

  claim end.is_sound()
  claim -ticks * task.most_power(state.rig)
    <= end.charge - state.charge
    <= ticks * state.rig.lamp_power
  claim if not state.rig.has_fans and not state.rig.has_friction {
    end.momentum() == state.momentum()
  }

  claim if state.keeps_spell(ticks) { end.spell == state.spell }
  claim if state.keeps_spell(ticks) and not state.spell.is_lit {
    end.charge <= max(state.charge - ticks * electronics_power, 0)
  }

  if ticks > 0 { runs_keep_the_rules(state, task, ticks - 1) }
}
