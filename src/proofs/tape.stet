// Why a turn that suits a state is just what that craft would do tick by tick.
part of tape

// Where a turn, or a step of one, really started.
pub spec data Origin { state: State, order: Order }

pub spec fn Origin.after(self, ticks: Int) -> State { @state.obey(@order, ticks) }

// How much more momentum and charge one craft has than another.
pub spec data Shift { momentum: Int, charge: Int }

spec fn Margin.covers(self, difference: Int) -> Bool {
  difference == 0 or (@below >= 0 and @above >= 0 and -@below <= difference <= @above)
}

pub spec fn Terms.covers(self, shift: Shift) -> Bool {
  @momentum.covers(shift.momentum) and @charge.covers(shift.charge)
}

spec fn shifted(state: State, shift: Shift) -> State {
  State { ..state, wheel: state.wheel + shift.momentum, charge: state.charge + shift.charge }
}

// Whether neither craft meets a limit in its next tick, in whatever they differ by.
pub spec fn keeps_off_limits(state: State, order: Order, shift: Shift) -> Bool {
  fastest = max(state.wheel.abs(), (state.wheel + shift.momentum).abs())
  lowest = state.charge + min(shift.charge, 0)
  highest = state.work_on(order).charge + max(shift.charge, 0)
  (shift.momentum == 0 or fastest <= top_wheel - top_torque)
    and (shift.charge == 0 or (lowest >= shedding_power and highest < state.rig.capacity))
}

// Whether both crafts do the same with their fans in their next tick.
pub spec fn keeps_fans(state: State, order: Order, shift: Shift) -> Bool {
  other = shifted(state, shift)
  other.prepared_for(order).is_shedding == state.prepared_for(order).is_shedding
    and other.task_for(order) == state.task_for(order)
}

// Whether these terms are right for the first ticks from an origin.
pub spec fn Terms.holds_for(self, origin: Origin, ticks: Int) -> Bool {
  opaque
  Origin { state, order } = origin
  state.is_sound()
    and state.now > 0
    and state.spell.is_endless()
    and @bearing == order.bearing
    and (@purpose is :rest) == order.is_resting
    and (@purpose is :wait_to_shoot
      or every tick in 1..ticks { not origin.after(tick).may_stop(order) })
    and every shift: Shift {
      if @covers(shift) {
        every tick in 0..ticks {
          keeps_off_limits(origin.after(tick), order, shift)
            and keeps_fans(origin.after(tick), order, shift)
        }
      }
    }
}

// Whether a turn is a true record of the ticks from its origin.
spec fn Turn.is_faithful(self, setup: Setup) -> Bool {
  opaque
  Origin { state, order } = @origin
  end = @origin.after(@ticks)
  setup.suits(state.rig, state.drift, order)
    and @ticks > 0
    and @terms.holds_for(@origin, @ticks)
    and @before.is_pose_of(state)
    and @charge == state.charge
    and @momentum == state.momentum()
    and @was_shedding == state.is_shedding
    and @after.is_pose_of(end)
    and @charge_gain == end.charge - state.charge
    and @momentum_gain == end.momentum() - state.momentum()
    and @ticks_to_fix == max(end.last_fix - state.now, 0)
    and @drift == end.believed_rate - end.rate
    and @is_shedding == end.is_shedding
}

spec fn Pose.is_pose_of(self, state: State) -> Bool {
  @heading == state.heading and @believed_heading == state.believed_heading and @rate == state.rate
}

// Whether two crafts have no eclipse to come, and only differ by a shift, by their times, and in
// what the order doesn't read.
spec fn is_alike(state: State, other: State, order: Order, shift: Shift) -> Bool {
  state.spell.is_endless()
    and other.spell.is_endless()
    and other == State {
      ..shifted(state, shift),
      now: other.now,
      spell: other.spell,
      last_fix: other.last_fix,
      lowest_dawn: other.lowest_dawn,
      is_shedding: if order.is_resting { state.is_shedding } else { other.is_shedding },
    }
}

spec fn is_same_work(order: Order, other: Order) -> Bool {
  order.bearing == other.bearing
    and order.is_resting == other.is_resting
    and (not order.is_resting or order.reserve == other.reserve)
}

proof fn works_alike(state: State, order: Order, other: State, other_order: Order, shift: Shift) {
  require is_alike(state, other, order, shift), is_same_work(order, other_order), state.is_sound()
  require keeps_off_limits(state, order, shift), keeps_fans(state, order, shift)
  claim is_alike(state.work_on(order), other.work_on(other_order), order, shift)
}

proof fn moves_alike(origin: Origin, other: Origin, shift: Shift, ticks: Int) {
  spec end = origin.after(ticks)
  spec other_end = other.after(ticks)

  require is_alike(origin.state, other.state, origin.order, shift),
    is_same_work(origin.order, other.order)
  require ticks >= 0, origin.state.is_sound()
  require every tick in 0..ticks {
    keeps_off_limits(origin.after(tick), origin.order, shift)
      and keeps_fans(origin.after(tick), origin.order, shift)
  }

  claim is_alike(end, other_end, origin.order, shift)
  claim origin.order.is_resting or other_end.is_shedding == other.state.is_shedding
  claim other_end.spell == other.state.spell and other_end.lowest_dawn == other.state.lowest_dawn
  claim other_end.last_fix
    == if end.last_fix > origin.state.now {
      other.state.now + end.last_fix - origin.state.now
    } else {
      other.state.last_fix
    }

  if ticks > 0 {
    moves_alike(origin, other, shift, ticks - 1)
    model.orders_keep_the_rules(origin.state, origin.order, ticks - 1)
    works_alike(origin.after(ticks - 1), origin.order, other.after(ticks - 1), other.order, shift)
  }
}

proof fn replay_is_exact(
  turn: Turn,
  setup: Setup,
  snapshot: Snapshot,
  order: Order,
  end: Snapshot,
) {
  spec state = snapshot.state(setup.rig, setup.drift)

  require turn.is_faithful(setup), setup.suits(setup.rig, setup.drift, order)
  require state.is_sound(),
    state.now > 0,
    state.spell.is_endless(),
    turn.suits(snapshot, order),
    end == turn.end_from(snapshot)

  claim state.reaches(order, end.state(setup.rig, setup.drift))

  origin = turn.origin
  other = Origin { state, order }
  shift = Shift {
    momentum: snapshot.momentum - turn.momentum,
    charge: snapshot.charge - turn.charge,
  }

  moves_alike(origin, other, shift, turn.ticks)
  prove every tick in 1..turn.ticks { not state.obey(order, tick).must_stop(order) } by {
    moves_alike(origin, other, shift, tick)
  }
}
