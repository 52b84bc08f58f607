// Why a leg of a course, which may be mirrored, is what the satellite would do tick by tick.
part of satellite

spec fn mirrored(forward: Sign, value: Int) -> Int {
  if forward > 0 { value } else { -value }
}

// Whether a course starts from this state, and its limits keep to the view, the flywheel's room and
// the leeway.
spec fn is_course_of(
  course: Course,
  state: State,
  task: Task,
  forward: Sign,
  leeway: Leeway,
  fastest: Int,
) -> Bool {
  rig = state.rig
  position = rig.charging_heading().slice_position(state.heading)
  momentum = mirrored(forward, state.momentum())
  course.is_valid()
    and state.is_sound()
    and state.now > 0
    and course.error == mirrored(forward, state.error(task.bearing))
    and course.rate == mirrored(forward, state.rate)
    and course.drift == mirrored(forward, state.gyro_error())
    and course.push == mirrored(forward, rig.push(task.fans))
    and course.has_friction == rig.has_friction
    and course.slice_position == (if forward > 0 { position } else { (slice_size - 1) -% position })
    and course.charge == state.charge
    and course.capacity == rig.capacity
    and course.base_power == task.base_power(rig)
    and course.ticks == leeway.ticks
    and keeps_view(state, mirrored(forward, course.ahead))
    and keeps_view(state, mirrored(forward, -course.behind))
    and momentum - course.fall - fastest >= -top_wheel
    and momentum + course.rise + top_easing_rate <= top_wheel
    and course.fall <= (if forward > 0 { leeway.fall } else { leeway.rise })
    and course.rise <= (if forward > 0 { leeway.rise } else { leeway.fall })
}

// The state after some ticks, of which only the last can have changed the sun sensor.
spec fn after_leg(
  state: State,
  ticks: Int,
  travel: Int,
  rate: Int,
  torque: Int,
  charge: Int,
) -> State {
  heading = state.heading.plus(travel)
  is_in_view = state.spell.is_lit and faces_lamp(state.rig, heading)
  drifted = if state.sees_lamp() { state.drift } else { ticks * state.drift }
  State {
    ..state,
    now: state.now + ticks,
    heading,
    rate,
    wheel: state.wheel - torque,
    charge,
    believed_heading: if is_in_view {
      heading
    } else {
      state.believed_heading.plus(travel + drifted)
    },
    believed_rate: if is_in_view { rate } else { rate + state.drift },
    last_fix: if is_in_view {
      state.now + ticks
    } else if state.sees_lamp() {
      state.now + ticks - 1
    } else {
      state.last_fix
    },
  }
}

spec fn on_course(
  state: State,
  course: Course,
  forward: Sign,
  sunlight: Sunlight,
  ticks: Int,
) -> State {
  Point { travel, rate, torque, .. } = course.after(ticks)
  charge = course.charge_after(sunlight, ticks)
  after_leg(
    state,
    ticks,
    mirrored(forward, travel),
    mirrored(forward, rate),
    mirrored(forward, torque),
    charge,
  )
}

// The light is the same to either side of the lamp.
proof fn finds_light(state: State, forward: Sign, start: u32, travel: Int) {
  spec position = state.rig.charging_heading().slice_position(state.heading)
  spec slice = (start + travel).floor_mod(full_turn) / slice_size

  require start == if forward > 0 { position } else { (slice_size - 1) -% position }

  claim state.rig.power_in(slice)
    == state.rig.power_at(state.heading.plus(mirrored(forward, travel)))

  real = state.rig.slice_at(state.heading.plus(mirrored(forward, travel)))
  if forward <= 0 {
    prove real == (1024 - slice) % 1024
    angle.light_is_symmetric(slice)
  }
}

proof fn follows_course(
  state: State,
  task: Task,
  course: Course,
  forward: Sign,
  leeway: Leeway,
  fastest: Int,
  sunlight: Sunlight,
  ticks: Int,
) {
  require is_course_of(course, state, task, forward, leeway, fastest),
    is_sunlight_of(sunlight, state.rig, state.spell.is_lit)
  require ticks >= 0, state.charge >= ticks * task.most_power(state.rig), state.keeps_spell(ticks)
  require every tick in 0..ticks { course.allows(tick, fastest) }
  claim state.run(task, ticks) == on_course(state, course, forward, sunlight, ticks)
  claim if course.allows(ticks, fastest) {
    state.run(task, ticks).sees_lamp() == state.sees_lamp()
      and state.run(task, ticks).error(task.bearing) == mirrored(forward, course.after(ticks).error)
      and state.run(task, ticks).believed_rate
        == mirrored(forward, course.after(ticks).rate + course.drift)
  }

  end = on_course(state, course, forward, sunlight, ticks)
  if ticks > 0 {
    follows_course(state, task, course, forward, leeway, fastest, sunlight, ticks - 1)
    model.runs_keep_the_rules(state, task, ticks - 1)
    prove course.allows(ticks - 1, fastest)
    last = on_course(state, course, forward, sunlight, ticks - 1)
    prove last.wanted_torque(task.bearing) == mirrored(forward, course.torque_in(ticks - 1))
    prove last.charge >= task.most_power(state.rig)
    ticks_with_power(last, task)
    finds_light(state, forward, course.slice_position, course.after(ticks - 1).travel)
    prove last.tick(task).rate == end.rate
    prove last.tick(task).charge == end.charge
    prove last.tick(task).heading == end.heading
    prove last.tick(task).believed_heading == end.believed_heading
    prove last.tick(task) == end
  }

  if course.allows(ticks, fastest) {
    view_is_kept(state, mirrored(forward, course.after(ticks).travel))
    prove end.believed_heading
      == state.believed_heading.plus(mirrored(forward, course.error - course.after(ticks).error))
  }
}

proof fn leg_is_a_shortcut(
  state: State,
  task: Task,
  course: Course,
  forward: Sign,
  leeway: Leeway,
  fastest: Int,
  sunlight: Sunlight,
  leg: Leg,
) {
  require is_course_of(course, state, task, forward, leeway, fastest),
    is_sunlight_of(sunlight, state.rig, state.spell.is_lit)
  require state.charge >= leeway.ticks * task.most_power(state.rig),
    state.keeps_spell(leeway.ticks),
    course.has_leg(sunlight, leg, fastest)
  claim state.run(task, leg.ticks) == after_leg(
    state,
    leg.ticks,
    mirrored(forward, leg.travel),
    mirrored(forward, leg.rate),
    mirrored(forward, leg.torque),
    leg.charge,
  )
  claim is_shortcut(state, task, leeway, leg.ticks)
  claim if course.is_unsettled_for(leg.ticks) { stays_unsettled(state, task, leg.ticks) }

  follows_course(state, task, course, forward, leeway, fastest, sunlight, leg.ticks)
  end = state.run(task, leg.ticks)
  prove every tick in 0..leg.ticks {
    is_calm(state, state.run(task, tick), end, task, leeway)
      and state.run(task, tick).is_settled_on(task.bearing) == course.is_settled_after(tick)
  } by {
    follows_course(state, task, course, forward, leeway, fastest, sunlight, tick)
  }
}
