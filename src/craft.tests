import ./units { joule }

// The panel faces the lamp at a heading of 0.
const ideal_rig = Rig {
  lamp: Angle.from_millidegrees(180_000),
  lamp_power: 1000,
  capacity: 300 * joule,
  has_fans: false,
  has_friction: false,
}

const lit = Angle { steps: 0 }
const dark = lit.opposite()

fn Craft.run(edit self, command: Command, seconds: Int) {
  for _ in 0..seconds * ticks_per_second { _ = @tick(command) }
}

test "a second of full torque turns the craft one way and the flywheel the other" {
  var craft = Craft(ideal_rig, lit, 0, 100 * joule)
  craft.run(Command { torque: top_torque }, 1)
  expect (craft.rate - 20 * degree_per_second).abs() < 100
  expect craft.wheel / wheel_rpm == -666
  expect lit.offset_to(craft.heading) * 3600 / angle.full_turn == 100  // ten degrees
}

test "with fans and friction off, no commands change the momentum" (
  spin: i32,
  charge: u16,
  commands: List<(Command, u8)>,
) {
  var craft = Craft(ideal_rig, lit, spin, Int(charge) * 100)
  for (command, ticks) in commands {
    for _ in 0..ticks { _ = craft.tick(command) }
    expect craft.rate + craft.wheel == spin
  }
}

test "the flywheel stops at its top speed" {
  sign = each(-1, 1)
  var craft = Craft(ideal_rig, lit, 0, 100 * joule)
  craft.run(Command { torque: sign * top_torque }, 10)
  expect craft.wheel == -sign * top_wheel and craft.rate == sign * top_wheel
}

test "friction brings a coasting craft to a complete stop" {
  var craft = Craft(Rig { ..ideal_rig, has_friction: true }, lit, each(-1, 1) * 10_000_000, 0)
  craft.run(Command {}, 300)
  expect craft.rate == 0 and craft.wheel == 0
}

test "the shift gives a craft that's going forward its drag, with friction or without" (rate: u32) {
  has_friction = each(false, true)
  expect (Int(rate) + friction_divisor - 1) >> forward_drag_shift(has_friction)
    == drag_if(has_friction, rate)
}

test "fans push on the room, and not on the flywheel" {
  var craft = Craft(Rig { ..ideal_rig, has_fans: true }, dark, 0, 100 * joule)
  craft.run(Command { fans: :clockwise }, 1)
  expect craft.rate == -100 * fan_torque and craft.wheel == 0
  expect craft.charge == 100 * joule - 7 * joule / 10
}

test "the battery charges in the light until it's full, and drains in the dark until it's flat" {
  var charging = Craft(ideal_rig, lit, 0, 0), draining = Craft(ideal_rig, dark, 0, 10 * joule)
  charging.run(Command {}, 10)
  draining.run(Command {}, 10)
  expect charging.charge == 9 * joule and draining.charge == 9 * joule

  charging.run(Command {}, 400)
  draining.run(Command {}, 400)
  expect charging.charge == 300 * joule and draining.charge == 0
}

test "a flat battery runs nothing" {
  var craft = Craft(Rig { ..ideal_rig, has_fans: true }, dark, 0, 0)
  command = each(Command { torque: 1 }, Command { fans: :clockwise }, Command { is_shooting: true })
  expect not craft.tick(command)
  expect craft.rate == 0 and craft.wheel == 0
}
