test "a row's motor power is exact for every torque, and shows one that's too large" {
  for torque in -top_torque..=top_torque { expect row_power(i32(torque)) == motor_power(torque) }
  expect row_power(i32(top_torque + 1)) > top_motor_power
}
