fn degrees(whole: Int) -> Angle { Angle.from_millidegrees(whole * 1000) }

expect degrees(360) == degrees(0)
expect degrees(-90) == degrees(270)
expect degrees(90).opposite() == degrees(270)

test "the short way may cross zero" {
  expect degrees(315).offset_to(degrees(45)) == quarter_turn
  expect degrees(45).offset_to(degrees(315)) == -quarter_turn
  expect degrees(0).distance_to(degrees(180)) == half_turn
}

test "whole turns change nothing" (start: Angle, turns: i16) {
  expect start.turned(turns * full_turn) == start
}

test "a panel's light follows the cosine, and its back is dark" (panel: Angle, lamp: Angle) {
  radians = (F64(panel.steps) - F64(lamp.steps)) * tau / F64(full_turn)
  share = F64(panel.light_from(lamp)) / F64(full_light)
  expect (share - max(radians.cos(), 0.0)).abs() < 0.0032  // Half of a slice is 0.0031 radians.
}

expect degrees(30).light_from(degrees(30)) == full_light
expect degrees(30).light_from(degrees(210)) == 0
