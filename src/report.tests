import ./fixtures { parse }

// The plain version of a row, which builds each part as a Text.
fn degrees_text(steps: Size) -> Text {
  "{thousandths_text((steps * 360_000).ceil_div(full_turn))}°"
}

fn outcome_text(window: Window, outcome: Outcome) -> Text {
  reason = verdict(outcome).heading
  loss = match outcome {
    :picture(taken) =>
      return "shot at {clock_text(taken.start)}, within {degrees_text(taken.worst_error)}"
    :strayed(taken) => "{reason} ({degrees_text(taken.worst_error)} off)"
    :skipped(:reserve(cost, for_eclipse, spare)) =>
      "{reason} ({shortfall_text(cost, for_eclipse, spare)})"
    :skipped(:no_time) | :skipped(:wheel_too_fast) => copy reason
  }

  "{clock_text(window.opens)} to {clock_text(window.closes)}: {loss}"
}

fn battery_text(craft: Craft) -> Text { "{craft.charge * 100 / craft.rig.capacity}%" }
fn wheel_text(craft: Craft) -> Text { "{craft.wheel / wheel_rpm} rpm" }

fn Columns.row(
  self,
  time: Str,
  battery: Str,
  wheel: Str,
  kind: Str,
  name: Str,
  details: Str,
) -> Text {
  state = "{time.pad_start(@time_width)}  {battery.pad_start(7)}  {wheel.pad_start(9)}"
  "{state}  {kind.pad_end(7)}  {name.pad_end(@name_width)}  {details}\n"
}

fn Columns.event_row(self, mission: Mission, event: Event, satellite: Satellite) -> Text {
  (window, kind, details) = match event {
    :move(window, move) => (window, "plan", Text(move_text(move)))
    :outcome(window, outcome) => {
      (
        window,
        if outcome is :picture(_) { "picture" } else { "LOST" },
        outcome_text(window, outcome),
      )
    }
  }

  craft = satellite.craft
  name = mission.targets.name(window.target).utf8_lossy()
  @row(clock_text(satellite.now), battery_text(craft), wheel_text(craft), kind, name, details)
}

fn plain_rows(mission: Mission) -> Text {
  columns = Columns(mission)
  var text = columns.row("time", "battery", "flywheel", "event", "target", "details")
  _ = scouts.fly(
    mission,
    Crew { scouts: 0 },
    (event, satellite) => text.add(columns.event_row(mission, event, satellite)),
  )
  text + "\n"
}

expect shortfall_text(201, 101, 199) == "needs 0.003 J with 0.002 for the eclipse, 0.001 to spare"
expect shortfall_text(200, 1, 0) == "needs 0.002 J with 0.001 for the eclipse, none to spare"
expect shortfall_text(200, 0, -1) == "needs 0.002 J, none to spare"

test "the rows are those of the plain version, over several pages" {
  craft = each("spin=60", "spin=-89 fans=off friction=off")
  name = each("a", "café", "é".repeat(24), "x".repeat(40_000))
  mission = parse("""
    run for={each("2h", "36500d")}
    lamp at=180
    battery joules=120 reserve=25
    craft {craft}
    target {name} at=100 to=1m
    target door at=100 from=1m to=1m10s
    target clock at=280 from=1m to=1m10s
    target plant at=150 from=2m to=3m exposure=30s
    target keyhole at=220 from=5m to=6m exposure=10s tolerance=0.05
    target forever at=10 exposure=36000d
    {List.filled_by(400, i => "target t{i} at={i * 7 % 360} from={10 + i / 4}m").join("\n")}
    """)
  var text = ""
  write(mission, :moves, Crew { scouts: 0 }, bytes => text.add(bytes.utf8_lossy()))
  expect text.size > 32 * 1024 and text.starts_with(plain_rows(mission))
}
