// The text of a run: a line for each event, and then the totals.
import ./angle { full_turn }
import ./craft { Craft }
import ./flight { Event, Move, Outcome }
import ./mission { Mission }
import ./planner { Window }
import ./quantities { clock_text, thousandths_text }
import ./satellite { Satellite }
import ./units { joule, wheel_rpm }

// `outcomes` lists each window, and `moves` adds what the controller did about it.
pub type Detail = totals | outcomes | moves

// How the totals group the outcomes.
table Verdict | heading: Str {
  picture     | "taken"
  strayed     | "strayed out of tolerance"
  no_time     | "no time to turn and shoot"
  reserve     | "would use the reserve"
  wheel       | "flywheel too fast to turn"
}

table verdict(outcome: Outcome) -> Verdict {
  :picture(_)               => :picture
  :strayed(_)               => :strayed
  :skipped(:no_time)        => :no_time
  :skipped(:reserve(_, _))  => :reserve
  :skipped(:wheel_too_fast) => :wheel
}

table move_text(move: Move) -> Str {
  :turn                     => "turning to it"
  :give_way                 => "waiting for a more urgent window to pass"
  :visit_lamp(:recharge)    => "recharging first"
  :visit_lamp(:shed)        => "shedding the flywheel's speed first"
  :visit_lamp(:fix_heading) => "finding the lamp first, to correct the gyro"
}

// A longer name pushes the rest of its own line along, and doesn't widen every line.
const widest_name_column = 24

// Rounds up, so that an error is shown as more than its tolerance exactly when it is.
fn degrees_text(steps: Size) -> Text {
  "{thousandths_text((steps * 360_000).ceil_div(full_turn))}°"
}

// Rounds a cost up and what's spare down, so that the two never look equal.
fn shortfall_text(cost: Int, spare: Int) -> Text {
  millijoule = joule / 1000
  if spare <= 0 {
    return "needs {thousandths_text(cost.ceil_div(millijoule))} J, none to spare"
  }

  "needs {thousandths_text(cost.ceil_div(millijoule))} J, {thousandths_text(spare / millijoule)} to spare"
}

fn outcome_text(window: Window, outcome: Outcome) -> Text {
  reason = verdict(outcome).heading
  loss = match outcome {
    :picture(taken) =>
      return "shot at {clock_text(taken.start)}, within {degrees_text(taken.worst_error)}"
    :strayed(taken) => "{reason} ({degrees_text(taken.worst_error)} off)"
    :skipped(:reserve(cost, spare)) => "{reason} ({shortfall_text(cost, spare)})"
    :skipped(:no_time) | :skipped(:wheel_too_fast) => copy reason
  }

  "{clock_text(window.opens)} to {clock_text(window.closes)}: {loss}"
}

fn battery_text(craft: Craft) -> Text { "{craft.charge * 100 / craft.rig.capacity}%" }
fn wheel_text(craft: Craft) -> Text { "{craft.wheel / wheel_rpm} rpm" }

type Columns { time_width: Size, name_width: Size }

fn Columns.new(mission: Mission) -> Columns {
  var name_width = "target".size
  for target in mission.targets { name_width = max(name_width, target.name.char_count()) }
  Columns {
    time_width: clock_text(mission.length).size,
    name_width: min(name_width, widest_name_column),
  }
}

fn Columns.row(
  self,
  time: Str,
  battery: Str,
  wheel: Str,
  kind: Str,
  name: Str,
  details: Str,
) -> Text {
  state = "{time.pad_start(@time_width)}  {battery.pad_start(7)}  {wheel.pad_start(9)}"
  "{state}  {kind.pad_end(7)}  {name.pad_end(@name_width)}  {details}\n"
}

fn Columns.event_row(self, mission: Mission, event: Event, satellite: Satellite) -> Text {
  (window, kind, details) = match event {
    :move(window, move) => (window, "plan", Text(move_text(move)))
    :outcome(window, outcome) => {
      (
        window,
        if outcome is :picture(_) { "picture" } else { "LOST" },
        outcome_text(window, outcome),
      )
    }
  }

  craft = satellite.craft
  name = mission.targets[window.target].name
  @row(clock_text(satellite.now), battery_text(craft), wheel_text(craft), kind, name, details)
}

// `counts` has the number of windows with each Verdict.
fn totals_text(counts: [Int], end: Satellite) -> Text {
  pictures = counts[Int(Verdict.picture)]
  lost = counts.sum() - pictures
  var text =
    "{pictures.with_noun("picture")} taken, {lost.with_noun("opportunity", "opportunities")} lost\n"
  for verdict in Verdict.all {
    count = counts[Int(verdict)]
    if verdict != :picture and count > 0 {
      text.add("  {count.with_commas()}: {verdict.heading}\n")
    }
  }

  text.add("At {clock_text(end.now)} the battery is at {battery_text(end.craft)}")
  text.add(" and the flywheel at {wheel_text(end.craft)}.\n")
  text
}

// Flies the mission, and passes on each line as it happens, so that a long run isn't kept in
// memory.
pub fn write<E>(mission: Mission, detail: Detail, add: fn([u8]) fails E) {
  columns = Columns(mission)
  if detail != :totals {
    add(columns.row("time", "battery", "flywheel", "event", "target", "details"))
  }

  var counts = List.filled(Verdict.all.size, 0)
  end = flight.fly(mission, (event, satellite) => {
    if event is :outcome(_, outcome) { counts[Int(verdict(outcome))] += 1 }
    if detail == :moves or (detail == :outcomes and event is :outcome(_, _)) {
      add(columns.event_row(mission, event, satellite))
    }
  })

  if detail != :totals { add("\n") }
  add(totals_text(counts, end))
}
