// The text of a run: a line for each event, and then the totals.
import ./angle { full_turn }
import ./craft { Craft, Rig }
import ./flight { Event, Move, Outcome }
import ./mission { Mission }
import ./page { Page, put, put_clock, put_number, put_spaces, put_thousandths }
import ./quantities { clock_text, thousandths_text }
import ./satellite { Satellite }
import ./scouts { Crew }
import ./targets { char_count }
import ./units { joule, wheel_rpm }
import ./windows { Window }

// `outcomes` lists each window, and `moves` adds what the controller did about it.
pub type Detail = totals | outcomes | moves

// How the totals group the outcomes.
table Verdict | heading: Str {
  picture     | "taken"
  strayed     | "strayed out of tolerance"
  no_time     | "no time to turn and shoot"
  reserve     | "would use the reserve"
  wheel       | "flywheel too fast to turn"
}

table verdict(outcome: Outcome) -> Verdict {
  :picture(_)                 => :picture
  :strayed(_)                 => :strayed
  :skipped(:no_time)          => :no_time
  :skipped(:reserve(_, _, _)) => :reserve
  :skipped(:wheel_too_fast)   => :wheel
}

table move_text(move: Move) -> Str {
  :turn                       => "turning to it"
  :give_way                   => "waiting for a more urgent window to pass"
  :visit_lamp(:recharge)      => "recharging first"
  :visit_lamp(:shed)          => "shedding the flywheel's speed first"
  :visit_lamp(:fix_heading)   => "finding the lamp first, to correct the gyro"
  :visit_lamp(:slow_down)     => "slowing its spin first"
  :visit_lamp(:wait_for_lamp) => "waiting for the lamp to come back"
}

// A longer name pushes the rest of its own line along, and doesn't widen every line.
const widest_name_column = 24

// Rounds up, so that an error is shown as more than its tolerance exactly when it is.
inline fn put_degrees(edit line: [u8], edit at: Size, steps: Size) {
  put_thousandths(edit line, edit at, (steps * 360_000).ceil_div(full_turn))
  put(edit line, edit at, "°")
}

// Rounds a cost up and what's spare down, so that the two never look equal.
fn shortfall_text(cost: Int, for_eclipse: Size, spare: Int) -> Text {
  millijoule = joule / 1000
  var text = "needs {thousandths_text(cost.ceil_div(millijoule))} J"
  if for_eclipse > 0 {
    text.add(" with {thousandths_text(for_eclipse.ceil_div(millijoule))} for the eclipse")
  }

  text.add(
    if spare <= 0 { ", none to spare" } else { ", {thousandths_text(spare / millijoule)} to spare" }
  )
  text
}

fn put_loss(edit line: [u8], edit at: Size, window: Window, outcome: Outcome) {
  put_clock(edit line, edit at, window.opens)
  put(edit line, edit at, " to ")
  put_clock(edit line, edit at, window.closes)
  put(edit line, edit at, ": ")
  put(edit line, edit at, verdict(outcome).heading)
  match outcome {
    :strayed(taken) => {
      put(edit line, edit at, " (")
      put_degrees(edit line, edit at, taken.worst_error)
      put(edit line, edit at, " off)")
    }
    :skipped(:reserve(cost, for_eclipse, spare)) =>
      put(edit line, edit at, " ({shortfall_text(cost, for_eclipse, spare)})")
    :picture(_) | :skipped(:no_time) | :skipped(:wheel_too_fast) => {}
  }
}

inline fn put_details(edit line: [u8], edit at: Size, event: Event) {
  match event {
    :outcome(_, :picture(taken)) => {
      put(edit line, edit at, "shot at ")
      put_clock(edit line, edit at, taken.start)
      put(edit line, edit at, ", within ")
      put_degrees(edit line, edit at, taken.worst_error)
    }
    :outcome(window, outcome) => put_loss(edit line, edit at, window, outcome)
    :move(_, move) => put(edit line, edit at, move_text(move))
  }
}

fn percent_of(rig: Rig, charge: Int) -> Int { charge * 100 / rig.capacity }
fn battery_percent(craft: Craft) -> Int { percent_of(craft.rig, craft.charge) }
fn wheel_speed(craft: Craft) -> Int { craft.wheel / wheel_rpm }

type Columns { time_width: Size, name_width: Size }

fn Columns.new(mission: Mission) -> Columns {
  Columns {
    time_width: clock_text(mission.length).size,
    name_width: mission.targets.widest_name.clamp("target".size, widest_name_column),
  }
}

fn Columns.heading(self) -> Text {
  time = "time".pad_start(@time_width)
  "{time}  battery   flywheel  event    {"target".pad_end(@name_width)}  details\n"
}

// No row is longer than this, apart from its name.
const longest_row = 256

inline fn Columns.put_row(
  self,
  edit line: [u8],
  edit at: Size,
  event: Event,
  name: [u8],
  satellite: Satellite,
) {
  put_clock(edit line, edit at, satellite.now, @time_width - ":00:00.00".size)
  put_number(edit line, edit at, battery_percent(satellite.craft), 8)
  put(edit line, edit at, "%")
  put_number(edit line, edit at, wheel_speed(satellite.craft), 7)
  match event {
    :outcome(_, :picture(_)) => put(edit line, edit at, " rpm  picture  ")
    :outcome(_, _) => put(edit line, edit at, " rpm  LOST     ")
    :move(_, _) => put(edit line, edit at, " rpm  plan     ")
  }

  put(edit line, edit at, name)
  put_spaces(edit line, edit at, max(@name_width - char_count(name), 0) + 2)
  put_details(edit line, edit at, event)
  put(edit line, edit at, "\n")
}

// The windows that have been settled so far.
type Counts {
  by_verdict: List<Int> = List.filled(Verdict.all.size, 0),
  must_haves: Int = 0,
  must_haves_taken: Int = 0,
}

fn totals_text(counts: Counts, end: Satellite) -> Text {
  pictures = counts.by_verdict[Int(Verdict.picture)]
  lost = counts.by_verdict.sum() - pictures
  var text =
    "{pictures.with_noun("picture")} taken, {lost.with_noun("opportunity", "opportunities")} lost\n"
  for verdict in Verdict.all {
    count = counts.by_verdict[Int(verdict)]
    if verdict != :picture and count > 0 {
      text.add("  {count.with_commas()}: {verdict.heading}\n")
    }
  }

  if counts.must_haves > 0 {
    taken = counts.must_haves_taken
    text.add("Must-haves: {taken.with_commas()} of {counts.must_haves.with_commas()} taken\n")
  }

  if end.lowest_dawn is some(dawn) {
    rig = end.craft.rig
    text.add("{rig.eclipses.count().with_noun("eclipse")}, with the battery down to ")
    text.add("{percent_of(rig, dawn.charge)}% at {clock_text(dawn.time)}\n")
  }

  text.add("At {clock_text(end.now)} the battery is at {battery_percent(end.craft)}%")
  text.add(" and the flywheel at {wheel_speed(end.craft)} rpm.\n")
  text
}

// Each event comes here before it's listed.
inline fn tally(edit counts: Counts, event: Event, _satellite: Satellite) {
  // A picture stayed on target inside its window, and an exposure that strayed didn't.
  proved require if event is :outcome(window, outcome) { outcome.is_true(window, _satellite) }

  :outcome(window, outcome) = event else return
  counts.by_verdict[Int(verdict(outcome))] += 1
  if window.is_must {
    counts.must_haves += 1
    counts.must_haves_taken += Int(outcome is :picture(_))
  }
}

// Flies the mission, and passes on a page of lines at a time, so that a long run isn't kept in
// memory.
pub fn write<E>(mission: Mission, detail: Detail, crew: Crew, add: nonblocking fn([u8]) fails E) {
  columns = Columns(mission)
  if detail != :totals { add(columns.heading()) }

  var counts = Counts {}, page = Page.new()
  end = scouts.fly(mission, crew, (event, satellite) => {
    tally(edit counts, event, satellite)
    if detail == :moves or (detail == :outcomes and event is :outcome(_, _)) {
      name = mission.targets.name(event.window().target)
      page.write(longest_row + name.size, (edit line, edit at) => {
        columns.put_row(edit line, edit at, event, name, satellite)
      })

      if page.is_full() { page.flush(add) }
    }
  })

  page.flush(add)
  if detail != :totals { add("\n") }
  add(totals_text(counts, end))
}
