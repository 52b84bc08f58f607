// The windows that are still to be dealt with. It holds at most one for each target, however long
// the run is, since a repeat is only added when the window before it is done.
import ./mission { Mission }
import ./planner { Window, longest_turn }
import ./units { Ticks }

// A window is due this long before it opens, so that the craft can be pointing when it does.
const lead = longest_turn

pub type Agenda { upcoming: Heap<Window>, due: Heap<Window> }

// Ties go to the target that's listed first.
fn opens_first(a: Window, b: Window) -> Bool { (a.opens, a.target) < (b.opens, b.target) }
fn closes_first(a: Window, b: Window) -> Bool { (a.closes, a.target) < (b.closes, b.target) }

pub fn Agenda.new(mission: Mission) -> Agenda {
  var agenda = Agenda { upcoming: Heap(), due: Heap() }
  for index, target in mission.targets { agenda.add(mission, index, target.opens) }
  agenda
}

// The end of the run cuts a window short, and one that would open later doesn't exist.
fn Agenda.add(edit self, mission: Mission, index: Size, opens: Int) {
  if opens >= mission.length { return }
  target = mission.targets[index]
  closes = min(opens + target.closes - target.opens, mission.length)
  @upcoming.push(Window { target: index, shot: target.shot, opens, closes }, opens_first)
}

// Brings the agenda up to date, and returns the due window that closes first.
pub fn Agenda.most_urgent(edit self, now: Ticks) -> Window? {
  while @upcoming.peek() is some(window) and window.opens - lead <= now {
    @due.push(window, closes_first)
    @upcoming.pop(opens_first)
  }

  try @due.peek()
}

pub fn Agenda.next_window(self) -> Window? { try @upcoming.peek() }

// When the next window will become due.
pub fn Agenda.next_due(self) -> Int? { (try @next_window()).opens - lead }

// Removes the window that `most_urgent` returned, and adds its repeat.
pub fn Agenda.finish_most_urgent(edit self, mission: Mission) {
  window = @due.pop(closes_first) else panic("a window was due")
  if mission.targets[window.target].period is some(period) {
    @add(mission, window.target, window.opens + period)
  }
}
