// The windows that are still to be dealt with. It holds at most one for each target, however long
// the run is, since a repeat is only added when the window before it is done.
import ./mission { Mission }
import ./planner { Window, longest_turn }
import ./targets { TargetId }
import ./units { Ticks }

// A window is due this long before it opens, so that the craft can be pointing when it does.
const lead = longest_turn

data Opening { time: Ticks, target: TargetId }
data Due { window: Window, period: Ticks? }

// Targets join `upcoming` in order, and only when they may be next, which keeps it small.
pub type Agenda { joined: Size = 0, upcoming: Heap<Opening> = Heap(), due: Heap<Due> = Heap() }

// Ties go to the target that's listed first.
inline fn opens_first(a: Opening, b: Opening) -> Bool { a.time < b.time + Int(a.target < b.target) }

inline fn closes_first(a: Due, b: Due) -> Bool {
  a.window.closes < b.window.closes + Int(a.window.target < b.window.target)
}

pub fn Agenda.new(mission: Mission) -> Agenda {
  // With room to spare, the busy ends of two scouts' heaps don't share a cache line.
  var agenda = Agenda {}
  agenda.upcoming.reserve(128)
  agenda.due.reserve(32)
  agenda.top_up(mission)
  agenda
}

// A window that would open after the run ends doesn't exist.
inline fn Agenda.add(edit self, mission: Mission, target: TargetId, opens: Int) {
  if opens < mission.length { @upcoming.push(Opening { time: opens, target }, opens_first) }
}

// Makes sure that the first of `upcoming` is the next window to open.
inline fn Agenda.top_up(edit self, mission: Mission) {
  targets = mission.targets
  while @joined < targets.count() {
    if @upcoming.peek() is some(next) and next.time < targets.earliest_opening(@joined) { return }
    target = targets.id_at(@joined)
    @add(mission, target, targets.opens(target))
    @joined += 1
  }
}

// The end of the run cuts a window short.
inline fn Opening.due(self, mission: Mission) -> Due {
  target = mission.targets.get(@target)
  closes = min(@time + target.closes - target.opens, mission.length)
  Due {
    window: Window { target: @target, shot: target.shot, opens: @time, closes },
    period: target.period,
  }
}

// Brings the agenda up to date, and returns the due window that closes first.
pub fn Agenda.most_urgent(edit self, mission: Mission, now: Ticks) -> Window? {
  while @upcoming.peek() is some(next) and next.time - lead <= now {
    @due.push(next.due(mission), closes_first)
    @upcoming.pop(opens_first)
    @top_up(mission)
  }

  (try @due.peek()).window
}

pub fn Agenda.next_window(self, mission: Mission) -> Window? {
  (try @upcoming.peek()).due(mission).window
}

// When the next window will become due.
pub fn Agenda.next_due(self) -> Int? { (try @upcoming.peek()).time - lead }

// Removes the window that `most_urgent` returned, and adds its repeat.
pub fn Agenda.finish_most_urgent(edit self, mission: Mission) {
  Due { window, period } = @due.pop(closes_first) else panic("a window was due")
  if period is some(ticks) { @add(mission, window.target, window.opens + ticks) }
}

// Drops every window that's due, or that opens before `start`.
pub fn Agenda.skip_to(edit self, mission: Mission, start: Ticks) {
  while not @due.is_empty() { @finish_most_urgent(mission) }
  while @upcoming.peek() is some(next) and next.time < start {
    Opening { time, target } = next
    @upcoming.pop(opens_first)
    if mission.targets.get(target).period is some(period) {
      @add(mission, target, time + (start - time).ceil_div(period) * period)
    }

    @top_up(mission)
  }
}
