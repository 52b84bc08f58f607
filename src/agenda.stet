// The windows that are still to be dealt with. It holds at most one for each target, however long
// the run is, since a repeat is only added when the window before it is done.
part proofs/agenda

import ./estimates { longest_turn }
import ./mission { Mission }
import ./targets { Target, TargetId }
import ./units { Ticks }
import ./windows { Deadline, Window }

// A window is due this long before it opens, so that the craft can be pointing when it does.
const lead = longest_turn

data Opening { time: Ticks, target: TargetId }
data Due { window: Window, period: Ticks? }

// Ordinary targets join `upcoming` in order, and only when they may be next, which keeps it small.
// Must-haves all join at the start, and are kept apart so that no ordinary window hides the next.
pub type Agenda {
  joined: Size = 0,
  upcoming: Heap<Opening> = Heap(),
  upcoming_musts: Heap<Opening> = Heap(),
  due: Heap<Due> = Heap(),

  // One for each of `upcoming_musts`. After that has come up, it stays until it gets to the top.
  deadlines: Heap<Deadline> = Heap(),

  // The windows that have been dealt with. It takes no memory, and is only there for claims.
  pub readonly finished: ProofOnly<List<Window>> = proof_only([]),
}
  claim is_heap(@upcoming_musts.items(), opens_first) and is_heap(@due.items(), is_more_urgent)
  claim is_heap(@deadlines.items(), is_sooner)

// Whether each of the mission's windows is either finished or still to come, just once, and there
// are no others. That's true of any agenda but a scout's, which skips some.
pub spec fn Agenda.accounts_for(self, mission: Mission) -> Bool {
  opaque

  @is_balanced(mission)
    and @has_deadlines(mission)
    and (@upcoming.size > 0 or @joined >= mission.targets.count())
    and mission.targets.has_musts_before(@joined)
}

// Whether each of the mission's must-haves that has come up by now has been dealt with.
pub spec fn Agenda.has_settled_musts(self, mission: Mission, now: Int) -> Bool {
  opaque

  every window: Window {
    if mission.has_window(window) and window.is_must and window.opens - lead <= now {
      @finished.has(window)
    }
  }
}

// Whether this time is at least the longest turn before the last possible start of each of the
// mission's must-haves that hasn't been dealt with.
pub spec fn Agenda.has_time_for_musts(self, mission: Mission, time: Int) -> Bool {
  opaque

  every window: Window {
    if mission.has_window(window) and window.is_must and not @finished.has(window) {
      time + longest_turn <= max(window.closes - window.shot.exposure, window.opens)
    }
  }
}

// Whether a time that suits the first deadline suits every must-have.
pub spec fn Agenda.is_bound_by_first_deadline(self, mission: Mission) -> Bool {
  every time: Int {
    if @first_deadline() is not some(first) or time + longest_turn <= first.last_start {
      @has_time_for_musts(mission, time)
    }
  }
}

// The window that `finish_most_urgent` would remove.
pub spec fn Agenda.is_most_urgent(self, window: Window) -> Bool {
  @due.size > 0 and @due.items()[0].window == window
}

pub spec fn Agenda.is_empty(self) -> Bool {
  @due.size == 0 and @upcoming.size == 0 and @upcoming_musts.size == 0
}

pub proof fn finishes_every_window(agenda: Agenda, mission: Mission) {
  require agenda.accounts_for(mission), agenda.is_empty()
  claim mission.is_listed_in(agenda.finished)
}

// Ties go to the target that's listed first.
inline fn opens_first(a: Opening, b: Opening) -> Bool { a.time < b.time + Int(a.target < b.target) }

// Must-haves go first, and then the window that closes first.
inline fn is_more_urgent(a: Due, b: Due) -> Bool {
  if a.window.is_must != b.window.is_must { return a.window.is_must }
  a.window.closes < b.window.closes + Int(a.window.target < b.window.target)
}

inline fn is_sooner(a: Deadline, b: Deadline) -> Bool { a.last_start < b.last_start }

pub fn Agenda.new(mission: Mission) -> Agenda {
  claim result.accounts_for(mission) and result.finished == []

  // With room to spare, the busy ends of two scouts' heaps don't share a cache line.
  var agenda = Agenda {}
  agenda.upcoming.reserve(128)
  agenda.upcoming_musts.reserve(128)
  agenda.due.reserve(32)
  agenda.deadlines.reserve(128)
  agenda.top_up(mission)
  agenda
}

// A window that would open after the run ends doesn't exist.
inline fn Agenda.add(edit self, mission: Mission, target: TargetId, opens: Int, is_must: Bool) {
  claim @joined == old @joined and @finished == old @finished and identical(@due, old @due)
  claim @upcoming.size >= old @upcoming.size
  claim if (old self).has_deadlines(mission) { @has_deadlines(mission) }
  claim @openings_of(not is_must) == (old self).openings_of(not is_must)
  claim every opening in @openings_of(is_must) {
    (old self).openings_of(is_must).has(opening)
      or (opening.target == target and opening.time == opens and opens < mission.length)
  }

  claim every window: Window {
    openings_for(@openings_of(is_must), window)
      == openings_for((old self).openings_of(is_must), window)
        + Int(opens < mission.length and leads_to(target, opens, window))
  }

  if opens >= mission.length { return }
  opening = Opening { time: opens, target }
  if is_must {
    @deadlines.push(opening.due(mission).window.deadline(), is_sooner)
  }

  edit openings = if is_must { @upcoming_musts } else { @upcoming }
  openings.push(opening, opens_first)
}

inline fn Agenda.remove_next(edit self, is_must: Bool) {
  edit openings = if is_must { @upcoming_musts } else { @upcoming }
  openings.pop(opens_first)
}

// The first to open of the windows that aren't due yet, or of just the must-haves among them.
inline fn Agenda.next_opening(self, only_musts: Bool = false) -> Opening? {
  if only_musts { return @upcoming_musts.peek() }
  must = @upcoming_musts.peek() else return @upcoming.peek()
  if @upcoming.peek() is some(ordinary) and opens_first(ordinary, must) { ordinary } else { must }
}

// Makes sure that the first of `upcoming` is the next ordinary window to open.
inline fn Agenda.top_up(edit self, mission: Mission) {
  claim if (old self).is_balanced(mission) { @is_balanced(mission) }
  claim if (old self).has_deadlines(mission) { @has_deadlines(mission) }
  claim (@upcoming.size > 0 or @joined >= mission.targets.count()) and @finished == old @finished
  claim mission.targets.has_musts_before(@joined)

  targets = mission.targets
  while @joined < targets.count() {
    invariant if (old self).is_balanced(mission) { @is_balanced(mission) }
    invariant if (old self).has_deadlines(mission) { @has_deadlines(mission) }

    if @upcoming.peek() is some(next) and next.time < targets.earliest_opening(@joined) { return }
    target = targets.id_at(@joined)
    (opens, is_must) = targets.head(target)
    @add(mission, target, opens, is_must)
    @joined += 1
  }
}

// The end of the run cuts a window short.
inline fn Opening.due(self, mission: Mission) -> Due {
  claim result.window.target == @target and result.window.opens == @time
  claim if mission.has_opening(@target, @time) { result.is_of(mission) }
  claim result.window.deadline().last_start == @last_start(mission)

  target = mission.targets.get(@target)
  closes = min(@time + target.closes - target.opens, mission.length)
  Due {
    window: Window {
      target: @target,
      shot: target.shot,
      opens: @time,
      closes,
      is_must: target.is_must,
    },
    period: target.period,
  }
}

// Drops deadlines until the first is of a must-have that hasn't come up.
inline fn Agenda.drop_deadlines(edit self, now: Ticks) {
  claim identical(self, Agenda { ..old self, deadlines: @deadlines })
  claim every deadline in (old @deadlines).items() {
    deadline.opens - lead <= now or @deadlines.items().has(deadline)
  }

  while @deadlines.peek() is some(first) and first.opens - lead <= now { @deadlines.pop(is_sooner) }
}

// Brings the agenda up to date, and returns the most urgent of the windows that are due.
pub fn Agenda.most_urgent(edit self, mission: Mission, now: Ticks) -> Window? {
  claim if result is some(window) { @is_most_urgent(window) } else { @due.size == 0 }
  claim @finished == old @finished
  claim if (old self).accounts_for(mission) {
    @accounts_for(mission)
      and (result is none or (result is some(window) and mission.has_window(window)))
  }

  claim if @accounts_for(mission) and result is some(window) and not window.is_must {
    @has_settled_musts(mission, now) and @is_bound_by_first_deadline(mission)
  }

  while @next_opening() is some(next) and next.time - lead <= now {
    invariant if (old self).accounts_for(mission) { @accounts_for(mission) }

    spec before = self
    entry = next.due(mission)
    @due.push(entry, is_more_urgent)
    @remove_next(entry.window.is_must)
    proof if before.accounts_for(mission) {
      unfold before.accounts_for(mission)
      prove every window: Window { @times(mission, window) == before.times(mission, window) }
    }

    @top_up(mission)
  }

  @drop_deadlines(now)
  window = (try @due.peek()).window
  proof if @accounts_for(mission) and not window.is_must {
    no_must_is_left(self, mission, now)
    first_deadline_binds(self, mission)
  }

  window
}

pub fn Agenda.next_window(self, mission: Mission, only_musts: Bool = false) -> Window? {
  (try @next_opening(only_musts)).due(mission).window
}

// Of the must-haves that `most_urgent` didn't find due, the one that has to start first.
pub fn Agenda.first_deadline(self) -> Deadline? { @deadlines.peek() }

// When the next window will become due.
pub fn Agenda.next_due(self, only_musts: Bool = false) -> Int? {
  claim if result is none and not only_musts and @due.size == 0 { @is_empty() }

  (try @next_opening(only_musts)).time - lead
}

pub proof fn is_due_before_the_end(agenda: Agenda, mission: Mission) {
  require agenda.accounts_for(mission)
  claim if agenda.next_due() is some(time) { time < mission.length }
  claim if agenda.next_due(only_musts: true) is some(time) { time < mission.length }
}

// Removes the window that `most_urgent` returned, and adds its repeat.
pub fn Agenda.finish_most_urgent(edit self, mission: Mission) {
  claim every window: Window {
    if (old self).is_most_urgent(window) { @finished == old @finished + [window] }
  }

  claim if (old self).accounts_for(mission) { @accounts_for(mission) }

  Due { window, period } = @due.pop(is_more_urgent) else panic("a window was due")
  @finished = proof_only(@finished + [window])
  if period is some(ticks) {
    @add(mission, window.target, window.opens + ticks, window.is_must)
  }

  proof if (old self).accounts_for(mission) {
    prove Due { window, period }.is_of(mission)

    prove every other: Window {
      if mission.has_window(other) { @times(mission, other) == (old self).times(mission, other) }
    } by {
      if leads_to(window.target, window.opens, other) { repeats_are_apart(mission, window, other) }
    }
  }
}

// Drops every window that's due, or that opens before `start`.
pub fn Agenda.skip_to(edit self, mission: Mission, start: Ticks) {
  while not @due.is_empty() { @finish_most_urgent(mission) }
  while @next_opening() is some(next) and next.time < start {
    Opening { time, target } = next
    Target { period, is_must, .. } = mission.targets.get(target)
    @remove_next(is_must)
    if period is some(ticks) {
      @add(mission, target, time + (start - time).ceil_div(ticks) * ticks, is_must)
    }

    @top_up(mission)
  }
}
