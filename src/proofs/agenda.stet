// Why each of a mission's windows is either finished or still to come, and never both.
part of agenda

// Whether the agenda's entry for one opening will lead to this window, sooner or later.
spec fn leads_to(target: Int, opens: Int, window: Window) -> Bool {
  target == window.target and opens <= window.opens
}

spec fn openings_for(upcoming: [Opening], window: Window) -> Int {
  upcoming.count(opening => leads_to(opening.target, opening.time, window))
}

spec fn Agenda.openings_of(self, is_must: Bool) -> [Opening] {
  if is_must { @upcoming_musts.items() } else { @upcoming.items() }
}

spec fn Opening.is_of(self, mission: Mission, is_must: Bool) -> Bool {
  mission.has_opening(@target, @time) and mission.targets.entry(@target).is_must == is_must
}

spec fn dues_for(due: [Due], window: Window) -> Int {
  due.count(entry => leads_to(entry.window.target, entry.window.opens, window))
}

// How many times a window has been finished, or is yet to be.
spec fn Agenda.times(self, mission: Mission, window: Window) -> Int {
  ids = mission.targets.id_list()
  @finished.count_of(window)
    + dues_for(@due.items(), window)
    + openings_for(@upcoming.items(), window)
    + openings_for(@upcoming_musts.items(), window)
    + ids[min(@joined, ids.size)..].count_of(window.target)
}

spec fn Due.is_of(self, mission: Mission) -> Bool {
  mission.has_window(@window)
    and (@period else 0) == mission.targets.entry(@window.target).period
    and @period != 0
}

// Whether the agenda only has the mission's windows, and has each of them just once.
spec fn Agenda.is_balanced(self, mission: Mission) -> Bool {
  (every window in @finished { mission.has_window(window) })
    and (every entry in @due.items() { entry.is_of(mission) })
    and (every opening in @upcoming.items() { opening.is_of(mission, false) })
    and (every opening in @upcoming_musts.items() { opening.is_of(mission, true) })
    and every window: Window {
      if mission.has_window(window) { @times(mission, window) == 1 }
    }
}

// After one of a target's openings, the next is a whole period later.
proof fn repeats_are_apart(mission: Mission, first: Window, window: Window) {
  spec period = mission.targets.entry(first.target).period

  require mission.has_window(first),
    mission.has_window(window),
    leads_to(first.target, first.opens, window)

  claim window == first or (period > 0 and window.opens >= first.opens + period)
}

// A must-have that has come up would be at the top of one heap or the other.
proof fn no_must_is_left(agenda: Agenda, mission: Mission, now: Int) {
  spec due = agenda.due.items()
  spec musts = agenda.upcoming_musts.items()

  require agenda.accounts_for(mission)
  require due.size > 0 and not due[0].window.is_must
  require musts.size == 0 or musts[0].time - lead > now

  claim agenda.has_settled_musts(mission, now)

  unfold agenda.accounts_for(mission)

  // No must-have is due, and none of those that are to come has come up.
  heap_root_is_minimum(due, is_more_urgent)
  prove every entry in due { not entry.window.is_must }
  prove every opening in musts { opening.time - lead > now }
  prove every window: Window {
    if mission.has_window(window) and window.is_must and window.opens - lead <= now {
      agenda.finished.has(window)
    }
  } by {
    if mission.has_window(window) and window.is_must and window.opens - lead <= now {
      prove dues_for(due, window) == 0
    }
  }
}

spec fn Opening.last_start(self, mission: Mission) -> Int {
  entry = mission.targets.entry(@target)
  max(min(@time + entry.span, mission.length) - entry.exposure, @time)
}

// Whether each must-have that's to come up has its deadline.
spec fn Agenda.has_deadlines(self, mission: Mission) -> Bool {
  every opening in @upcoming_musts.items() {
    any deadline in @deadlines.items() {
      deadline.opens == opening.time and deadline.last_start == opening.last_start(mission)
    }
  }
}

// A must-have that's left is one of the openings, or a repeat of one, whose last start is later.
proof fn first_deadline_binds(agenda: Agenda, mission: Mission) {
  spec due = agenda.due.items()
  spec deadlines = agenda.deadlines.items()

  require agenda.accounts_for(mission)
  require due.size > 0 and not due[0].window.is_must

  claim agenda.is_bound_by_first_deadline(mission)

  unfold agenda.accounts_for(mission)
  heap_root_is_minimum(due, is_more_urgent)

  // The first deadline is no later than that of any opening.
  prove every opening in agenda.upcoming_musts.items() {
    deadlines.size > 0 and deadlines[0].last_start <= opening.last_start(mission)
  }

  prove every window: Window {
    if mission.has_window(window) and window.is_must and not agenda.finished.has(window) {
      deadlines.size > 0
        and deadlines[0].last_start <= max(window.closes - window.shot.exposure, window.opens)
    }
  } by {
    if mission.has_window(window) and window.is_must and not agenda.finished.has(window) {
      prove dues_for(due, window) == 0
    }
  }
}
