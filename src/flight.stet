// Flies a whole mission, and reports what happens as it goes.
import ./agenda { Agenda }
import ./craft { Craft }
import ./estimates { cost }
import ./mission { Mission }
import ./planner { Errand, Obstacle, Window, is_allowed, should_give_way }
import ./satellite { Attempt, Exposure, Job, Satellite }
import ./tape { Snapshot, Tape }
import ./units { Energy, Ticks }

// Each window ends with exactly one of these.
pub type Outcome = picture(Exposure) | strayed(Exposure) | skipped(Obstacle)

// What the controller is about to do for a window.
pub type Move = turn | visit_lamp(Errand) | give_way

pub type Event = outcome(Window, Outcome) | move(Window, Move)

pub inline fn Event.window(self) -> Window {
  match self {
    :outcome(window, _) | :move(window, _) => window
  }
}

// Returns none if the craft didn't settle in time, and the window needs a new plan.
fn attempt(edit satellite: Satellite, job: Job, window: Window, reserve: Energy) -> Outcome? {
  proved require is_allowed(job, satellite, window, reserve)

  // A picture is of the window's target, and lies inside the window.
  claim if result is some(:picture(taken)) {
    satellite.has_exposed(window.shot, taken)
      and satellite.stayed_on_target(window.shot)
      and window.opens <= taken.start
      and taken.start + window.shot.exposure <= window.closes
  }

  // Whatever the estimate said, and however the attempt ends, the reserve is still there.
  claim satellite.craft.charge >= reserve

  match satellite.photograph(job) {
    :picture(taken) => :picture(taken)
    :strayed(taken) => :strayed(taken)
    :unsettled => none
  }
}

pub type Flight {
  pub satellite: Satellite,
  agenda: Agenda,
  pub readonly is_over: Bool = false,
  padding: [u8; 128] = [0; 128],  // Scouts are side by side, and mustn't share a cache line.
}

pub spec fn Flight.is_flying(self, mission: Mission) -> Bool {
  @satellite.craft.rig == mission.rig
    and @satellite.drift == mission.drift
    and @satellite.craft.launch_momentum == mission.spin
}

pub fn Flight.new(mission: Mission) -> Flight {
  claim result.is_flying(mission)

  craft = Craft(mission.rig, mission.heading, mission.spin, mission.charge)
  Flight { satellite: Satellite(craft, mission.drift), agenda: Agenda(mission) }
}

// Makes one decision, and carries it out. Returns false, with the craft left as it is, if that
// could go on past `cutoff`, or there are no more windows.
fn Flight.step<E>(
  edit self,
  mission: Mission,
  cutoff: Int,
  report: fn(Event, Satellite) fails E,
) -> Bool {
  proved require @is_flying(mission)
  claim @is_flying(mission) and @satellite.now >= old @satellite.now

  // No target is attempted if its estimated cost would use the reserve.
  claim before Satellite.photograph(state, job) {
    state.craft.charge - cost(state, job) >= mission.reserve
  }

  var until = 0
  if @agenda.most_urgent(mission, @satellite.now) is some(window) {
    match planner.decide(@satellite, window, mission.reserve) {
      :skip(obstacle) => return @finish(mission, window, :skipped(obstacle), report)
      :shoot(job)
          if @agenda.next_window(mission) is some(later)
            and should_give_way(job, window, later) => {
        report(:move(window, :give_way), @satellite)
        until = @agenda.next_due() else panic("there's a later window")
      }
      :shoot(job) => {
        if job.latest + job.shot.exposure > cutoff { return false }
        report(:move(window, :turn), @satellite)
        outcome = attempt(edit @satellite, job, window, mission.reserve) else return true
        return @finish(mission, window, outcome, report)
      }
      :visit_lamp(errand, departure) => {
        // The next window to become due may be more urgent, so the visit stops there.
        report(:move(window, :visit_lamp(errand)), @satellite)
        until = min(departure, @agenda.next_due() else departure)
      }
    }
  } else {
    until = @agenda.next_due() else return false
  }

  if until > cutoff { return false }
  @satellite.rest(until, mission.reserve)
  true
}

inline fn Flight.finish<E>(
  edit self,
  mission: Mission,
  window: Window,
  outcome: Outcome,
  report: fn(Event, Satellite) fails E,
) -> Bool {
  report(:outcome(window, outcome), @satellite)
  @agenda.finish_most_urgent(mission)
  true
}

pub fn Flight.fly_steps<E>(
  edit self,
  mission: Mission,
  steps: Size,
  report: fn(Event, Satellite) fails E,
) {
  proved require @is_flying(mission)
  claim @is_flying(mission) and @satellite.now >= old @satellite.now

  for _ in 0..steps {
    if @is_over { break }
    @is_over = not @step(mission, mission.length, report)
  }
}

// Flies at least until `end`, with a tape to help.
pub fn Flight.play<E>(
  edit self,
  mission: Mission,
  edit tape: Tape,
  end: Int,
  report: fn(Event, Satellite) fails E,
) {
  proved require @is_flying(mission)
  claim @is_flying(mission) and @satellite.now >= old @satellite.now

  tape.start_playing()
  @satellite.swap_tape(edit tape)
  while not @is_over and @satellite.now < end {
    @is_over = not @step(mission, mission.length, report)
  }

  @satellite.swap_tape(edit tape)
}

// Whether a mission's craft could be in this state, once it has read its sensors.
pub spec fn is_possible(guess: Snapshot, mission: Mission) -> Bool {
  guess.now > 0
    and guess.state(mission.rig, mission.drift).is_sound()
    and (mission.rig.has_fans or mission.rig.has_friction or guess.momentum == mission.spin)
}

// Has a scout start at a later time, in the state of its guess, without the windows that opened
// before.
pub fn Flight.skip_to(edit self, mission: Mission, guess: Snapshot, start: Ticks) {
  proved require @is_flying(mission), is_possible(guess, mission)
  claim @is_flying(mission)

  @satellite.jump_to(Snapshot {
    ..guess,
    now: start,
    last_fix: guess.last_fix + (start - guess.now),
  })

  @agenda.skip_to(mission, start)
}

// Has a scout fly until its tape is full, or as far as it can without passing `end`.
pub fn Flight.record(edit self, mission: Mission, end: Ticks, most_turns: Size) {
  proved require @is_flying(mission)
  claim @is_flying(mission) and @satellite.now >= old @satellite.now

  @satellite.start_recording(mission.reserve, most_turns)
  while not @satellite.tape.is_full() and @step(mission, end, (_, _) => {}) {}
}

// Rests until the end of the run.
pub fn Flight.land(take self, mission: Mission) -> Satellite {
  var satellite = take @satellite
  satellite.rest(mission.length, mission.reserve)
  satellite
}
