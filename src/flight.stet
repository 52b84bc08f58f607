// Flies a whole mission, and reports what happens as it goes.
import ./agenda { Agenda, finishes_every_window, is_due_before_the_end }
import ./craft { Craft }
import ./estimates { cost }
import ./giving_way { gives_way }
import ./mission { Mission }
import ./planner { Visit, VisitReason, is_allowed }
import ./readiness { Obstacle }
import ./satellite { Attempt, Exposure, Job, Satellite }
import ./tape { Snapshot, Tape }
import ./units { Energy, Ticks }
import ./windows { Window }

// Each window ends with exactly one of these.
pub type Outcome = picture(Exposure) | strayed(Exposure) | skipped(Obstacle)

// What the controller is about to do for a window.
pub type Move = turn | visit_lamp(VisitReason) | give_way

pub type Event = outcome(Window, Outcome) | move(Window, Move)

pub inline fn Event.window(self) -> Window {
  match self {
    :outcome(window, _) | :move(window, _) => window
  }
}

// Whether an exposure of the window's target has just ended, and lay inside the window.
spec fn is_exposure_for(window: Window, taken: Exposure, satellite: Satellite) -> Bool {
  satellite.has_exposed(window.shot, taken)
    and window.opens <= taken.start
    and taken.start + window.shot.exposure <= window.closes
}

// Whether an exposure counts as a picture just if it stayed on target, going by the satellite's
// state when the outcome is reported.
pub spec fn Outcome.is_true(self, window: Window, satellite: Satellite) -> Bool {
  if self is :picture(taken) | :strayed(taken) {
    is_exposure_for(window, taken, satellite)
      and satellite.stayed_on_target(window.shot) == (self is :picture(_))
  } else {
    true
  }
}

// Whether an exposure left the reserve, and enough for the rest of any eclipse that it ended in,
// and a window that was lost to the reserve would have used it.
spec fn Outcome.heeds_reserve(self, satellite: Satellite, reserve: Energy) -> Bool {
  match self {
    :picture(_) | :strayed(_) => satellite.craft.charge >= satellite.state().least_charge(reserve)
    :skipped(:reserve(needed, _, spare)) =>
      spare == satellite.craft.charge - reserve and needed > spare
    :skipped(:no_time) | :skipped(:wheel_too_fast) => true
  }
}

// Returns none if the craft didn't settle in time, and the window needs a new plan.
fn attempt(edit satellite: Satellite, job: Job, window: Window, reserve: Energy) -> Outcome? {
  proved require is_allowed(job, satellite, window, reserve)

  claim if result is some(outcome) {
    outcome.is_true(window, satellite) and outcome is not :skipped(_)
  }

  // Whatever the estimate said, and however the attempt ends, the reserve is still there. So is
  // what the electronics need until the lamp is back.
  claim satellite.craft.charge >= satellite.state().least_charge(reserve)

  match satellite.photograph(job) {
    :picture(taken) => :picture(taken)
    :strayed(taken) => :strayed(taken)
    :unsettled => none
  }
}

pub type Flight {
  pub satellite: Satellite,
  agenda: Agenda,

  // The most urgent of the ordinary windows that wait for the next must-have to be settled.
  held_for_must: Window? = none,

  // The last visit to be planned, unless the craft has since set out for a picture. It's kept to,
  // since a new estimate in the middle of a turn may no longer find time for it.
  visit: Visit? = none,
  pub readonly is_over: Bool = false,
  padding: [u8; 128] = [0; 128],  // Scouts are side by side, and mustn't share a cache line.
}

// Whether this is the mission's own craft.
pub spec fn Flight.is_flying(self, mission: Mission) -> Bool {
  @satellite.craft.rig == mission.rig
    and @satellite.drift == mission.drift
    and @satellite.craft.launch_momentum == mission.spin
}

// Whether each window has been listed or is still to come, and none is to come once it's over.
// That's true of the real flight, and not of a scout.
pub spec fn Flight.keeps_account(self, mission: Mission) -> Bool {
  @agenda.accounts_for(mission) and (not @is_over or @agenda.is_empty())
}

// The windows whose outcomes have been reported.
pub spec fn Flight.listed(self) -> [Window] { @agenda.finished }

pub proof fn lists_every_window(flight: Flight, mission: Mission) {
  require flight.keeps_account(mission), flight.is_over
  claim mission.is_listed_in(flight.listed())
}

pub fn Flight.new(mission: Mission) -> Flight {
  claim result.is_flying(mission) and result.keeps_account(mission)

  craft = Craft(mission.rig, mission.heading, mission.spin, mission.charge)
  Flight { satellite: Satellite(craft, mission.drift), agenda: Agenda(mission) }
}

// Makes one decision, and carries it out. Returns false, with the craft left as it is, if that
// could go on past `cutoff`, or there are no more windows.
fn Flight.step<E>(
  edit self,
  mission: Mission,
  cutoff: Int,
  report: fn(Event, Satellite) fails E,
) -> Bool {
  proved require @is_flying(mission)
  claim @is_flying(mission) and @satellite.now >= old @satellite.now
  claim @is_over == old @is_over
  claim if succeeds and (old @agenda).accounts_for(mission) {
    @agenda.accounts_for(mission) and (result or cutoff < mission.length or @agenda.is_empty())
  }

  // No target is attempted if its estimated cost would use the reserve.
  claim before Satellite.photograph(state, job) {
    state.craft.charge - cost(state, job) >= mission.reserve
  }

  claim never uses Satellite.photograph except [Flight.set_out]

  urgent = @agenda.most_urgent(mission, @satellite.now)
  if urgent is some(window) and not @is_waiting(window) {
    match planner.decide(@satellite, window, mission.reserve) {
      :skip(obstacle) => {
        @finish(mission, window, :skipped(obstacle), report)
        return true
      }
      :visit_lamp(visit) => {
        report(:move(window, :visit_lamp(visit.reason)), @satellite)
        @visit = visit
      }
      :shoot(job) if gives_way(@satellite, @agenda, mission, window, job) is some(how_long) => {
        report(:move(window, :give_way), @satellite)
        if how_long is :until_must_is_settled { @held_for_must = window }
      }
      :shoot(job) => {
        if job.latest + job.shot.exposure > cutoff { return false }
        report(:move(window, :turn), @satellite)
        if @set_out(mission, window, job) is some(outcome) {
          @finish(mission, window, outcome, report)
        }

        return true
      }
    }
  }

  // Whatever the craft is waiting for, it rests meanwhile.
  until = @end_of_rest(urgent) else return false

  // Windows come up and close within the run, so the real flight is never stopped by its cutoff.
  proof if (old @agenda).accounts_for(mission) { is_due_before_the_end(@agenda, mission) }
  prove if (old @agenda).accounts_for(mission) { until <= mission.length }
  if until > cutoff { return false }
  @satellite.rest(until, mission.reserve)
  true
}

// When the visit to the lamp for this window ends, if one is under way.
inline fn Flight.end_of_visit(self, window: Window) -> Ticks? {
  claim if result is some(until) { until <= window.closes }

  visit = try @visit
  if visit.window == window and @satellite.now < visit.until { visit.until } else { none }
}

// Whether an earlier decision to wait still stands, so that the window isn't planned again.
inline fn Flight.is_waiting(self, window: Window) -> Bool {
  @held_for_must == window or @end_of_visit(window) is not none
}

// A rest lasts until the next window comes up that may be more urgent, or the most urgent one's
// visit ends if that's sooner. It's none if there are no more windows.
inline fn Flight.end_of_rest(self, urgent: Window?) -> Int? {
  window = urgent else return @agenda.next_due()

  // Only another must-have can be more urgent than a must-have.
  next_due = @agenda.next_due(only_musts: window.is_must)
  if @end_of_visit(window) is some(until) { return min(until, next_due else until) }
  next_due else panic("it gave way to a window that's still to come")
}

// Every attempt at a picture starts here.
inline fn Flight.set_out(edit self, mission: Mission, window: Window, job: Job) -> Outcome? {
  proved require is_allowed(job, @satellite, window, mission.reserve)

  // The craft never sets out for an ordinary picture while a must-have has come up and isn't
  // settled.
  proved require if @agenda.accounts_for(mission) {
    mission.has_window(window)
      and (window.is_must or @agenda.has_settled_musts(mission, @satellite.now))
  }

  // Nor does it for one that's planned to end too late for any must-have.
  proved require if @agenda.accounts_for(mission) and not window.is_must {
    @agenda.has_time_for_musts(mission, job.latest + job.shot.exposure)
  }

  @visit = none
  attempt(edit @satellite, job, window, mission.reserve)
}

// Every outcome is reported here, and its window is then off the agenda.
inline fn Flight.finish<E>(
  edit self,
  mission: Mission,
  window: Window,
  outcome: Outcome,
  report: fn(Event, Satellite) fails E,
) {
  proved require outcome.is_true(window, @satellite),
    outcome.heeds_reserve(@satellite, mission.reserve)
  proved require @agenda.is_most_urgent(window)
  proved require if @agenda.accounts_for(mission) { mission.has_window(window) }
  claim if succeeds { @listed() == (old self).listed() + [window] }
  claim if succeeds and (old @agenda).accounts_for(mission) { @agenda.accounts_for(mission) }

  report(:outcome(window, outcome), @satellite)
  @agenda.finish_most_urgent(mission)
  if window.is_must { @held_for_must = none }
}

pub fn Flight.fly_steps<E>(
  edit self,
  mission: Mission,
  steps: Size,
  report: fn(Event, Satellite) fails E,
) {
  proved require @is_flying(mission)
  proved require @keeps_account(mission)
  claim @is_flying(mission) and @satellite.now >= old @satellite.now
  claim if succeeds { @keeps_account(mission) }

  for _ in 0..steps {
    if @is_over { break }
    @is_over = not @step(mission, mission.length, report)
  }
}

// Flies at least until `end`, with a tape to help.
pub fn Flight.play<E>(
  edit self,
  mission: Mission,
  edit tape: Tape,
  end: Int,
  report: fn(Event, Satellite) fails E,
) {
  proved require @is_flying(mission)
  proved require @keeps_account(mission)
  claim @is_flying(mission) and @satellite.now >= old @satellite.now
  claim if succeeds { @keeps_account(mission) }

  tape.start_playing()
  @satellite.swap_tape(edit tape)
  while not @is_over and @satellite.now < end {
    @is_over = not @step(mission, mission.length, report)
  }

  @satellite.swap_tape(edit tape)
}

// Whether a mission's craft could be in this state, once it has read its sensors.
pub spec fn is_possible(guess: Snapshot, mission: Mission) -> Bool {
  guess.now > 0
    and guess.state(mission.rig, mission.drift).is_sound()
    and (mission.rig.has_fans or mission.rig.has_friction or guess.momentum == mission.spin)
}

// Has a scout start at a later time, in the state of its guess, without the windows that opened
// before.
pub fn Flight.skip_to(edit self, mission: Mission, guess: Snapshot, start: Ticks) {
  require start >= guess.now, guess.spell.is_endless()
  proved require @is_flying(mission), is_possible(guess, mission)
  claim @is_flying(mission)

  @satellite.jump_to(Snapshot {
    ..guess,
    now: start,
    last_fix: guess.last_fix + (start - guess.now),
  })

  @agenda.skip_to(mission, start)
}

// Has a scout fly until its tape is full, or as far as it can without passing `end`.
pub fn Flight.record(edit self, mission: Mission, end: Ticks, most_turns: Size) {
  proved require @is_flying(mission)
  claim @is_flying(mission) and @satellite.now >= old @satellite.now

  @satellite.start_recording(mission.reserve, most_turns)
  while not @satellite.tape.is_full() and @step(mission, end, (_, _) => {}) {}
}

// Rests until the end of the run.
pub fn Flight.land(take self, mission: Mission) -> Satellite {
  var satellite = take @satellite
  satellite.rest(mission.length, mission.reserve)
  satellite
}
