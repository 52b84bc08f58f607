// The rules between windows, which hold back a picture that could be taken now for the sake of a
// window that hasn't come up yet.
import ./agenda { Agenda }
import ./estimates { longest_turn }
import ./mission { Mission }
import ./readiness { Start }
import ./satellite { Job, Satellite }
import ./units { Energy, most_energy }
import ./windows { Deadline, Window }

// How long a picture gives way for.
pub type GivingWay = until_must_is_settled | until_next_comes_up

// Whether the job for the most urgent window has to give way.
pub inline fn gives_way(
  satellite: Satellite,
  agenda: Agenda,
  mission: Mission,
  window: Window,
  job: Job,
) -> GivingWay? {
  // An ordinary picture has to leave every must-have its time, and the next one its charge.
  if not window.is_must {
    if agenda.first_deadline() is some(deadline) and leaves_no_time_for(job, deadline) {
      return :until_must_is_settled
    }

    if agenda.next_window(mission, only_musts: true) is some(next_must)
        and leaves_no_charge_for(satellite, job, next_must, mission.reserve) {
      return :until_must_is_settled
    }
  }

  // A must-have only gives way to another must-have.
  later = try agenda.next_window(mission, only_musts: window.is_must)
  if should_yield_time_to(job, window, later) { :until_next_comes_up } else { none }
}

// Whether a job would end too late for the longest turn to a later window.
pub inline fn leaves_no_time_for(job: Job, later: Deadline) -> Bool {
  // That's never so of a window that it could turn to before that opens.
  claim if result { later.opens < job.latest + job.shot.exposure + longest_turn }

  job.latest + job.shot.exposure + longest_turn > later.last_start
}

// Whether the next must-have could be paid for without an ordinary job, but not after it.
pub fn leaves_no_charge_for(
  satellite: Satellite,
  job: Job,
  next_must: Window,
  reserve: Energy,
) -> Bool {
  after = Start.after(satellite, job)
  if after.ready_by_any_route(satellite, next_must, reserve) is not none { return false }

  // One that would be out of reach with any charge isn't lost for want of it.
  Start { ..after, charge: most_energy }.ready_by_any_route(satellite, next_must, reserve)
      is not none
    and Start.now(satellite).ready_by_any_route(satellite, next_must, reserve) is not none
}

// Whether a job should wait, because it could cost a later window its picture and could still be
// done after that one. It only gives way in the first half of its own window, so that a stream of
// short windows can't hold it up for good, along with everything that's queued behind it.
pub fn should_yield_time_to(job: Job, window: Window, later: Window) -> Bool {
  // No job waits for a window that it would be done with, and could turn to, before that opens.
  claim if result { later.opens < job.latest + job.shot.exposure + longest_turn }

  leaves_no_time_for(job, later.deadline())
    and later.closes + longest_turn + job.shot.exposure <= window.closes
    and job.latest - window.opens < window.closes - job.latest
}
