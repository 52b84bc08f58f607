// Flies a whole mission, and reports what happens as it goes.
import ./agenda { Agenda }
import ./craft { Craft }
import ./estimates { cost }
import ./mission { Mission }
import ./planner { Errand, Obstacle, Window, is_allowed, should_give_way }
import ./satellite { Attempt, Exposure, Job, Satellite, stayed_on_target }
import ./units { Energy }

// Each window ends with exactly one of these.
pub type Outcome = picture(Exposure) | strayed(Exposure) | skipped(Obstacle)

// What the controller is about to do for a window.
pub type Move = turn | visit_lamp(Errand) | give_way

pub type Event = outcome(Window, Outcome) | move(Window, Move)

pub inline fn Event.window(self) -> Window {
  match self {
    :outcome(window, _) | :move(window, _) => window
  }
}

// Returns none if the craft didn't settle in time, and the window needs a new plan.
fn attempt(edit satellite: Satellite, job: Job, window: Window, reserve: Energy) -> Outcome? {
  proved require is_allowed(job, satellite, window, reserve)

  // A picture is of the window's target, and lies inside the window.
  claim if result is some(:picture(taken)) {
    stayed_on_target(satellite.track, window.shot, taken.start)
      and window.opens <= taken.start
      and taken.start + window.shot.exposure <= window.closes
  }

  // Whatever the estimate said, and however the attempt ends, the reserve is still there.
  claim satellite.craft.charge >= reserve

  match satellite.photograph(job) {
    :picture(taken) => :picture(taken)
    :strayed(taken) => :strayed(taken)
    :unsettled => none
  }
}

// Returns the satellite as it is at the end. `report` also gets its state at each event.
pub fn fly<E>(mission: Mission, report: fn(Event, Satellite) fails E) -> Satellite {
  // No target is attempted if its estimated cost would use the reserve.
  claim before Satellite.photograph(state, job) {
    state.craft.charge - cost(state, job) >= mission.reserve
  }

  claim if succeeds and not mission.rig.has_fans and not mission.rig.has_friction {
    result.craft.rate + result.craft.wheel == mission.spin
  }

  craft = Craft(mission.rig, mission.heading, mission.spin, mission.charge)
  var satellite = Satellite(craft, mission.drift), agenda = Agenda(mission)
  loop {
    window = agenda.most_urgent(mission, satellite.now) else {
      satellite.rest(agenda.next_due() else break, mission.reserve)
      continue
    }

    outcome: Outcome = match planner.decide(satellite, window, mission.reserve) {
      :skip(obstacle) => :skipped(obstacle)
      :shoot(job)
          if agenda.next_window(mission) is some(later) and should_give_way(job, window, later) => {
        report(:move(window, :give_way), satellite)
        satellite.rest(agenda.next_due() else panic("there's a later window"), mission.reserve)
        continue
      }
      :shoot(job) => {
        report(:move(window, :turn), satellite)
        attempt(edit satellite, job, window, mission.reserve) else continue
      }
      :visit_lamp(errand, until) => {
        // The next window to become due may be more urgent, so the visit stops there.
        report(:move(window, :visit_lamp(errand)), satellite)
        satellite.rest(min(until, agenda.next_due() else until), mission.reserve)
        continue
      }
    }

    report(:outcome(window, outcome), satellite)
    agenda.finish_most_urgent(mission)
  }

  satellite.rest(mission.length, mission.reserve)
  satellite
}
