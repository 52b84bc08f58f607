// Flies a mission on several cores.
//
// A flight soon forgets most of its past, since every turn ends settled and the lamp corrects the
// gyro. So scouts fly stretches that lie ahead, from a guessed state, and record them. The real
// flight follows, and replays each turn that starts near enough to where a scout's did. It checks
// that for itself, so a bad guess only costs time.
import parallel
import ./agenda
import ./flight { Event, Flight, is_possible, lists_every_window }
import ./mission { Mission }
import ./satellite { Satellite }
import ./tape { Snapshot, Tape }

// With more than this, the real flight couldn't keep up.
pub const most_scouts = 4

type Count = Size where it > 0

// How the work is divided. Tests use smaller numbers.
pub data Crew {
  scouts: Size,
  solo_steps: Count = 2000,  // before scouting starts, so that a small mission needs no threads
  tape_size: Count = 1000,   // the turns that a stretch is meant to have
}

// A scout may be wrong, and slow, for all of its stretch. This is about 12 hours.
const longest_stretch = 1 << 22

fn scout_stretch(
  edit scout: Flight,
  mission: Mission,
  guess: Snapshot,
  start: Int,
  end: Int,
  most_turns: Size,
) {
  proved require scout.is_flying(mission), is_possible(guess, mission)
  claim scout.is_flying(mission)

  scout.skip_to(mission, guess, min(start, mission.length))
  scout.record(mission, min(end, mission.length), most_turns)
}

spec fn are_flying(scouts: [Flight], mission: Mission) -> Bool {
  every index in 0..scouts.size { scouts[index].is_flying(mission) }
}

// Flies with scouts until the mission is over, or they stop being useful. `first_pace` is a guess
// at the ticks from one turn to the next. Returns whether they were useful for some time.
fn fly_behind<E>(
  edit flight: Flight,
  edit scouts: [Flight],
  edit tapes: [Tape],
  mission: Mission,
  tape_size: Size,
  first_pace: Int,
  report: nonblocking fn(Event, Satellite) fails E,
) -> Bool {
  proved require flight.is_flying(mission), flight.satellite.now > 0, are_flying(scouts, mission)
  proved require flight.keeps_account(mission)
  claim flight.is_flying(mission) and are_flying(scouts, mission)
  claim if succeeds { flight.keeps_account(mission) }

  // The flight plays one round's tapes, each up to its end, while the scouts record the next.
  var ends = List.filled(scouts.size, 0), pace = first_pace, rounds = 0
  var horizon = scouts.map(scout => scout.satellite.now).max() else 0
  while not flight.is_over and pace * tape_size <= 4 * longest_stretch {
    invariant flight.is_flying(mission) and flight.satellite.now > 0 and are_flying(scouts, mission)
    invariant flight.keeps_account(mission)

    guess = flight.satellite.snapshot()
    start = max(horizon, guess.now)
    stretch = min(pace * tape_size, longest_stretch)
    horizon = start + scouts.size * stretch
    _ = parallel.both_complete(
      () => for index, edit tape in tapes { flight.play(mission, edit tape, ends[index], report) },
      () => scouts.parallel_each((index, edit scout) => {
        from = start + index * stretch
        scout_stretch(edit scout, mission, guess, from, from + stretch, tape_size + tape_size / 4)
      }),
    )

    (turns, replays) = (tapes.sum(tape => tape.searches), tapes.sum(tape => tape.replays))
    if rounds > 0 {
      if 3 * replays <= turns { break }
      pace = (flight.satellite.now - guess.now) / turns + 1
    }

    for index, edit scout in scouts {
      scout.satellite.swap_tape(edit tapes[index])
      ends[index] = start + (index + 1) * stretch
    }

    rounds += 1
  }

  rounds > 4
}

// Returns the satellite as it is at the end. `report` also gets its state at each event.
pub fn fly<E>(
  mission: Mission,
  crew: Crew,
  report: nonblocking fn(Event, Satellite) fails E,
) -> Satellite {
  claim if succeeds and not mission.rig.has_fans and not mission.rig.has_friction {
    result.craft.rate + result.craft.wheel == mission.spin
  }

  // By the end, each of the mission's windows has been listed exactly once, and nothing else has. A
  // window only leaves the agenda when its outcome is reported, or when a scout skips it.
  claim if succeeds { Flight.land called }
  claim before Flight.land(flight, _) { mission.is_listed_in(flight.listed()) }
  claim never uses agenda.Agenda.finish_most_urgent except [Flight.finish, Flight.skip_to]

  var flight = Flight(mission), scouts = List<Flight>(), solo_steps = crew.solo_steps
  var tapes = List.filled(crew.scouts, Tape.blank())
  while not flight.is_over {
    start = flight.satellite.now
    flight.fly_steps(mission, solo_steps, report)

    // Until the first tick has read the sensors, the craft's state would be an impossible guess.
    if flight.is_over or crew.scouts == 0 or flight.satellite.now == 0 { continue }

    // No tape is of use until the last eclipse is over.
    if not flight.satellite.craft.spell.is_endless() { continue }

    while scouts.size < crew.scouts { scouts.push(Flight(mission)) }
    pace = (flight.satellite.now - start) / solo_steps + 1
    was_useful =
      fly_behind(edit flight, edit scouts, edit tapes, mission, crew.tape_size, pace, report)
    solo_steps = if was_useful { crew.solo_steps } else { 2 * solo_steps }
  }

  proof lists_every_window(flight, mission)
  flight.land(mission)
}
