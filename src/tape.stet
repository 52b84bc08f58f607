// Turns that a scout has flown, for the real flight to reuse.
//
// A turn doesn't depend on the time. Nor does it depend on the momentum or the charge, until one of
// them meets a limit or switches the fans. So if all else is equal, and they differ by less than
// that, two crafts move alike, and the difference stays as it was. Eclipses do depend on the
// time, so a tape is only used once there are none to come.
part proofs/tape

import ./angle { Angle }
import ./craft { Rig, top_torque, top_wheel }
import ./eclipses { Dawn, Spell }
import ./model { State, Task }
import ./satellite { Drift, shedding_power }
import ./units { Energy, Ticks, ticks_per_second }

// All that changes as a satellite flies.
pub data Snapshot {
  now: Ticks,
  spell: Spell,
  last_fix: Ticks,
  charge: Int,
  heading: Angle,
  believed_heading: Angle,
  rate: i32,
  believed_rate: i32,
  momentum: i32,
  is_shedding: Bool,
  lowest_dawn: Dawn?,
}

pub spec fn Snapshot.state(self, rig: Rig, drift: Drift) -> State {
  State {
    rig,
    drift,
    now: @now,
    spell: @spell,
    heading: @heading,
    rate: @rate,
    wheel: @momentum - @rate,
    charge: @charge,
    believed_heading: @believed_heading,
    believed_rate: @believed_rate,
    last_fix: @last_fix,
    is_shedding: @is_shedding,
    lowest_dawn: @lowest_dawn,
  }
}

// How much less, and more, of something the craft could have had and still done the same. If
// either is negative, it needed exactly what it had.
pub data Margin { below: i32 = i32.max_value(), above: i32 = i32.max_value() }

pub inline fn Margin.narrow(edit self, below: Int, above: Int) {
  (@below, @above) = (i32(max(min(@below, below), -1)), i32(max(min(@above, above), -1)))
}

inline fn Margin.allows(self, difference: Int) -> Bool {
  difference == 0 or (min(@below, @above) >= 0 and -@below <= difference <= @above)
}

// A turn toward a picture ends once it has settled, unless it's too early to shoot.
pub type Purpose = rest | shoot | wait_to_shoot

// The believed rate isn't kept, since it follows from the rate and the heading.
data Pose { heading: Angle, believed_heading: Angle, rate: i32 }

inline fn Snapshot.pose(self) -> Pose {
  Pose { heading: @heading, believed_heading: @believed_heading, rate: @rate }
}

// A turn's margins, and what it's for.
pub data Terms {
  bearing: Angle,
  purpose: Purpose,
  momentum: Margin = Margin {},
  charge: Margin = Margin {},
}

// Tapes take most of a run's memory, so this is kept small.
data Turn {
  start: Ticks,
  charge: Int,
  momentum: i32,
  before: Pose,
  after: Pose,
  charge_gain: i32,
  momentum_gain: i32,
  terms: Terms,
  ticks: u16,
  ticks_to_fix: u16,  // until the lamp was last seen, or 0 if it wasn't
  drift: i16,         // in the believed rate at the end
  was_shedding: Bool,
  is_shedding: Bool,
  origin: ProofOnly<Origin>,
}

// It's none for a turn that's too long to be worth keeping.
inline fn Turn.between(
  before: Snapshot,
  after: Snapshot,
  terms: Terms,
  origin: ProofOnly<Origin>,
) -> Turn? {
  Turn {
    start: before.now,
    charge: before.charge,
    momentum: before.momentum,
    before: before.pose(),
    after: after.pose(),
    charge_gain: try i32.of(after.charge - before.charge),
    momentum_gain: after.momentum - before.momentum,
    terms,
    ticks: try u16.of(after.now - before.now),
    ticks_to_fix: u16(max(after.last_fix - before.now, 0)),
    drift: i16(after.believed_rate - after.rate),
    was_shedding: before.is_shedding,
    is_shedding: after.is_shedding,
    origin,
  }
}

// What the controller is to do: to rest until `latest`, or else to be settled on a bearing at some
// time from `earliest` to `latest`.
pub data Order {
  bearing: Angle,
  earliest: Ticks,
  latest: Ticks,
  is_resting: Bool = false,
  reserve: Energy = 0,
}

// What all of a tape's turns have in common.
pub data Setup { rig: Rig, drift: Drift, reserve: Energy }

inline fn Setup.suits(self, rig: Rig, drift: Drift, order: Order) -> Bool {
  @rig == rig and @drift == drift and (@reserve == order.reserve or not order.is_resting)
}

// Whether this is how a craft in this state would start on an order, given the same setup.
inline fn Turn.suits(self, state: Snapshot, order: Order) -> Bool {
  deadline = if @terms.purpose is :wait_to_shoot { order.earliest } else { order.latest }
  @terms.bearing == order.bearing
    and (@terms.purpose is :rest) == order.is_resting
    and state.now + @ticks <= deadline
    and state.pose() == @before
    and (state.is_shedding == @was_shedding or not order.is_resting)
    and @terms.momentum.allows(Int(state.momentum) - @momentum)
    and @terms.charge.allows(state.charge - @charge)
}

inline fn Turn.end_from(self, state: Snapshot) -> Snapshot {
  Snapshot {
    now: state.now + @ticks,
    spell: state.spell,
    last_fix: if @ticks_to_fix > 0 { state.now + @ticks_to_fix } else { state.last_fix },
    charge: state.charge + @charge_gain,
    heading: @after.heading,
    believed_heading: @after.believed_heading,
    rate: @after.rate,
    believed_rate: @after.rate + @drift,
    momentum: state.momentum + @momentum_gain,
    is_shedding: if @terms.purpose is :rest { @is_shedding } else { state.is_shedding },
    lowest_dawn: state.lowest_dawn,
  }
}

// `turns` keeps its size, so that recording allocates nothing. The first `size` are in use.
pub type Tape {
  setup: Setup? = none,
  turns: List<Turn> = [],
  size: Size = 0,
  position: Size = 0,
  pub readonly is_recording: Bool = false,
  pub readonly searches: Int = 0,  // since it started to play
  pub readonly replays: Int = 0,
}
  claim @size <= @turns.size
  claim if @setup is some(setup) {
    every index in 0..@size { @turns[index].is_faithful(setup) }
  }

pub fn Tape.blank() -> Tape { Tape {} }

// `filler` can be any state.
pub fn Tape.start_recording(edit self, setup: Setup, most_turns: Size, filler: Snapshot) {
  terms = Terms { bearing: filler.heading, purpose: :rest }
  spec order = Order { bearing: filler.heading, earliest: 0, latest: 0 }
  origin: ProofOnly<Origin> =
    proof_only(Origin { state: filler.state(setup.rig, setup.drift), order })
  @turns.grow_to(
    most_turns,
    Turn.between(filler, filler, terms, origin) else panic("it takes no time"),
  )
  (@setup, @is_recording, @size) = (setup, true, 0)
}

pub fn Tape.is_full(self) -> Bool { @size >= @turns.size }

pub inline fn Tape.record(
  edit self,
  rig: Rig,
  drift: Drift,
  order: Order,
  before: Snapshot,
  after: Snapshot,
  terms: Terms,
) {
  spec origin = Origin { state: before.state(rig, drift), order }
  proved require before.now < after.now, terms.holds_for(origin, after.now - before.now)
  proved require after.state(rig, drift) == origin.after(after.now - before.now)

  setup = @setup else return
  if @is_full() or not setup.suits(rig, drift, order) { return }
  turn = Turn.between(before, after, terms, proof_only(origin)) else return
  @turns[@size] = turn
  @size += 1
}

pub fn Tape.start_playing(edit self) {
  (@is_recording, @position, @searches, @replays) = (false, 0, 0, 0)
}

// A scout that has a different charge may be this much earlier or later.
const search_ticks = 5 * ticks_per_second

// The state after the order's first turn, if that's on the tape.
pub inline fn Tape.replay(
  edit self,
  rig: Rig,
  drift: Drift,
  state: Snapshot,
  order: Order,
) -> Snapshot? {
  require order.earliest <= order.latest
  proved require state.state(rig, drift).is_sound(), state.now > 0, state.spell.is_endless()
  claim if result is some(end) { state.now <= end.now <= order.latest }
  claim if result is some(end) {
    state.state(rig, drift).reaches(order, end.state(rig, drift))
  }

  @searches += 1
  setup = try @setup
  if not setup.suits(rig, drift, order) { return none }
  turns = @turns[..@size]
  while @position < turns.size and turns[@position].start < state.now - search_ticks {
    @position += 1
  }

  for index in @position..turns.size {
    turn = turns[index]
    if turn.start > state.now + search_ticks { break }
    if turn.suits(state, order) {
      @position = index + 1
      @replays += 1
      end = turn.end_from(state)
      proof replay_is_exact(turn, setup, state, order, end)
      return end
    }
  }

  none
}
