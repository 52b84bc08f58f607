// Turns that a scout has flown, for the real flight to reuse.
//
// A turn doesn't depend on the time. Nor does it depend on the momentum or the charge, until one of
// them meets a limit or switches the fans. So if all else is equal, and they differ by less than
// that, two crafts move alike, and the difference stays as it was.
import ./angle { Angle }
import ./craft { Rig }
import ./satellite { sees_lamp }
import ./units { Energy, Ticks, ticks_per_second }

// All that changes as a satellite flies.
pub data Snapshot {
  now: Ticks,
  last_fix: Ticks,
  charge: Energy,
  heading: Angle,
  believed_heading: Angle,
  rate: i32,
  believed_rate: i32,
  momentum: i32,
  is_shedding: Bool,
}

pub fn Snapshot.matches_sensors(self, rig: Rig, drift: Int) -> Bool {
  if @now == 0 { return @last_fix == 0 }
  if sees_lamp(rig, @heading) {
    @last_fix == @now and @believed_rate == @rate and @believed_heading == @heading
  } else {
    @last_fix < @now and @believed_rate == Int(@rate) + drift
  }
}

// How much less, and more, of something the craft could have had and still done the same. If
// either is negative, it needed exactly what it had.
pub data Margin { below: i32 = i32.max_value(), above: i32 = i32.max_value() }

pub inline fn Margin.narrow(edit self, below: Int, above: Int) {
  (@below, @above) = (i32(max(min(@below, below), -1)), i32(max(min(@above, above), -1)))
}

inline fn Margin.allows(self, difference: Int) -> Bool {
  difference == 0 or (min(@below, @above) >= 0 and -@below <= difference <= @above)
}

// A turn toward a picture ends once it has settled, unless it's too early to shoot.
pub type Purpose = rest | shoot | wait_to_shoot

// The believed rate isn't kept, since it follows from the rate and the heading.
data Pose { heading: Angle, believed_heading: Angle, rate: i32 }

inline fn Snapshot.pose(self) -> Pose {
  Pose { heading: @heading, believed_heading: @believed_heading, rate: @rate }
}

// A turn's margins, and what it's for.
pub data Terms {
  bearing: Angle,
  purpose: Purpose,
  momentum: Margin = Margin {},
  charge: Margin = Margin {},
}

// Tapes take most of a run's memory, so this is kept small.
data Turn {
  start: Ticks,
  charge: Energy,
  momentum: i32,
  before: Pose,
  after: Pose,
  charge_gain: i32,
  momentum_gain: i32,
  terms: Terms,
  ticks: u16,
  ticks_to_fix: u16,  // until the lamp was last seen, or 0 if it wasn't
  drift: i16,         // in the believed rate at the end
  was_shedding: Bool,
  is_shedding: Bool,
}

// It's none for a turn that's too long to be worth keeping.
inline fn Turn.between(before: Snapshot, after: Snapshot, terms: Terms) -> Turn? {
  Turn {
    start: before.now,
    charge: before.charge,
    momentum: before.momentum,
    before: before.pose(),
    after: after.pose(),
    charge_gain: try i32.of(after.charge - before.charge),
    momentum_gain: after.momentum - before.momentum,
    terms,
    ticks: try u16.of(after.now - before.now),
    ticks_to_fix: u16(max(after.last_fix - before.now, 0)),
    drift: i16(after.believed_rate - after.rate),
    was_shedding: before.is_shedding,
    is_shedding: after.is_shedding,
  }
}

// What the controller is to do: to rest until `latest`, or else to be settled on a bearing at some
// time from `earliest` to `latest`.
pub data Order {
  bearing: Angle,
  earliest: Ticks,
  latest: Ticks,
  is_resting: Bool = false,
  reserve: Energy = 0,
}

// Whether this is how a craft in this state would start on an order. Every rest on one tape has to
// have the same reserve.
inline fn Turn.suits(self, state: Snapshot, order: Order) -> Bool {
  deadline = if @terms.purpose is :wait_to_shoot { order.earliest } else { order.latest }
  @terms.bearing == order.bearing
    and (@terms.purpose is :rest) == order.is_resting
    and state.now + @ticks <= deadline
    and state.pose() == @before
    and (state.is_shedding == @was_shedding or not order.is_resting)
    and @terms.momentum.allows(Int(state.momentum) - @momentum)
    and @terms.charge.allows(state.charge - @charge)
}

inline fn Turn.end_from(self, state: Snapshot) -> Snapshot {
  Snapshot {
    now: state.now + @ticks,
    last_fix: if @ticks_to_fix > 0 { state.now + @ticks_to_fix } else { state.last_fix },
    charge: state.charge + @charge_gain,
    heading: @after.heading,
    believed_heading: @after.believed_heading,
    rate: @after.rate,
    believed_rate: @after.rate + @drift,
    momentum: state.momentum + @momentum_gain,
    is_shedding: if @terms.purpose is :rest { @is_shedding } else { state.is_shedding },
  }
}

// `turns` keeps its size, so that recording allocates nothing. The first `size` are in use.
pub type Tape {
  turns: List<Turn> = [],
  size: Size = 0,
  position: Size = 0,
  pub readonly is_recording: Bool = false,
  pub readonly searches: Int = 0,  // since it started to play
  pub readonly replays: Int = 0,
}

pub fn Tape.blank() -> Tape { Tape {} }

// `filler` can be any state.
pub fn Tape.start_recording(edit self, most_turns: Size, filler: Snapshot) {
  terms = Terms { bearing: filler.heading, purpose: :rest }
  @turns.grow_to(most_turns, Turn.between(filler, filler, terms) else panic("it takes no time"))
  (@is_recording, @size) = (true, 0)
}

pub fn Tape.first_terms(self) -> Terms? { (try @turns[..@size].first()).terms }
pub fn Tape.is_full(self) -> Bool { @size >= @turns.size }

pub inline fn Tape.record(edit self, before: Snapshot, after: Snapshot, terms: Terms) {
  if @is_full() { return }
  @turns[@size] = Turn.between(before, after, terms) else return
  @size += 1
}

pub fn Tape.start_playing(edit self) {
  (@is_recording, @position, @searches, @replays) = (false, 0, 0, 0)
}

// A scout that has a different charge may be this much earlier or later.
const search_ticks = 5 * ticks_per_second

// The state after the order's first turn, if that's on the tape.
pub inline fn Tape.replay(edit self, state: Snapshot, order: Order) -> Snapshot? {
  require order.earliest <= order.latest
  claim if result is some(end) { state.now <= end.now <= order.latest }

  @searches += 1
  turns = @turns[..@size]
  while @position < turns.size and turns[@position].start < state.now - search_ticks {
    @position += 1
  }

  for index in @position..turns.size {
    turn = turns[index]
    if turn.start > state.now + search_ticks { break }
    if turn.suits(state, order) {
      @position = index + 1
      @replays += 1
      return turn.end_from(state)
    }
  }

  none
}
