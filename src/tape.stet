// Turns that a scout has flown, for the real flight to reuse.
//
// A turn doesn't depend on the time. Nor does it depend on the momentum or the charge, until one of
// them meets a limit or switches the fans. So if all else is equal, and they differ by less than
// that, two crafts move alike, and the difference stays as it was.
import ./angle { Angle }
import ./units { Energy, Ticks, ticks_per_second }

// All that changes as a satellite flies.
pub data Snapshot {
  now: Ticks,
  last_fix: Ticks,
  charge: Energy,
  heading: Angle,
  believed_heading: Angle,
  rate: i32,
  believed_rate: i32,
  momentum: i32,
  is_shedding: Bool,
}

// How much less, and more, of something the craft could have had and still done the same. If
// either is negative, it needed exactly what it had.
pub data Margin { below: Int = 1 << 40, above: Int = 1 << 40 }

pub inline fn Margin.narrow(edit self, below: Int, above: Int) {
  (@below, @above) = (min(@below, below), min(@above, above))
}

inline fn Margin.allows(self, difference: Int) -> Bool {
  difference == 0 or (min(@below, @above) >= 0 and -@below <= difference <= @above)
}

// A turn toward a picture ends once it has settled, unless it's too early to shoot.
pub type Purpose = rest | shoot | wait_to_shoot

pub data Turn {
  bearing: Angle,
  purpose: Purpose,
  before: Snapshot,
  after: Snapshot,
  momentum: Margin,
  charge: Margin,
}

// What the controller is to do: to rest until `latest`, or else to be settled on a bearing at some
// time from `earliest` to `latest`.
pub data Order {
  bearing: Angle,
  earliest: Ticks,
  latest: Ticks,
  is_resting: Bool = false,
  reserve: Energy = 0,
}

// Whether this is how a craft in this state would start on an order. Every rest on one tape has to
// have the same reserve.
inline fn Turn.suits(self, state: Snapshot, order: Order) -> Bool {
  deadline = if @purpose is :wait_to_shoot { order.earliest } else { order.latest }
  @bearing == order.bearing
    and (@purpose is :rest) == order.is_resting
    and state.now + (@after.now - @before.now) <= deadline
    and state.heading == @before.heading
    and state.believed_heading == @before.believed_heading
    and state.rate == @before.rate
    and state.believed_rate == @before.believed_rate
    and (state.is_shedding == @before.is_shedding or not order.is_resting)
    and @momentum.allows(state.momentum - @before.momentum)
    and @charge.allows(state.charge - @before.charge)
}

inline fn Turn.end_from(self, state: Snapshot) -> Snapshot {
  delay = state.now - @before.now
  Snapshot {
    ..@after,
    now: @after.now + delay,
    last_fix: if @after.last_fix > @before.now { @after.last_fix + delay } else { state.last_fix },
    charge: @after.charge + (state.charge - @before.charge),
    momentum: @after.momentum + (state.momentum - @before.momentum),
    is_shedding: if @purpose is :rest { @after.is_shedding } else { state.is_shedding },
  }
}

// `turns` keeps its size, so that recording allocates nothing. The first `size` are in use.
pub type Tape {
  turns: List<Turn> = [],
  size: Size = 0,
  position: Size = 0,
  pub readonly is_recording: Bool = false,
  pub readonly searches: Int = 0,  // since it started to play
  pub readonly replays: Int = 0,
}

pub fn Tape.blank() -> Tape { Tape {} }

pub fn Tape.start_recording(edit self, most_turns: Size, filler: Snapshot) {
  blank = Turn {
    bearing: filler.heading,
    purpose: :rest,
    before: filler,
    after: filler,
    momentum: Margin {},
    charge: Margin {},
  }

  @turns.grow_to(most_turns, blank)
  (@is_recording, @size) = (true, 0)
}

pub fn Tape.recorded(self) -> [Turn] { @turns[..@size] }
pub fn Tape.is_full(self) -> Bool { @size >= @turns.size }

pub inline fn Tape.record(edit self, turn: Turn) {
  if @is_full() { return }
  @turns[@size] = turn
  @size += 1
}

pub fn Tape.start_playing(edit self) {
  (@is_recording, @position, @searches, @replays) = (false, 0, 0, 0)
}

// A scout that has a different charge may be this much earlier or later.
const search_ticks = 5 * ticks_per_second

// The state after the order's first turn, if that's on the tape.
pub inline fn Tape.replay(edit self, state: Snapshot, order: Order) -> Snapshot? {
  @searches += 1
  turns = @turns[..@size]
  while @position < turns.size and turns[@position].before.now < state.now - search_ticks {
    @position += 1
  }

  for index in @position..turns.size {
    turn = turns[index]
    if turn.before.now > state.now + search_ticks { break }
    if turn.suits(state, order) {
      @position = index + 1
      @replays += 1
      return turn.end_from(state)
    }
  }

  none
}
