// Orders for the satellite go through a tape. A scout's tape records them and what came of them.
// The real flight then plays it, and only works out for itself what the tape doesn't have.
import ./satellite { Attempt, Job, Margins, Satellite, Snapshot }
import ./units { Energy, Ticks }

type Order = photograph(Job) | rest(until: Ticks)

// An order starts from the state that the take before it ended in.
data Take { order: Order, attempt: Attempt, margins: Margins, after: Snapshot }

pub type Tape {
  takes: List<Take> = [],
  is_recording: Bool = false,
  position: Size = 0,
  pub readonly end: Int = 0,     // the time that it's meant to reach
  pub readonly orders: Int = 0,  // since it started to play
  pub readonly replays: Int = 0,
}

pub fn Tape.blank(end: Int) -> Tape { Tape { end } }

pub fn Tape.size(self) -> Size { @takes.size }

pub fn Tape.start_recording(edit self, edit satellite: Satellite, end: Int) {
  @takes.clear()
  (@is_recording, @end) = (true, end)
  @record(edit satellite, :rest(satellite.now), :unsettled)
}

pub fn Tape.start_playing(edit self) {
  (@is_recording, @position, @orders, @replays) = (false, 0, 0, 0)
}

inline fn Tape.record(edit self, edit satellite: Satellite, order: Order, attempt: Attempt) {
  @takes.push(Take {
    order,
    attempt,
    margins: satellite.take_margins(),
    after: satellite.snapshot(),
  })
}

// Returns false, with the satellite unchanged, unless the tape has this order from this state.
inline fn Tape.replay(edit self, edit satellite: Satellite, order: Order) -> Bool {
  @orders += 1
  while @position + 1 < @takes.size and @takes[@position].after.now < satellite.now {
    @position += 1
  }

  if @position + 1 >= @takes.size { return false }

  next = @takes[@position + 1]
  if next.order != order { return false }
  if not satellite.replay(@takes[@position].after, next.after, next.margins) { return false }
  @position += 1
  @replays += 1
  true
}

pub inline fn Tape.photograph(edit self, edit satellite: Satellite, job: Job) -> Attempt {
  if not @is_recording and @replay(edit satellite, :photograph(job)) {
    return @takes[@position].attempt
  }

  attempt = satellite.photograph(job)
  if @is_recording { @record(edit satellite, :photograph(job), attempt) }
  attempt
}

// Every rest on one tape has to have the same reserve.
pub inline fn Tape.rest(edit self, edit satellite: Satellite, until: Ticks, reserve: Energy) {
  if not @is_recording and @replay(edit satellite, :rest(until)) { return }
  satellite.rest(until, reserve)
  if @is_recording { @record(edit satellite, :rest(until), :unsettled) }
}
