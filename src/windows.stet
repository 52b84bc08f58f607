// A window is one chance to take a picture.
import ./satellite { Shot }
import ./targets { TargetId }
import ./units { Ticks }

pub data Window { target: TargetId, shot: Shot, opens: Ticks, closes: Ticks, is_must: Bool = false }

// Whether it's shorter than its exposure, so that nothing can save it.
pub inline fn Window.is_too_short(self) -> Bool { @closes - @opens < @shot.exposure }

// The last time that its shutter can open. One that's too short is given its opening, since it
// still has to be made way for: it may hide one that isn't too short.
pub inline fn Window.last_start(self) -> Ticks { max(@closes - @shot.exposure, @opens) }

// When a window opens, and its last possible start.
pub data Deadline { opens: Ticks, last_start: Ticks } where opens <= last_start

pub inline fn Window.deadline(self) -> Deadline {
  Deadline { opens: @opens, last_start: @last_start() }
}
