// The stretches whose clearing others have to wait for, before they have a way out.
import ../rules/wait { minute_of }
import ../rules/way_out { Clearing, WaysOut }

// A stretch is held up by another, and waits this many minutes more for its way out.
pub data Delay { by: Size, minutes: Int }

// It's none unless the way out shows a later minute than the clearing.
pub fn delay_of(ways: WaysOut, own: Clearing) -> Delay? {
  last = try ways.given_by(own.stretch)
  minutes = minute_of(last.time) - minute_of(own.time)
  if minutes > 0 { Delay { by: last.stretch, minutes } } else { none }
}
