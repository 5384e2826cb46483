// The stretches whose clearing others have to wait for, before they have a way out.
import ../rules/wait { minutes_later }
import ../rules/way_out { Clearing, WaysOut }
import ./county { sections }

// A stretch is held up by another, and waits this many minutes more for its way out.
pub data Delay { stretch: Size, by: Size, minutes: Int }

// It's none unless the way out shows a later minute than the clearing.
pub fn delay_of(ways: WaysOut, own: Clearing) -> Delay? {
  last = try ways.given_by(own.stretch)
  Delay { stretch: own.stretch, by: last.stretch, minutes: try minutes_later(last.time, own.time) }
}

// A clearing, with the homes on the stretches that it holds up, and their longest extra wait.
pub data HoldUp { clearing: Clearing, homes: Int, longest_minutes: Int }

// Most homes come first, and ties go in plowing order.
pub fn hold_ups(ways: WaysOut) -> List<HoldUp> {
  delays = ways.clearings.filter_map(own => delay_of(ways, own))
  found = ways.clearings.filter_map(clearing => hold_up_at(clearing, delays))
  found.sorted_by(hold_up => (-hold_up.homes, hold_up.clearing.number))
}

fn hold_up_at(clearing: Clearing, delays: [Delay]) -> HoldUp? {
  caused = delays.filter(delay => delay.by == clearing.stretch)
  longest_minutes = try caused.map(delay => delay.minutes).max()
  HoldUp {
    clearing,
    homes: caused.sum(delay => sections[delay.stretch].road.homes),
    longest_minutes,
  }
}
