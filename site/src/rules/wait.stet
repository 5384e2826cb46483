// How long a group of homes waits for a plow.

// The homes on one stretch, and the second at which it's cleared, if it ever is.
pub data Frontage { homes: Int, cleared_at: Int? } where homes >= 0

// `minutes` is the average over the homes that a plow gets to, and is none if there aren't any. The
// others would make it endless, so they're counted beside it.
pub data Wait { minutes: Int?, served: Int, cut_off: Int }

pub fn wait_of(frontages: [Frontage]) -> Wait {
  spec waited = frontages.sum(it => it.homes * (it.cleared_at else 0))
  claim result.cut_off == frontages.sum(it => if it.cleared_at is none { it.homes } else { 0 })
  claim result.served + result.cut_off == frontages.sum(it => it.homes)
  claim (result.minutes is none) == (result.served == 0)

  // It's within half a minute of the exact average.
  claim if result.minutes is some(minutes) {
    (minutes * 60 * result.served - waited).abs() <= 30 * result.served
  }

  var served = 0, cut_off = 0, home_seconds = 0
  for frontage in frontages {
    if frontage.cleared_at is some(seconds) {
      served += frontage.homes
      home_seconds += frontage.homes * seconds
    } else {
      cut_off += frontage.homes
    }
  }

  if served == 0 { return Wait { minutes: none, served, cut_off } }
  Wait { minutes: (home_seconds + 30 * served).floor_div(60 * served), served, cut_off }
}

// How many minutes longer this wait is than another.
pub fn Wait.beyond(self, other: Wait) -> Int? { (try @minutes) - (try other.minutes) }
