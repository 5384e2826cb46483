// How long a group of homes waits for a plow.

// A moment belongs to the first whole minute by which it has happened.
pub fn minute_of(seconds: Int) -> Int { seconds.ceil_div(60) }

// How much later one moment is than another, going by the minutes that the page shows for them.
// It's none unless that's a later minute.
pub fn minutes_later(time: Int?, other: Int?) -> Int? {
  minutes = minute_of(try time) - minute_of(try other)
  if minutes > 0 { minutes } else { none }
}

// The homes on one stretch, and the second at which their wait ends, if it ever does.
pub data Frontage { homes: Int, wait_ends_at: Int? } where homes >= 0

// `minutes` is the average over the homes whose wait ends, and is none if there aren't any. The
// others would make it endless, so they're counted beside it.
pub data Wait { minutes: Int?, served: Int, cut_off: Int }

// The minutes are within half a minute of the exact average, if the homes that are served wait
// this many seconds in all.
pub spec fn Wait.is_average_of(self, waited: Int) -> Bool {
  minutes = @minutes else return @served == 0
  @served != 0 and (minutes * 60 * @served - waited).abs() <= 30 * @served
}

pub fn wait_of(frontages: [Frontage]) -> Wait {
  claim result.served == frontages.sum(it => if it.wait_ends_at is none { 0 } else { it.homes })
  claim result.cut_off == frontages.sum(it => if it.wait_ends_at is none { it.homes } else { 0 })
  claim result.served + result.cut_off == frontages.sum(it => it.homes)
  claim result.is_average_of(frontages.sum(it => it.homes * (it.wait_ends_at else 0)))

  var served = 0, cut_off = 0, home_seconds = 0
  for frontage in frontages {
    if frontage.wait_ends_at is some(seconds) {
      served += frontage.homes
      home_seconds += frontage.homes * seconds
    } else {
      cut_off += frontage.homes
    }
  }

  if served == 0 { return Wait { minutes: none, served, cut_off } }
  Wait { minutes: (home_seconds + 30 * served).floor_div(60 * served), served, cut_off }
}

// How many minutes longer this wait is than another.
pub fn Wait.beyond(self, other: Wait) -> Int? { (try @minutes) - (try other.minutes) }
