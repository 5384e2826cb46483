// What it means for one policy to be fairer than another, and the search for the fairest.
import ../rules/dispatch { Fleet }
import ./county { atlas_without }
import ./outcome { Outcome }
import ./weights { Weights, max_weight }

const notches = max_weight + 1

pub const setting_count = notches * notches * notches * notches

// Settings are numbered from the lowest Traffic, then School buses, Homes and Steep hills.
fn setting_at(number: Size) -> Weights {
  require number < setting_count

  Weights {
    traffic: number / (notches * notches * notches),
    buses: number / (notches * notches) % notches,
    homes: number / notches % notches,
    hills: number % notches,
  }
}

// Less is fairer. The village that waits longest decides it, and the county's average breaks a tie.
pub fn unfairness(outcome: Outcome) -> (Int, Int) {
  (outcome.longest_wait()?.1 else 0, outcome.county_wait().minutes else 0)
}

// A search through every setting of the sliders, which can be done a part at a time. `best` is the
// fairest of `start` and the first `tried` settings, and `least` is its unfairness.
pub type Search {
  pub readonly start: Weights,
  pub readonly fleet: Fleet,
  pub readonly closed: List<Size>,
  pub readonly tried: Size,
  pub readonly best: Weights,
  pub readonly least: (Int, Int),
}

pub fn Search.new(start: Weights, fleet: Fleet, closed: List<Size>) -> Search {
  least = unfairness(Outcome(atlas_without(closed), fleet, start))
  Search { start, fleet, closed, tried: 0, best: start, least }
}

pub fn Search.is_finished(self) -> Bool { @tried == setting_count }

// The search once it has tried `count` more settings, or all that are left.
pub fn Search.after(self, count: Size) -> Search {
  atlas = atlas_without(@closed)
  tried = min(@tried + count, setting_count)
  var best = @best, least = @least
  for number in @tried..tried {
    weights = setting_at(number)
    score = unfairness(Outcome(atlas, @fleet, weights))
    if score < least { (best, least) = (weights, score) }
  }

  Search { ..self, tried, best, least }
}
