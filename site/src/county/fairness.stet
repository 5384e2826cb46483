// What it means for one policy to be fairer than another, and the search for the fairest.
import ../rules/dispatch { Fleet }
import ./county { CountyAtlas, Rushes, atlas_without }
import ./outcome { Outcome }
import ./roads { Village }
import ./until { Until }
import ./weights { Weights, max_weight }

const notches = max_weight + 1

pub const setting_count = notches * notches * notches * notches

// Settings are numbered from the lowest Traffic, then School buses, Homes and Steep hills.
spec fn number_of(weights: Weights) -> Int {
  ((weights.traffic * notches + weights.buses) * notches + weights.homes) * notches + weights.hills
}

fn setting_at(number: Size) -> Weights {
  require number < setting_count
  claim every weights: Weights { (number_of(weights) == number) == (weights == result) }

  Weights {
    traffic: number / (notches * notches * notches),
    buses: number / (notches * notches) % notches,
    homes: number / notches % notches,
    hills: number % notches,
  }
}

// Less is fairer. The village that waits longest decides it, and the county's average breaks a tie.
fn unfairness(outcome: Outcome) -> (Int, Int) {
  spec waits = Village.all.map(village => outcome.wait_in(village).minutes)
  claim every wait in waits { (wait else result.0) <= result.0 }
  claim waits.has(result.0) or every wait in waits { wait is none }

  (outcome.longest_wait()?.1 else 0, outcome.county_wait().minutes else 0)
}

fn score(
  atlas: CountyAtlas,
  rushes: Rushes,
  fleet: Fleet,
  until: Until,
  weights: Weights,
) -> (Int, Int) {
  unfairness(Outcome(atlas, rushes, fleet, weights, until))
}

// A search through every setting of the sliders, which can be done a part at a time. `best` is the
// fairest of `start` and the first `tried` settings, and `least` is its unfairness.
pub type Search {
  pub readonly start: Weights,
  pub readonly fleet: Fleet,
  pub readonly closed: List<Size>,
  pub readonly rushes: Rushes,
  pub readonly until: Until,
  pub readonly tried: Size,
  pub readonly best: Weights,
  pub readonly least: (Int, Int),
}
  claim @tried <= setting_count
  claim is_best_of(@tried, atlas_without(@closed), @rushes, @fleet, @until, @start, @best, @least)

spec fn is_best_of(
  tried: Int,
  atlas: CountyAtlas,
  rushes: Rushes,
  fleet: Fleet,
  until: Until,
  start: Weights,
  best: Weights,
  least: (Int, Int),
) -> Bool {
  least == score(atlas, rushes, fleet, until, best)
    and (best == start
      or (number_of(best) < tried and least < score(atlas, rushes, fleet, until, start)))
    and every other: Weights {
      if number_of(other) < tried {
        least < score(atlas, rushes, fleet, until, other)
          or (least == score(atlas, rushes, fleet, until, other)
            and (best == start or number_of(best) <= number_of(other)))
      }
    }
}

pub fn Search.new(
  start: Weights,
  fleet: Fleet,
  closed: List<Size>,
  rushes: Rushes,
  until: Until,
) -> Search {
  claim result.start == start and result.fleet == fleet and result.closed == closed
  claim result.rushes == rushes and result.until == until

  least = score(atlas_without(closed), rushes, fleet, until, start)
  Search { start, fleet, closed, rushes, until, tried: 0, best: start, least }
}

pub fn Search.is_finished(self) -> Bool { @tried == setting_count }

// The search once it has tried `count` more settings, or all that are left.
pub fn Search.after(self, count: Size) -> Search {
  claim result.start == @start and result.fleet == @fleet and result.closed == @closed
  claim result.rushes == @rushes and result.until == @until
  claim result.tried == min(@tried + count, setting_count)

  atlas = atlas_without(@closed)
  tried = min(@tried + count, setting_count)
  var best = @best, least = @least
  for number in @tried..tried {
    // The type's claim holds of the settings so far.
    invariant is_best_of(number, atlas, @rushes, @fleet, @until, @start, best, least)

    weights = setting_at(number)
    found = score(atlas, @rushes, @fleet, @until, weights)
    if found < least { (best, least) = (weights, found) }
  }

  Search { ..self, tried, best, least }
}

// Once a search is finished, no other setting is fairer than the one that it found, under the
// rushes and by the wait that it was asked about.
pub proof fn none_is_fairer(search: Search, other: Weights) {
  require search.is_finished()

  spec atlas = atlas_without(search.closed)
  spec (best, start) = (search.best, search.start)
  claim search.least == score(atlas, search.rushes, search.fleet, search.until, best)
  claim search.least <= score(atlas, search.rushes, search.fleet, search.until, other)

  // The sliders only move to something fairer, and then a tie goes to the lowest weights.
  claim best == start
    or search.least < score(atlas, search.rushes, search.fleet, search.until, start)
  claim if best != start
      and search.least == score(atlas, search.rushes, search.fleet, search.until, other) {
    (best.traffic, best.buses, best.homes, best.hills)
      <= (other.traffic, other.buses, other.homes, other.hills)
  }
}
