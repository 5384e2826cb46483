// What it means for one policy to be fairer than another, and the search for the fairest.
import ./conditions { Conditions }
import ./home_waits { county_wait, longest_wait, wait_in }
import ./outcome { Outcome }
import ./roads { Village }
import ./weights { Weights, max_weight }

const notches = max_weight + 1

pub const setting_count = notches * notches * notches * notches

// Settings are numbered from the lowest Traffic, then School buses, Homes and Steep hills.
spec fn number_of(weights: Weights) -> Int {
  ((weights.traffic * notches + weights.buses) * notches + weights.homes) * notches + weights.hills
}

fn setting_at(number: Size) -> Weights {
  require number < setting_count
  claim every weights: Weights { (number_of(weights) == number) == (weights == result) }

  Weights {
    traffic: number / (notches * notches * notches),
    buses: number / (notches * notches) % notches,
    homes: number / notches % notches,
    hills: number % notches,
  }
}

// Less is fairer. The village that waits longest decides it, and the county's average breaks a tie.
fn unfairness(outcome: Outcome) -> (Int, Int) {
  spec waits = Village.all.map(village => wait_in(outcome, village).minutes)
  claim every wait in waits { (wait else result.0) <= result.0 }
  claim waits.has(result.0) or every wait in waits { wait is none }

  (longest_wait(outcome)?.1 else 0, county_wait(outcome).minutes else 0)
}

fn score(conditions: Conditions, weights: Weights) -> (Int, Int) {
  unfairness(Outcome(conditions, weights))
}

// A search through every setting of the sliders, which can be done a part at a time. `best` is the
// fairest of `start` and the first `tried` settings, and `least` is its unfairness.
pub type Search {
  pub readonly conditions: Conditions,
  pub readonly start: Weights,
  pub readonly tried: Size,
  pub readonly best: Weights,
  pub readonly least: (Int, Int),
}
  claim @tried <= setting_count
  claim is_best_of(@tried, @conditions, @start, @best, @least)

spec fn is_best_of(
  tried: Int,
  conditions: Conditions,
  start: Weights,
  best: Weights,
  least: (Int, Int),
) -> Bool {
  least == score(conditions, best)
    and (best == start or (number_of(best) < tried and least < score(conditions, start)))
    and every other: Weights {
      if number_of(other) < tried {
        least < score(conditions, other)
          or (least == score(conditions, other)
            and (best == start or number_of(best) <= number_of(other)))
      }
    }
}

pub fn Search.new(conditions: Conditions, start: Weights) -> Search {
  claim result.conditions == conditions and result.start == start

  Search { conditions, start, tried: 0, best: start, least: score(conditions, start) }
}

pub fn Search.is_finished(self) -> Bool { @tried == setting_count }

// The search once it has tried `count` more settings, or all that are left.
pub fn Search.after(self, count: Size) -> Search {
  claim result.conditions == @conditions and result.start == @start
  claim result.tried == min(@tried + count, setting_count)

  tried = min(@tried + count, setting_count)
  var best = @best, least = @least
  for number in @tried..tried {
    // The type's claim holds of the settings so far.
    invariant is_best_of(number, @conditions, @start, best, least)

    weights = setting_at(number)
    found = score(@conditions, weights)
    if found < least { (best, least) = (weights, found) }
  }

  Search { ..self, tried, best, least }
}

// Once a search is finished, no other setting is fairer than the one that it found, under the
// conditions that it was asked about.
pub proof fn none_is_fairer(search: Search, other: Weights) {
  require search.is_finished()

  spec (conditions, best, start) = (search.conditions, search.best, search.start)
  claim search.least == score(conditions, best)
  claim search.least <= score(conditions, other)

  // The sliders only move to something fairer, and then a tie goes to the lowest weights.
  claim best == start or search.least < score(conditions, start)
  claim if best != start and search.least == score(conditions, other) {
    (best.traffic, best.buses, best.homes, best.hills)
      <= (other.traffic, other.buses, other.homes, other.hills)
  }
}
