// What it means for one policy to be fairer than another, and the mixes that a search tries.
import ./outcome { Outcome }
import ./weights { Weight, Weights }

// There are over 14,000 ways to set the sliders, which is too many to play out while someone waits.
const notches: List<Weight> = [0, 3, 6, 10]

pub const mixes: List<Weights> = list_mixes()

fn list_mixes() -> List<Weights> {
  var found = List<Weights>()
  for traffic in notches {
    for buses in notches {
      for homes in notches {
        for hills in notches { found.push(Weights { traffic, buses, homes, hills }) }
      }
    }
  }

  found
}

// Less is fairer. The village that waits longest decides it, and the county's average breaks a tie.
pub fn unfairness(outcome: Outcome) -> (Int, Int) {
  (outcome.longest_wait()?.1 else 0, outcome.county_wait().minutes else 0)
}
