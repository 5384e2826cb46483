// The storm's totals that aren't waits.
import ./county { CountyAtlas, door }
import ./courses { Approach }
import ./hospital { has_way_in, hospital_stretches }
import ./outcome { Outcome }

// The second at which the last hospital access stretch that a plow can reach is cleared. It's none
// if the hospital is blocked.
pub fn hospital_cleared_at(outcome: Outcome, atlas: CountyAtlas) -> Int? {
  claim (result is none)
    == (not atlas.reaches(door) or every approach: Approach { not has_way_in(atlas, approach) })
  claim if result is some(last) {
    every id in hospital_stretches(atlas) { (outcome.cleared_at[id] else last) <= last }
  }

  claim if result is some(last) and last != 0 {
    any id in hospital_stretches(atlas) { outcome.cleared_at[id] == last }
  }

  if not atlas.reaches(door) or not Approach.all.any(it => has_way_in(atlas, it)) { return none }
  var last = 0
  for id in hospital_stretches(atlas) {
    if outcome.cleared_at[id] is some(time) { last = max(last, time) }
  }

  last
}

pub fn salt_trips(outcome: Outcome) -> Int {
  claim result == outcome.plan.plows.sum(plow => plow.reloads())

  outcome.plan.order.count(job => job.offer.needs_salt)
}
