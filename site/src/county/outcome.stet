// What a policy comes to in Tamarack County: the plan, and who waits how long.
import ../rules/dispatch { Fleet, Plan, dispatch }
import ../rules/wait { Frontage, Wait, wait_of }
import ./county { CountyAtlas, hospital_stretches, sections }
import ./roads { Village }
import ./weights { Weights }

// `cleared_at` has the second at which each stretch is cleared, and `finish` is the last of those.
pub type Outcome {
  pub readonly plan: Plan,
  pub readonly cleared_at: List<Int?>,
  pub readonly finish: Int,
}

pub fn Outcome.new(atlas: CountyAtlas, fleet: Fleet, weights: Weights) -> Outcome {
  claim never panics
  claim terminates

  plan = dispatch(atlas, weights.points(), fleet)
  var cleared_at = List<Int?>.filled(sections.size, none)
  for job in plan.order { cleared_at[job.offer.stretch] = job.cleared_at }
  finish = plan.order.map(job => job.cleared_at).max() else 0
  Outcome { plan, cleared_at, finish }
}

pub fn Outcome.wait_in(self, village: Village) -> Wait { wait_of(@frontages([village])) }

pub fn Outcome.county_wait(self) -> Wait { wait_of(@frontages(Village.all)) }

fn Outcome.frontages(self, villages: [Village]) -> List<Frontage> {
  var found = List<Frontage>()
  for id, section in sections {
    if villages.has(section.road.village) {
      found.push(Frontage { homes: section.road.homes, cleared_at: @cleared_at[id] })
    }
  }

  found
}

// The village that waits longest, of those that a plow gets to, and its wait in minutes.
pub fn Outcome.longest_wait(self) -> (Village, Int)? {
  Village.all
    .filter_map(village => some((village, try @wait_in(village).minutes)))
    .max_by(it => it.1)
}

// The second at which the last hospital access road is cleared, or none if one never is.
pub fn Outcome.hospital_cleared_at(self) -> Int? {
  var last = 0
  for id in hospital_stretches { last = max(last, try @cleared_at[id]) }
  last
}

pub fn Outcome.salt_trips(self) -> Int { @plan.order.count(job => job.offer.needs_salt) }
