// Who gains and who pays for one weight.
import ./conditions { Conditions }
import ./home_waits { wait_in }
import ./outcome { Outcome }
import ./roads { Village }
import ./weights { Factor, Weights, max_weight }

// How many minutes longer a village waits. It's none if the village is cut off.
pub data Effect { key village: Village, minutes: Int? }

pub fn effects(before: Outcome, after: Outcome) -> List<Effect> {
  // Every village is compared with itself, and a longer wait is never shown as a gain.
  claim result.size == Village.all.size
  claim every at, village in Village.all {
    result[at].village == village
      and result[at].minutes
        == match (wait_in(before, village).minutes, wait_in(after, village).minutes) {
          (some(was), some(now)) => some(now - was)
          else => none
        }
  }

  Village.all.map(village => Effect {
    village,
    minutes: wait_in(after, village).beyond(wait_in(before, village)),
  })
}

// What comes of moving one slider all the way up from 0, with the others left where they are.
pub fn effects_of(conditions: Conditions, weights: Weights, factor: Factor) -> List<Effect> {
  ignored = Outcome(conditions, weights.setting(factor, 0))
  favored = Outcome(conditions, weights.setting(factor, max_weight))
  effects(ignored, favored)
}
