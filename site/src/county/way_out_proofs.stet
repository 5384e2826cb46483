// That the way-out times fit a storm's clearing times. These are only proofs.
import ../rules/way_out { WaysOut, no_route_is_clear_sooner, the_drive_is_clear }
import ./conditions { Conditions }
import ./county { CountyAtlas, door, sections }
import ./outcome { Outcome }
import ./weights { Weights }

// By this second, stretch `id` is cleared, and so is all of an unbroken route from one of its ends
// to the hospital's door.
spec fn gets_out_by(
  outcome: Outcome,
  atlas: CountyAtlas,
  time: Int,
  id: Size,
  route: [Size],
) -> Bool {
  stretch = atlas.network.stretches.get(id) else return false
  (atlas.network.is_route(stretch.from, door, route)
      or atlas.network.is_route(stretch.to, door, route))
    and is_cleared_by(outcome, time, id)
    and every step in route { is_cleared_by(outcome, time, step) }
}

spec fn is_cleared_by(outcome: Outcome, time: Int, id: Size) -> Bool {
  outcome.cleared_at.get(id) is some(some(cleared_at)) and cleared_at <= time
}

// A way-out time is exact, and the drive that's traced is clear by then.
pub proof fn the_way_out_is_exact(
  conditions: Conditions,
  weights: Weights,
  id: Size,
  any_time: Int,
  any_route: [Size],
) {
  require id < sections.size

  spec atlas = conditions.atlas
  spec outcome = Outcome(conditions, weights)
  spec ways = WaysOut(atlas.network, door, outcome.plan.order)
  claim (ways.time(id) is none) == (ways.drive(id) is none)
  claim if ways.time(id) is some(time) and ways.drive(id) is some(drive) {
    gets_out_by(outcome, atlas, time, id, drive)
  }

  // Nobody could have got out sooner, or at all if no time is given.
  claim if gets_out_by(outcome, atlas, any_time, id, any_route) {
    ways.time(id) is some(time) and time <= any_time
  }

  prove every time: Int {
    every step: Size {
      ways.is_cleared_by(time, step) == is_cleared_by(outcome, time, step)
    }
  }

  the_drive_is_clear(ways, id)
  if gets_out_by(outcome, atlas, any_time, id, any_route) {
    no_route_is_clear_sooner(ways, any_time, id, any_route)
  }
}
