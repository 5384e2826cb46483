// What a storm does for the hospital. These are only proofs.
import ../rules/atlas { can_clear_route, no_route_is_quicker }
import ../rules/quickest { all_of_a_drive_counts, signposted, signs_are_quickest }
import ./conditions { Conditions }
import ./county { atlas_without, door, end_of }
import ./courses { Approach }
import ./hospital { hospital_stretches }
import ./outcome { Outcome }
import ./totals { hospital_cleared_at }
import ./weights { Weights }

// Whatever the dispatcher sets, no road is claimed ahead of one that the map marks as hospital
// access.
pub proof fn hospital_roads_go_first(conditions: Conditions, weights: Weights) {
  spec marked = hospital_stretches(conditions.atlas)
  spec order = Outcome(conditions, weights).plan.order
  claim every later in 0..order.size {
    every earlier in 0..later {
      marked.has(order[earlier].offer.stretch) or not marked.has(order[later].offer.stretch)
    }
  }
}

// By the time that's given for hospital access, cleared roads join the door to each end that has
// any open drive to it. This needs the detours that `atlas_without` marks, so it takes the
// closures, and puts their atlas into the conditions.
pub proof fn the_way_in_is_clear(
  closed: [Size],
  conditions: Conditions,
  weights: Weights,
  approach: Approach,
  open_drive: [Size],
) {
  spec atlas = atlas_without(closed)
  spec outcome = Outcome(Conditions { ..conditions, atlas }, weights)
  spec route = signposted(atlas, end_of(approach), door)

  require atlas.network.is_route(end_of(approach), door, open_drive)

  claim atlas.network.is_route(end_of(approach), door, route)
  claim if hospital_cleared_at(outcome, atlas) is some(given) {
    every id in route { outcome.cleared_at[id] is some(time) and time <= given }
  }

  no_route_is_quicker(atlas, end_of(approach), door, open_drive)
  signs_are_quickest(atlas, end_of(approach), door)
  all_of_a_drive_counts(atlas, end_of(approach), door, route)
  if atlas.reaches(door) { can_clear_route(atlas, end_of(approach), door, route) }
}
