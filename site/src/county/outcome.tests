// The figures here come from a separate program, written in Python from the table of roads.
import ./county { atlas_without, section_named }

const fleet = Fleet { plows: 3, hopper: 8000 }
const even = Weights { traffic: 5, buses: 5, homes: 5, hills: 5 }

fn without(names: [Str], weights: Weights) -> Outcome {
  Outcome(atlas_without(names.map(name => section_named(name))), fleet, weights)
}

test "even weights give each village the wait that the reference does" {
  outcome = without(["Camp Road #1"], even)
  expect Village.all.filter_map(it => outcome.wait_in(it).minutes)
    == [154, 59, 136, 130, 74, 224, 51]
  expect outcome.county_wait() == Wait { minutes: 132, served: 2572, cut_off: 6 }
  expect outcome.longest_wait() == some((Village.loon_lake, 224))
  expect (outcome.finish, outcome.salt_trips()) == (16_872, 7)
  expect outcome.hospital_cleared_at() == 1046
}

test "if the yard is shut in, nothing is cleared" {
  outcome = without(["Depot Street #1", "North Street #1", "Ledge Road #1"], even)
  expect outcome.plan.unreachable.size == 141 and outcome.finish == 0
  expect outcome.county_wait() == Wait { minutes: none, served: 0, cut_off: 2578 }
  expect outcome.longest_wait() is none and outcome.hospital_cleared_at() is none
}

const open_county = atlas_without([])

test "whatever the weights, the seven hospital stretches go first and all are cleared" (
  weights: Weights,
) {
  order = Outcome(open_county, fleet, weights).plan.order
  expect order.size == 141
  expect order[..7].all(
    job => sections[job.offer.stretch].road is :hospital_drive | :main_street | :route_9_east
  )
}
