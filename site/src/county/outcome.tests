import random
import ../rules/dispatch { Fleet, ways_of }
import ../rules/samples { Plows, Tons }
import ../rules/wait { Wait }
import ./blockage { blockage_of }
import ./closures { yard_exits }
import ./county { atlas_without, section_named }
import ./hold_up { hold_ups }
import ./home_waits { county_wait, last_home_in, longest_wait, wait_in }
import ./reference { Call, Storm, Survey, pieces, slow_points, survey }
import ./roads { Village }
import ./rushes { Rushes, no_rushes }
import ./totals { hospital_cleared_at, salt_trips }
import ./until { Until }

const even = Weights { traffic: 5, buses: 5, homes: 5, hills: 5 }

fn without(names: [Text]) -> CountyAtlas { atlas_without(names.map(name => section_named(name))) }

// The opening page's fleet and wait, with no rushes.
fn usual(atlas: CountyAtlas) -> Conditions {
  Conditions { atlas, rushes: no_rushes, fleet: Fleet { plows: 3, hopper: 8000 }, until: :cleared }
}

test "even weights give each village the wait that the reference does" {
  compare_without(["Camp Road #1"], even)
  atlas = without(["Camp Road #1"])
  outcome = Outcome(usual(atlas), even)
  expect Village.all.filter_map(it => wait_in(outcome, it).minutes)
    == [154, 59, 136, 130, 74, 224, 51]
  expect county_wait(outcome) == Wait { minutes: 132, served: 2572, cut_off: 6 }
  expect longest_wait(outcome) == some((Village.loon_lake, 224))
  expect (outcome.finish, salt_trips(outcome)) == (16_872, 7)
  expect hospital_cleared_at(outcome, atlas) == 1046
}

test "waiting for a way out takes Crow Hollow from 51 minutes to over three hours" {
  outcome = Outcome(Conditions { ..usual(without(["Camp Road #1"])), until: :way_out }, even)
  expect Village.all.filter_map(it => wait_in(outcome, it).minutes)
    == [155, 60, 137, 131, 75, 242, 191]
  expect county_wait(outcome) == Wait { minutes: 141, served: 2572, cut_off: 6 }
}

test "if the yard is shut in, nothing is cleared" {
  atlas = without(yard_exits)
  outcome = Outcome(usual(atlas), even)
  expect outcome.plan.unreachable.size == 141 and outcome.finish == 0
  expect county_wait(outcome) == Wait { minutes: none, served: 0, cut_off: 2578 }
  expect longest_wait(outcome) is none and hospital_cleared_at(outcome, atlas) is none
  expect blockage_of(atlas, :cleared) == :yard_shut_in
  expect blockage_of(atlas, :way_out) == :door_out_of_reach
}

test "with any one of the yard's exits open, some homes have their own road cleared" {
  exit = yard_exits[each(0..yard_exits.size)]
  compare_without(pieces.map(piece => piece.name).filter(name => name != exit), even)
}

const open_county = atlas_without([])

test "whatever the weights, the seven hospital stretches go first and all are cleared" (
  weights: Weights,
) {
  order = Outcome(usual(open_county), weights).plan.order
  expect order.size == 141
  expect order[..7].all(
    job => sections[job.offer.stretch].road is :hospital_drive | :main_street | :route_9_east
  )
}

fn figures_of(wait: Wait) -> (Int?, Int, Int) { (wait.minutes, wait.served, wait.cut_off) }

fn rushes_for(calls: [Call]) -> Rushes {
  var rushes = no_rushes
  for (name, minute) in calls { rushes[section_named(name)] = minute }
  rushes
}

fn compare(
  atlas: CountyAtlas,
  reference: Survey,
  weights: Weights,
  plows: Size,
  tons: Int,
  calls: [Call] = [],
) {
  notches: List<Int> = [weights.traffic, weights.buses, weights.homes, weights.hills]
  expect atlas.network == reference.network
  expect weights.points().map(it => Int(it)) == slow_points(notches)

  (rushes, fleet) = (rushes_for(calls), Fleet { plows, hopper: tons * 2000 })
  for until in Until.all {
    outcome = Outcome(Conditions { atlas, rushes, fleet, until }, weights)
    storm = reference.storm(notches, plows: plows, tons: tons, until: until, calls: calls)
    compare_storm(atlas, outcome, storm)
    expect (blockage_of(atlas, until) is none) == storm.waits().any(wait => wait is not none)
    if until == :way_out {
      found = hold_ups(outcome.ways_out(atlas))
      expect found.map(
        it => (Int(it.clearing.stretch), it.clearing.time, it.homes, it.longest_minutes)
      ) == storm.hold_ups()
    }
  }
}

fn compare_storm(atlas: CountyAtlas, outcome: Outcome, storm: Storm) {
  expect ways_of(outcome.plan) == storm.order
  expect outcome.cleared_at == List.filled_by(pieces.size, id => storm.cleared_at(id))
  for id in 0..pieces.size { expect outcome.wait_ends_at(id) == storm.wait_ends_at(id) }
  expect (outcome.finish, salt_trips(outcome)) == (storm.finish(), storm.salt_trips())
  expect hospital_cleared_at(outcome, atlas) == storm.hospital_cleared_at
  expect figures_of(county_wait(outcome)) == storm.wait_in(Village.all)
  for village in Village.all {
    expect figures_of(wait_in(outcome, village)) == storm.wait_in([village])
    expect last_home_in(outcome, village) == storm.last_home_in(village)
  }
}

fn compare_without(names: [Text], weights: Weights, plows: Size = 3, tons: Int = 4) {
  compare(without(names), survey(names), weights, plows, tons)
}

test "the county agrees with the reference for each fleet that the page allows" {
  reference = survey([])
  for plows in 1..=8 {
    for tons in 1..=10 { compare(open_county, reference, even, plows, tons) }
  }
}

test "it agrees with each one stretch closed" {
  for piece in pieces { compare_without([piece.name], even) }
}

type Percent = Int where 0 <= it <= 100

// A generated list would be short and keep to the lowest numbers, so a seed picks the closures.
// It closes about `of_the_seven` percent of the hospital's roads, and `of_the_rest` of the others.
fn drawn_closures(seed: u32, of_the_seven: Int, of_the_rest: Int) -> List<Text> {
  var draws = random.new(seed), closed = List<Text>()
  for piece in pieces {
    if draws.below(100) < if piece.is_for_hospital() { of_the_seven } else { of_the_rest } {
      closed.push(piece.name)
    }
  }

  closed
}

test "it agrees for any closures, weights and fleet" (
  seed: u32,
  closing: Percent,
  weights: Weights,
  plows: Plows,
  tons: Tons,
) {
  compare_without(drawn_closures(seed, closing, closing), weights, plows: plows, tons: tons)
}

type Few = Int where 0 <= it <= 20

// A detour needs one of the seven closed, and most other roads open. So this closes about a third
// of the seven, and up to a fifth of the rest.
fn closures_near_the_hospital(seed: u32, closing: Few) -> List<Text> {
  drawn_closures(seed, 30, closing)
}

test "it agrees where the hospital needs a detour" (
  seed: u32,
  closing: Few,
  weights: Weights,
  plows: Plows,
  tons: Tons,
) {
  compare_without(closures_near_the_hospital(seed, closing), weights, plows: plows, tons: tons)
}

// About this share of the stretches are rushed, most of them in the first hour.
fn calls_for(seed: u32, calling: Percent) -> List<Call> {
  var draws = random.new(seed), calls = List<Call>()
  for piece in pieces {
    if draws.below(100) < calling {
      latest = [0, 20, 60, 300, 1440][draws.below(5)]
      calls.push((piece.name, draws.below(latest + 1)))
    }
  }

  calls
}

test "it agrees with any rushes, on detours and unreachable roads too" (
  seeds: (u32, u32),
  closing: Few,
  calling: Percent,
  weights: Weights,
  plows: Plows,
  tons: Tons,
) {
  closed = closures_near_the_hospital(seeds.0, closing)
  compare(without(closed), survey(closed), weights, plows, tons, calls: calls_for(seeds.1, calling))
}

// This doesn't ask which stretches are hospital access, but only whether an ambulance gets through.
test "if there's a way to the hospital, it's plowed by the time that's given" (
  seed: u32,
  closing: Few,
  weights: Weights,
) {
  closed = closures_near_the_hospital(seed, closing)
  (roads, atlas) = (survey(closed), without(closed))
  outcome = Outcome(usual(atlas), weights)
  expect (hospital_cleared_at(outcome, atlas) is none) == roads.is_blocked()

  time = hospital_cleared_at(outcome, atlas) else return
  unplowed = pieces.filter(piece => {
    outcome.cleared_at[section_named(piece.name)].map(cleared_at => cleared_at > time) else true
  })

  plowed = survey(unplowed.map(piece => piece.name))
  for end in roads.ends { expect plowed.has_way_in(end) == roads.has_way_in(end) }
}

type HalfWeight = Int where 0 <= it <= 5

test "doubling every weight changes no job" (
  traffic: HalfWeight,
  buses: HalfWeight,
  homes: HalfWeight,
  hills: HalfWeight,
) {
  plans = [1, 2].map(times => {
    weights = Weights {
      traffic: times * traffic,
      buses: times * buses,
      homes: times * homes,
      hills: times * hills,
    }

    ways_of(Outcome(usual(open_county), weights).plan)
  })

  expect plans[0] == plans[1]
}
