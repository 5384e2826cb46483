import ./model { Truck, Way, slow_drives, slow_order }
import ./network { Stretch }
import ./samples { Sketch, around_yard, network_of, road }

// For each job, its stretch, its plow and when it was cleared.
fn summary(plan: Plan) -> List<(Int, Int, Int)> {
  plan.order.map(job => (Int(job.offer.stretch), Int(job.plow), job.cleared_at))
}

test "whichever plow is free first takes the next stretch" {
  atlas = Atlas(around_yard([road(0, 1, seconds: 300), road(0, 2), road(2, 3)]))
  plan = dispatch(atlas, [100, 10, 1], Fleet { plows: 2, hopper: 2000 })
  expect summary(plan) == [(0, 0, 600), (1, 1, 120), (2, 1, 240)]
}

test "a closed stretch and all beyond it are unreachable, even for the hospital" {
  closed = Stretch { ..road(1, 2), is_open: false }
  hospital = Stretch { ..road(2, 3), is_hospital_access: true }
  plan = dispatch(Atlas(around_yard([road(0, 1), closed, hospital])), [1, 1, 1], Fleet {
    plows: 3,
    hopper: 2000,
  })

  expect summary(plan) == [(0, 0, 120)]
  expect plan.unreachable == [1, 2]
  expect plan.plows.map(plow => plow.legs.size) == [1, 0, 0]
}

// A real plan, in the model's terms.
pub fn ways_of(plan: Plan) -> List<Way> {
  plan.order.map(job => Way {
    id: job.offer.stretch,
    before: truck_at(job.plow, job.start),
    after: truck_at(job.plow, plan.plows[job.plow].legs[job.last_leg].end),
    reloads: job.offer.needs_salt,
  })
}

fn truck_at(number: Int, stop: Stop) -> Truck {
  Truck { number, at: stop.junction, time: stop.time, salt: stop.salt }
}

fn compare_with_model(sketches: [Sketch], fleet: Fleet) {
  network = network_of(sketches)
  plan = dispatch(Atlas(network), sketches.map(sketch => Points(sketch.points)), fleet)
  points = sketches.map(sketch => Int(sketch.points))
  expect ways_of(plan)
    == slow_order(network, slow_drives(network), points, fleet.plows, fleet.hopper)
}

type FewPlows = Size where 1 <= it <= 3

// A few small plows each get several jobs, and run short of salt.
test "the order agrees with a slow model" (sketches: List<Sketch>, plows: FewPlows, is_big: Bool) {
  compare_with_model(sketches, Fleet { plows, hopper: if is_big { 5000 } else { 2000 } })
}

type Plows = Size where 1 <= it <= 8
type Tons = Int where 1 <= it <= 10

test "it agrees for any fleet that the page allows" (
  sketches: List<Sketch>,
  plows: Plows,
  tons: Tons,
) {
  compare_with_model(sketches, Fleet { plows, hopper: tons * 2000 })
}
