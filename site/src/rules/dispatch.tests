import ./model { Truck, Way, slow_drives, slow_order }
import ./network { Stretch }
import ./samples { Plows, Sketch, Tons, around_yard, network_of, road, rushes_of, unrushed }

// For each job, its stretch, its plow and when it was cleared.
fn summary(plan: Plan) -> List<(Int, Int, Int)> {
  plan.order.map(job => (Int(job.offer.stretch), Int(job.plow), job.cleared_at))
}

test "whichever plow is free first takes the next stretch" {
  atlas = Atlas(around_yard([road(0, 1, seconds: 300), road(0, 2), road(2, 3)]))
  plan = dispatch(atlas, [100, 10, 1], unrushed(3), Fleet { plows: 2, hopper: 2000 })
  expect summary(plan) == [(0, 0, 600), (1, 1, 120), (2, 1, 240)]
}

test "a closed stretch and all beyond it are unreachable, even for the hospital" {
  closed = Stretch { ..road(1, 2), is_open: false }
  hospital = Stretch { ..road(2, 3), is_hospital_access: true }
  plan = dispatch(
    Atlas(around_yard([road(0, 1), closed, hospital])),
    [1, 1, 1],
    unrushed(3),
    Fleet { plows: 3, hopper: 2000 },
  )

  expect summary(plan) == [(0, 0, 120)]
  expect plan.unreachable == [1, 2]
  expect plan.plows.map(plow => plow.legs.size) == [1, 0, 0]
}

// One plow's order for four spokes from the yard. It comes free at minutes 0, 2, 5 and 8.
fn spokes_in_order(rushes: [CallMinute?], hospital: [Size] = []) -> List<Int> {
  spokes =
    List.filled_by(4, id => Stretch { ..road(0, id + 1), is_hospital_access: hospital.has(id) })
  fleet = Fleet { plows: 1, hopper: 2000 }
  summary(dispatch(Atlas(around_yard(spokes)), [30, 20, 10, 0], rushes, fleet)).map(it => it.0)
}

test "a worthless stretch jumps the queue from its minute exactly" {
  expect spokes_in_order([none, none, none, 0]) == [3, 0, 1, 2]
  expect spokes_in_order([none, none, none, 2]) == [0, 3, 1, 2]
  expect spokes_in_order([none, none, none, 3]) == [0, 1, 3, 2]
  expect spokes_in_order([none, none, none, 1440]) == [0, 1, 2, 3]
}

test "among rushes that are due, points a minute decide, and not who called first" {
  expect spokes_in_order([none, none, 2, 1]) == [0, 2, 3, 1]
}

test "hospital access goes before a rush, and a rush goes first within it" {
  expect spokes_in_order([none, none, none, 0], hospital: [1, 2]) == [1, 2, 3, 0]
  expect spokes_in_order([none, none, 0, 0], hospital: [1, 2]) == [2, 1, 3, 0]
}

// A real plan, in the model's terms.
pub fn ways_of(plan: Plan) -> List<Way> {
  plan.order.map(job => Way {
    id: job.offer.stretch,
    before: truck_at(job.plow, job.start),
    after: truck_at(job.plow, plan.plows[job.plow].legs[job.last_leg].end),
    reloads: job.offer.needs_salt,
  })
}

fn truck_at(number: Int, stop: Stop) -> Truck {
  Truck { number, at: stop.junction, time: stop.time, salt: stop.salt }
}

fn compare_with_model(sketches: [Sketch], fleet: Fleet) {
  network = network_of(sketches)
  plan = dispatch(
    Atlas(network),
    sketches.map(sketch => Points(sketch.points)),
    rushes_of(sketches),
    fleet,
  )
  points = sketches.map(sketch => Int(sketch.points))
  calls = sketches.map(sketch => sketch.call.map(minute => Int(minute)))
  expect ways_of(plan)
    == slow_order(network, slow_drives(network), points, calls, fleet.plows, fleet.hopper)
}

type FewPlows = Size where 1 <= it <= 3

// A few small plows each get several jobs, and run short of salt.
test "the order agrees with a slow model" (sketches: List<Sketch>, plows: FewPlows, is_big: Bool) {
  compare_with_model(sketches, Fleet { plows, hopper: if is_big { 5000 } else { 2000 } })
}

test "it agrees for any fleet that the page allows" (
  sketches: List<Sketch>,
  plows: Plows,
  tons: Tons,
) {
  compare_with_model(sketches, Fleet { plows, hopper: tons * 2000 })
}

test "a rush changes no claim made before its minute" (sketches: List<Sketch>, plows: FewPlows) {
  (atlas, fleet) = (Atlas(network_of(sketches)), Fleet { plows, hopper: 2000 })
  (points, rushes) = (sketches.map(sketch => Points(sketch.points)), rushes_of(sketches))
  rushed = dispatch(atlas, points, rushes, fleet).order
  for id, rush in rushes {
    minute = rush else continue
    var others = copy rushes
    others[id] = none
    usual = dispatch(atlas, points, others, fleet).order
    early = usual.filter(job => job.start.time < minute * 60)
    expect rushed.filter(job => job.start.time < minute * 60) == early

    // If the stretch is claimed by then or never, nothing changes at all.
    if early.any(job => job.offer.stretch == id) or not atlas.can_clear(id) {
      expect rushed == usual
    }
  }
}
