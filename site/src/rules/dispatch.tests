import ./network { Network, Stretch }
import ./samples { Sketch, around_yard, network_of, road, slow_drives }

// For each job, its stretch, its plow and when it was cleared.
fn summary(plan: Plan) -> List<(Int, Int, Int)> {
  plan.order.map(job => (Int(job.offer.stretch), Int(job.plow), job.cleared_at))
}

test "whichever plow is free first takes the next stretch" {
  atlas = Atlas(around_yard([road(0, 1, seconds: 300), road(0, 2), road(2, 3)]))
  plan = dispatch(atlas, [100, 10, 1], Fleet { plows: 2, hopper: 2000 })
  expect summary(plan) == [(0, 0, 600), (1, 1, 120), (2, 1, 240)]
}

test "a closed stretch and all beyond it are unreachable, even for the hospital" {
  closed = Stretch { ..road(1, 2), is_open: false }
  hospital = Stretch { ..road(2, 3), is_hospital_access: true }
  plan = dispatch(Atlas(around_yard([road(0, 1), closed, hospital])), [1, 1, 1], Fleet {
    plows: 3,
    hopper: 2000,
  })

  expect summary(plan) == [(0, 0, 120)]
  expect plan.unreachable == [1, 2]
  expect plan.plows.map(plow => plow.legs.size) == [1, 0, 0]
}

type FewPlows = Size where 1 <= it <= 3

test "the order agrees with a slow model" (sketches: List<Sketch>, plows: FewPlows, is_big: Bool) {
  network = network_of(sketches)
  points = sketches.map(sketch => Points(sketch.points))
  fleet = Fleet { plows, hopper: if is_big { 5000 } else { 2000 } }
  expect summary(dispatch(Atlas(network), points, fleet)) == slow_order(network, points, fleet)
}

data Truck { number: Int, at: Int, time: Int, salt: Int }

// One way to do one stretch. `after` is the truck once it has.
data Way { id: Int, after: Truck, rank: (Bool, Int, Int) }

// Follows the brief word for word, with none of the real code.
fn slow_order(network: Network, points: [Points], fleet: Fleet) -> List<(Int, Int, Int)> {
  var trucks = List.filled_by(fleet.plows, number => Truck {
    number,
    at: network.yard,
    time: 0,
    salt: fleet.hopper,
  })

  var done = List<(Int, Int, Int)>()
  drives = slow_drives(network)
  loop {
    truck = trucks.sorted_by(it => it.time)[0]
    ways = slow_ways(network, drives, points, truck, fleet.hopper)
      .filter(way => not done.any(it => it.0 == way.id))
    best = ways.sorted_by(way => way.rank).first() else return done
    trucks[truck.number] = best.after
    done.push((best.id, truck.number, best.after.time))
  }
}

fn slow_ways(
  network: Network,
  drives: Map<(Int, Int), Int>,
  points: [Points],
  truck: Truck,
  hopper: Int,
) -> List<Way> {
  var ways = List<Way>()
  for id, stretch in network.stretches {
    if not stretch.is_open { continue }
    var ready = truck
    if truck.salt < stretch.salt {
      back = drives.get((truck.at, network.yard)) else continue
      ready = Truck { ..truck, at: network.yard, time: truck.time + back + 600, salt: hopper }
    }

    for (entry, exit) in [(stretch.from, stretch.to), (stretch.to, stretch.from)] {
      drive = drives.get((ready.at, entry)) else continue
      time = ready.time + drive + stretch.plow_seconds
      seconds = time - truck.time

      // The scale is large enough that no two different rates round to the same number.
      rate = points[id] * 1_000_000_000_000 / seconds
      after = Truck { ..truck, at: exit, time, salt: ready.salt - stretch.salt }
      ways.push(Way { id, after, rank: (not stretch.is_hospital_access, -rate, seconds) })
    }
  }

  ways
}
