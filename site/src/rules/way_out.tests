import ./atlas { Atlas }
import ./dispatch { Fleet, Plan, dispatch, ways_of }
import ./model { slow_drives, slow_finishes, slow_ways_out }
import ./network { Stretch }
import ./offer { Points }
import ./samples { Plows, Sketch, around_yard, network_of, road, unrushed }

fn plan_for(network: Network, points: [Points], plows: Size) -> Plan {
  dispatch(Atlas(network), points, unrushed(points.size), Fleet { plows, hopper: 2000 })
}

// For each stretch, which one gives it a way out, and when.
fn summary(ways: WaysOut) -> List<(Int, Int)?> {
  List.filled_by(
    ways.network.stretches.size,
    id => ways.given_by(id).map(clearing => (Int(clearing.stretch), clearing.time)),
  )
}

test "a cleared stretch waits for the last gap between it and the door" {
  line = around_yard([road(0, 1), road(1, 2), road(2, 3), road(3, 4)])
  plan = plan_for(line, [1000, 100, 10, 1], 1)
  expect summary(WaysOut(line, 3, plan.order)) == [(2, 360), (2, 360), (2, 360), (3, 480)]
  expect summary(WaysOut(line, 0, plan.order)) == [(0, 120), (1, 240), (2, 360), (3, 480)]
}

test "of stretches finished in the same second, the first in the plowing order counts first" {
  twins = around_yard([road(0, 1, seconds: 30), road(0, 2), road(0, 2)])
  expect summary(WaysOut(twins, 2, plan_for(twins, [100, 10, 1], 3).order))
    == [(1, 120), (1, 120), (2, 120)]
  expect summary(WaysOut(twins, 2, plan_for(twins, [100, 1, 10], 3).order))
    == [(2, 120), (1, 120), (2, 120)]
}

test "a stretch that isn't cleared has no way out, and gives none" {
  line = around_yard([road(0, 1), Stretch { ..road(1, 2), is_open: false }])
  plan = plan_for(line, [1, 1], 1)
  expect summary(WaysOut(line, 2, plan.order)) == [none, none]
  expect summary(WaysOut(line, 1, plan.order)) == [some((0, 120)), none]
}

test "the drive leaves by the quicker end, and keeps off a shortcut that's cleared later" {
  roads = around_yard([road(0, 1), road(1, 2), road(2, 3), road(1, 3), road(3, 4)])
  ways = WaysOut(roads, 3, plan_for(roads, [10_000, 1000, 100, 1, 10], 1).order)
  expect ways.drive(0) == some([1, 2]) and ways.drive(1) == some([2])
  expect ways.drive(2) == some([]) and ways.drive(4) == some([])
  expect WaysOut(roads, 5, plan_for(roads, [1, 1, 1, 1, 1], 1).order).drive(0) is none
}

type Door = Size where it < 6

test "the ways out agree with a slow model" (sketches: List<Sketch>, door: Door, plows: Plows) {
  network = network_of(sketches)
  plan = plan_for(network, sketches.map(sketch => Points(sketch.points)), plows)
  expect summary(WaysOut(network, door, plan.order))
    == slow_ways_out(network, door, ways_of(plan))
      .map(it => it.map(way => (way.id, way.after.time)))
}

// Follows the drive back from the door, and times it against the model's quickest.
fn check_drive(ways: WaysOut, plan: Plan, id: Size) {
  (network, finishes) = (ways.network, slow_finishes(ways_of(plan)))
  given_by = slow_ways_out(network, ways.door, ways_of(plan))[id]
  expect (ways.drive(id) is none) == (given_by is none)

  drive = ways.drive(id) else return
  last = finishes.find_where(way => way == given_by) else panic("a job gave the way out")
  cleared = finishes[..last + 1].map(way => way.id)
  var here = ways.door
  for step in drive.reversed() {
    expect cleared.has(step) and network.stretches[step].touches(here)
    here = network.stretches[step].other_end(here)
  }

  stretch = network.stretches[id]
  drives = slow_drives(Network { ..network, stretches: cleared.map(it => network.stretches[it]) })
  expect stretch.touches(here)
  expect [stretch.from, stretch.to].filter_map(end => drives[end][ways.door]).min()
    == drive.sum(step => Int(network.stretches[step].drive_seconds))
}

test "each drive is the quickest over the roads cleared by then" (
  sketches: List<Sketch>,
  door: Door,
  plows: Plows,
) {
  network = network_of(sketches)
  plan = plan_for(network, sketches.map(sketch => Points(sketch.points)), plows)
  ways = WaysOut(network, door, plan.order)
  for id in 0..sketches.size { check_drive(ways, plan, id) }
}
