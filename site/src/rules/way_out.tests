import ./atlas { Atlas }
import ./dispatch { Fleet, Plan, dispatch, ways_of }
import ./model { slow_ways_out }
import ./network { Stretch }
import ./offer { Points }
import ./samples { Sketch, around_yard, network_of, road }

fn plan_for(network: Network, points: [Points], plows: Size) -> Plan {
  dispatch(Atlas(network), points, Fleet { plows, hopper: 2000 })
}

// For each stretch, which one gives it a way out, and when.
fn summary(ways: WaysOut) -> List<(Int, Int)?> {
  List.filled_by(
    ways.network.stretches.size,
    id => ways.given_by(id).map(clearing => (Int(clearing.stretch), clearing.time)),
  )
}

test "a cleared stretch waits for the last gap between it and the door" {
  line = around_yard([road(0, 1), road(1, 2), road(2, 3), road(3, 4)])
  plan = plan_for(line, [1000, 100, 10, 1], 1)
  expect summary(WaysOut(line, 3, plan.order)) == [(2, 360), (2, 360), (2, 360), (3, 480)]
  expect summary(WaysOut(line, 0, plan.order)) == [(0, 120), (1, 240), (2, 360), (3, 480)]
}

test "of stretches finished in the same second, the first in the plowing order counts first" {
  twins = around_yard([road(0, 1, seconds: 30), road(0, 2), road(0, 2)])
  expect summary(WaysOut(twins, 2, plan_for(twins, [100, 10, 1], 3).order))
    == [(1, 120), (1, 120), (2, 120)]
  expect summary(WaysOut(twins, 2, plan_for(twins, [100, 1, 10], 3).order))
    == [(2, 120), (1, 120), (2, 120)]
}

test "a stretch that isn't cleared has no way out, and gives none" {
  line = around_yard([road(0, 1), Stretch { ..road(1, 2), is_open: false }])
  plan = plan_for(line, [1, 1], 1)
  expect summary(WaysOut(line, 2, plan.order)) == [none, none]
  expect summary(WaysOut(line, 1, plan.order)) == [some((0, 120)), none]
}

type Door = Size where it < 6
type Plows = Size where 1 <= it <= 8

test "the ways out agree with a slow model" (sketches: List<Sketch>, door: Door, plows: Plows) {
  network = network_of(sketches)
  plan = plan_for(network, sketches.map(sketch => Points(sketch.points)), plows)
  expect summary(WaysOut(network, door, plan.order))
    == slow_ways_out(network, door, ways_of(plan))
      .map(it => it.map(way => (way.id, way.after.time)))
}
