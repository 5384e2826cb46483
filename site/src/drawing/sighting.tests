import ../county/county { atlas_without }
import ../county/policy { even_handed }
import ../county/rushes { no_rushes }
import ../rules/dispatch { Fleet, dispatch }

test "a plow doesn't jump in the drawing either" {
  atlas = atlas_without([])
  plan = dispatch(atlas, even_handed.weights.points(), no_rushes, Fleet { plows: 3, hopper: 8000 })
  for plow in plan.plows {
    var last = Spot { x: 352.0, y: 228.0 }
    for time in 0..plow.now.time + 10 by 5 {
      spot = sighting_of(plow, atlas.network, time).spot

      // At 40 miles an hour, five seconds is 4.4 units. A curve's pace varies a little.
      expect spot.distance_to(last) < 7.0
      last = spot
    }
  }
}
