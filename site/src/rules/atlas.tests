import ./model { slow_drives }
import ./network { Stretch }
import ./samples { Sketch, around_yard, network_of, road }

test "two quick stretches beat one slow one" {
  atlas = Atlas(around_yard([road(0, 2, seconds: 500), road(1, 0), road(1, 2)]))
  expect atlas.seconds(0, 2) == 120
  expect atlas.next_stretch(0, 2) == 1 and atlas.next_stretch(2, 0) == 2
}

test "a closed stretch is no way through" {
  atlas = Atlas(around_yard([road(0, 1), Stretch { ..road(1, 2), is_open: false }, road(2, 3)]))
  expect atlas.seconds(0, 3) is none
  expect atlas.seconds(3, 2) == 60
}

test "every drive agrees with a slow model" (sketches: List<Sketch>) {
  network = network_of(sketches)
  (atlas, drives) = (Atlas(network), slow_drives(network))
  for start in 0..6 {
    for goal in 0..6 { expect atlas.seconds(start, goal) == drives[start][goal] }
  }
}
