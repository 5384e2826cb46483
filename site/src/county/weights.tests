import ./county { section_named }

const nothing = Weights { traffic: 0, buses: 0, homes: 0, hills: 0 }

test "a notch hands out 10,000 points, less what's lost by rounding each stretch down" {
  total = nothing.setting(each(Factor.traffic, Factor.buses, Factor.homes, Factor.hills), 1)
    .points()
    .sum(it => Int(it))
  expect 10_000 - sections.size < total <= 10_000
}

fn favorite(factor: Factor) -> Text {
  points = nothing.setting(factor, 1).points()
  sections[points.find(points.max() else 0) else panic("the largest is in the list")].name
}

test "each factor favors its own kind of road" {
  expect favorite(:traffic) == "Route 9 East #1"
  expect favorite(:buses) == "School Road #2"
  expect favorite(:homes) == "Heron Way #1"
  expect favorite(:hills) == "Tower Road"
}

test "a stretch is worth the sum of each weight times its share" (weights: Weights) {
  // `slow_points` in reference.tests works these shares out from the table of roads.
  expected = 30 * weights.traffic + 185 * weights.buses + 42 * weights.homes + 159 * weights.hills
  expect weights.points()[section_named("Hollow Road #1")] == expected
}
