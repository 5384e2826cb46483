test "half of an arch ends at its top" {
  arch = Curve {
    start: Spot { x: 0.0, y: 0.0 },
    leaving: Spot { x: 0.0, y: 8.0 },
    arriving: Spot { x: 8.0, y: 8.0 },
    end: Spot { x: 8.0, y: 0.0 },
  }

  expect arch.up_to(0.5).path() == "M0.0 0.0C0.0 4.0 2.0 6.0 4.0 6.0"
  expect arch.reversed().up_to(0.5).path() == "M8.0 0.0C8.0 4.0 6.0 6.0 4.0 6.0"
}
