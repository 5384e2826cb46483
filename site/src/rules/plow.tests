import ./samples { around_yard, road }

test "a plow drives out, clears a stretch on the way back, and reloads at the yard" {
  network = around_yard([road(0, 1), road(1, 2, seconds: 100, salt: 700)])
  atlas = Atlas(network)
  var plow = Plow(network, 2000)
  plow.drive_to(atlas, 2)
  plow.clear(network, 1)
  plow.drive_to(atlas, 0)
  plow.reload(network)

  expect plow.legs.map(leg => leg.work) == [:drive(0), :drive(1), :clear(1), :drive(0), :reload]
  expect plow.legs.map(leg => leg.end.junction) == [1, 2, 1, 0, 0]
  expect plow.legs.map(leg => leg.end.time) == [60, 160, 360, 420, 1020]
  expect plow.legs.map(leg => leg.end.salt) == [2000, 2000, 1300, 1300, 2000]
}
