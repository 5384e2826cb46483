import ./network { Stretch }
import ./samples { around_yard, road, unrushed }

// Four stretches in a line from the yard. Each is a minute to drive, two to plow and 100 lb of
// salt.
const line: List<Stretch> = [road(0, 1), road(1, 2), road(2, 3), road(3, 4)]
const at_yard = Stop { junction: 0, time: 0, salt: 2000 }

test "the drive there counts against a stretch" {
  atlas = Atlas(around_yard(line))

  // The near one takes two minutes and the far one five, so the far one needs over 25 points.
  expect best_offer(atlas, [10, 0, 0, 24], unrushed(4), at_yard, [0, 3]).stretch == 0
  expect best_offer(atlas, [10, 0, 0, 26], unrushed(4), at_yard, [0, 3]).stretch == 3
}

test "of two equal rates, the quicker job wins" {
  atlas = Atlas(around_yard(line))
  expect best_offer(atlas, [10, 0, 0, 25], unrushed(4), at_yard, [3, 0]).stretch == 0
  expect best_offer(atlas, [0, 0, 0, 0], unrushed(4), at_yard, [3, 1, 2]).stretch == 1
}

test "a plow that's a pound short goes by the yard, and comes in at the other end" {
  atlas = Atlas(around_yard(line))
  enough = offer_for(atlas, Stop { junction: 4, time: 0, salt: 100 }, 2, 1, none)
  expect (enough.needs_salt, enough.entry, enough.seconds) == (false, 3, 60 + 120)

  short = offer_for(atlas, Stop { junction: 4, time: 0, salt: 99 }, 2, 1, none)
  expect (short.needs_salt, short.entry, short.seconds) == (true, 2, 240 + 600 + 120 + 120)
}

test "a far hospital road that's worth nothing beats a near road that's worth a lot" {
  var stretches = line
  stretches[3].is_hospital_access = true
  expect best_offer(Atlas(around_yard(stretches)), [9999, 0, 0, 0], unrushed(4), at_yard, [
    0, 3,
  ]).stretch == 3
}

test "a job with a trip for salt takes as long as its offer said" {
  atlas = Atlas(around_yard([road(0, 1, salt: 1500), road(1, 2, salt: 1500)]))
  var plow = Plow(atlas.network, 2000)
  for id in 0..2 {
    carry_out(edit plow, atlas, offer_for(atlas, plow.now, id, 1, none))
  }

  expect plow.legs.map(leg => leg.work) == [:clear(0), :drive(0), :reload, :drive(0), :clear(1)]
  expect plow.now == Stop { junction: 2, time: 120 + 60 + 600 + 60 + 120, salt: 500 }
}
