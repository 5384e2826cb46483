import test_tabs { css, open_tab }
import ../rules/atlas { Atlas }
import ../rules/dispatch { Fleet, dispatch }
import ../rules/samples { around_yard, road }

test "each plow's work is added up" with test_tabs {
  tab = open_tab("/")
  tab.click("Plows and salt")
  expect tab.texts(css(".shift .note")) == [
    "44 stretches · 24,103 lb of salt · 3 reloads · done at 4h 42m",
    "40 stretches · 21,180 lb of salt · 2 reloads · done at 4h 17m",
    "55 stretches · 21,126 lb of salt · 2 reloads · done at 4h 08m",
  ]

  // Four hours is 85.3% of the shift's 16,872 seconds.
  expect tab.count(css(".hours span")) == 5
  expect tab.count(css(".hours span:last-child[style*=' 85.3']")) == 1
}

test "the salt falls while plowing, holds while driving, and rises at the yard" {
  atlas = Atlas(around_yard([road(0, 1, salt: 1500), road(0, 2, salt: 1000)]))
  plow = dispatch(atlas, [2, 1], [none, none], Fleet { plows: 1, hopper: 2000 }).plows[0]
  expect salt_outline(plow) == "M0 100V0L120 75L180 75L780 0L900 50V100Z"
  expect blocks(plow.legs[2..3]) == "M180 110V140H780V110Z"
}
