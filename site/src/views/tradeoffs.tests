import test_tabs { css, open_tab }
import ./acting { set_weights }
import ./reading { listed }

with test_tabs

test "each chart moves its own weight from 0 to 10, and leaves the others as they're set" {
  tab = open_tab("/")
  set_weights(tab, 2, 9, 4, 7)
  tab.click("Who pays for what")
  expect listed(tab, ".chart[data-factor=traffic] .change")
    == "−30m, −3h 20m, +41m, +1m, +44m, +38m, −18m"
  expect listed(tab, ".chart[data-factor=buses] .change")
    == "+26m, +1h 19m, +29m, +25m, −3h 22m, +2h 57m, +55m"
  expect listed(tab, ".chart[data-factor=homes] .change")
    == "−22m, −1m, −1h 19m, +16m, +5m, −2h 06m, +16m"
  expect listed(tab, ".chart[data-factor=hills] .change")
    == "+18m, +1h 29m, +1h 06m, −2h 06m, +26m, +34m, −1h 10m"
  expect tab.count(css(".chart li:has(.bar.longer):has(.change.longer)")) == 18
}

test "the largest change fills half of its axis, and the others are in proportion" {
  tab = open_tab("/")
  tab.click("Who pays for what")

  // Traffic saves Tollgate 203 minutes, and costs Crow Hollow 110.
  chart = ".chart[data-factor=traffic]"
  expect tab.count(css("{chart} li:nth-child(2) .bar.shorter[style*=' 50%']")) == 1
  expect tab.count(css("{chart} li:nth-child(7) .bar.longer[style*=' 27%']")) == 1
}
