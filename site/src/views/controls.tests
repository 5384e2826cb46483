import test_tabs { css, open_tab }
import ./acting { set_weights }
import ./reading { band_counts, opening_waits, totals, waits }

with test_tabs

test "the page opens on even weights, with each village's wait" {
  tab = open_tab("/")
  expect waits(tab) == opening_waits
  expect totals(tab) == "18m, 2h 12m, 4h 42m, 7"
  expect tab.texts(css("[data-village=loon_lake] .note")) == ["Cottages, 197 homes, 6 cut off"]
  expect tab.count(css(".waits .cut-off")) == 1
}

test "each slider sets its own weight, and the map and figures follow" {
  tab = open_tab("/")
  set_weights(tab, 2, 9, 4, 7)
  expect tab.texts(css(".caption b")) == ["2", "9", "4", "7", "3", "4 tons"]
  expect waits(tab) == "2h 34m, 3h 32m, 3h 28m, 1h 41m, 1h 08m, 3h 33m, 51m"
  expect totals(tab) == "18m, 2h 57m, 4h 36m, 6"
  expect band_counts(tab) == [27, 19, 12, 28, 18, 35]
}

test "with every weight at zero, the roads are still cleared, and the page says how" {
  tab = open_tab("/")
  expect not tab.has_text(css(".controls"), "Nothing has any value")
  set_weights(tab, 0, 0, 0, 0)
  expect tab.has_text(css(".controls"), "Nothing has any value")
  expect totals(tab) == "16m, 2h 07m, 4h 12m, 7"
}

test "the smallest and the largest fleet, with the legend rescaled for each" {
  tab = open_tab("/")
  tab.type("Plows", "1")
  tab.type("Salt in a load", "1")
  expect totals(tab) == "52m, 15h 01m, 26h 22m, 35"
  expect tab.texts(css(".ramp li"))[0] == "by 4h 00m"

  tab.type("Plows", "8")
  tab.type("Salt in a load", "10")
  expect totals(tab) == "11m, 59m, 1h 52m, 0"
  expect tab.texts(css(".ramp li"))[0] == "by 20m"
}
