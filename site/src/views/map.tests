import test_tabs { css, open_tab }
import ./reading { band_counts, stretch }

with test_tabs

test "roads are colored by when they're cleared, as the legend says" {
  tab = open_tab("/")
  expect tab.texts(css(".ramp li"))
    == ["by 45m", "by 1h 30m", "by 2h 15m", "by 3h 00m", "by 3h 45m", "later"]
  expect band_counts(tab) == [31, 19, 30, 21, 26, 12]
  expect tab.attribute(stretch("Hospital Drive #2"), "data-band") == "0"
  expect tab.attribute(stretch("Pine Point"), "data-band") == "5"
  expect tab.attribute(stretch("Hollow Road #1"), "data-tip") == "Hollow Road #1: 16m"
  expect tab.count(css(".stretch.unreachable")) == 2
  expect tab.count(css(".hospital-access")) == 7
}

test "roads can be colored by their change from the baseline instead" {
  tab = open_tab("/")
  tab.click("Change from “Traffic first”")
  counts = Swing.all.map(swing => tab.count(css(".stretch[data-swing={swing.name}]")))
  expect counts == [24, 37, 40, 20, 18]
  expect tab.is_visible("1h+ later")

  tab.type("Compared with", "Even-handed")
  expect tab.count(css(".stretch[data-swing=similar]")) == 139
  tab.click("Clearing time")
  expect tab.count(css("[data-swing]")) == 0
}
