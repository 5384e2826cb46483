import test_tabs { css, open_tab }
import ./reading { band_counts, close, listed, stretch, wait_for_a_way_out }

with test_tabs

test "roads are colored by when they're cleared, as the legend says" {
  tab = open_tab("/")
  expect tab.texts(css(".ramp li"))
    == ["by 45m", "by 1h 30m", "by 2h 15m", "by 3h 00m", "by 3h 45m", "later"]
  expect band_counts(tab) == [31, 19, 30, 21, 26, 12]
  expect tab.attribute(stretch("Hospital Drive #2"), "data-band") == "0"
  expect tab.attribute(stretch("Pine Point"), "data-band") == "5"
  expect tab.attribute(stretch("Hollow Road #1"), "data-tip") == "Hollow Road #1: 16m"
  expect tab.count(css(".stretch.unreachable")) == 2
  expect tab.count(css(".hospital-access")) == 7
}

test "roads can be colored by their change from the baseline instead" {
  tab = open_tab("/")
  tab.click("Change from “Traffic first”")
  counts = Swing.all.map(swing => tab.count(css(".stretch[data-swing={swing.name}]")))
  expect counts == [24, 37, 40, 20, 18]
  expect tab.is_visible("1h+ later")

  tab.type("Compared with", "Even-handed")
  expect tab.count(css(".stretch[data-swing=similar]")) == 139
  tab.click("Clearing time")
  expect tab.count(css("[data-swing]")) == 0
}

test "both colorings follow the chosen wait, and say so" {
  tab = open_tab("/")
  gully = stretch("Gully Road #2")
  expect listed(tab, ".legend p") == "Colors show the wait until own road is cleared."
  expect tab.attribute(gully, "data-band") == "0" and not tab.is_visible("Cleared, no way out")

  wait_for_a_way_out(tab)
  expect listed(tab, ".legend p") == "Colors show the wait until there's a way out."
  expect tab.attribute(gully, "data-band") == "4" and tab.is_visible("Cleared, no way out")
  expect tab.attribute(gully, "data-tip") == "Gully Road #2: way out after 3h 09m"

  tab.click("Change from “Traffic first”")
  expect listed(tab, ".legend p") == "Colors show the change in the wait until there's a way out."
  expect tab.attribute(gully, "data-swing") == "sooner"
  tab.click("Own road is cleared")
  expect tab.attribute(gully, "data-swing") == "much_sooner"
}

test "a road that's cleared but has no way out yet is striped" {
  tab = open_tab("/")
  tab.type("Time into the shift", "120")
  expect tab.count(css(".no-way-out, .stripes")) == 0

  wait_for_a_way_out(tab)
  expect listed(tab, ".clock") == "2h 00m · 69 of 141 clear"
  expect tab.count(css(".no-way-out .stripes")) == 11 and tab.count(css(".snowed-in")) == 70
  for (road, parts) in [("Hollow", 4), ("Gully", 4), ("Sawmill", 2), ("Inlet", 1)] {
    for part in 1..=parts {
      expect tab.count(css(".no-way-out[data-name='{road} Road #{part}']")) == 1
    }
  }

  for (minute, striped) in [("188", 1), ("189", 0)] {
    tab.type("Time into the shift", minute)
    expect tab.count(css(".no-way-out[data-name='Gully Road #2']")) == striped
  }
}

test "so is one that never has one, which isn't the same as unreachable" {
  tab = open_tab("/")
  close(tab, ["Hospital Drive #2"])
  wait_for_a_way_out(tab)
  expect tab.count(css(".no-way-out")) == 138 and tab.count(css(".stretch.unreachable")) == 3
  expect band_counts(tab) == [0, 0, 0, 0, 0, 0]
  expect tab.attribute(stretch("Main Street #1"), "data-tip")
    == "Main Street #1: never has a way out"
}
