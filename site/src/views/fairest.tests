import test_tabs { css, open_tab, wait }
import ./reading { close, finish_search, listed, waits }

with test_tabs

test "the search finds the fairest of all settings, and a second leaves it alone" {
  set_time_limit(5m)
  tab = open_tab("/")
  tab.click(css(".fairest"))
  tab.click(css(".fairest"))
  finish_search(tab)
  expect listed(tab, ".caption b") == "1, 1, 9, 5, 3, 4 tons"
  expect waits(tab) == "2h 04m, 1h 49m, 1h 36m, 2h 14m, 1h 46m, 1h 35m, 1h 02m"
  expect tab.count(css(".toast")) == 1 and tab.has_text(css(".toast"), "within 2h 14m.")

  tab.click("Find fairest")
  finish_search(tab)
  expect listed(tab, ".caption b") == "1, 1, 9, 5, 3, 4 tons"
  expect tab.is_visible("No setting of the sliders is fairer than yours.")
}

test "moving a slider during the search calls it off" {
  tab = open_tab("/")
  for slider in ["Traffic", "Plows"] {
    tab.click("Find fairest")
    wait(100ms)
    expect not tab.is_visible("Find fairest")
    tab.type(slider, "7")
    wait(2s)
  }

  expect listed(tab, ".caption b") == "7, 5, 5, 5, 7, 4 tons"
}

test "the search promises no wait to a village that's cut off" {
  tab = open_tab("/")
  close(tab, ["Lake Road #1", "Sawmill Road #2"])
  tab.click("Find fairest")
  wait(2s)
  expect tab.has_text(
    css(".toast"),
    "within 2h 23m. That leaves out 203 homes that no plow can reach.",
  )
}
