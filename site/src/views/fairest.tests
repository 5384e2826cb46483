import test_tabs { css, open_tab, wait }
import ./reading { close, listed, waits }

with test_tabs

test "the search finds the mix that the reference does, and a second can't better it" {
  tab = open_tab("/")
  tab.click(css(".fairest"))
  tab.click(css(".fairest"))
  wait(2s)
  expect listed(tab, ".caption b") == "3, 3, 6, 10, 3, 4 tons"
  expect waits(tab) == "1h 53m, 1h 43m, 2h 34m, 1h 47m, 2h 36m, 1h 21m, 53m"
  expect tab.count(css(".toast")) == 1 and tab.has_text(css(".toast"), "within 2h 36m.")

  tab.click("Find fairest")
  wait(2s)
  expect tab.is_visible("None of the 256 mixes tried is fairer than yours.")
}

test "moving a slider during the search calls it off" {
  tab = open_tab("/")
  for slider in ["Traffic", "Plows"] {
    tab.click("Find fairest")
    wait(100ms)
    expect not tab.is_visible("Find fairest")
    tab.type(slider, "7")
    wait(2s)
  }

  expect listed(tab, ".caption b") == "7, 5, 5, 5, 7, 4 tons"
}

test "the search promises no wait to a village that's cut off" {
  tab = open_tab("/")
  close(tab, ["Lake Road #1", "Sawmill Road #2"])
  tab.click("Find fairest")
  wait(2s)
  expect tab.has_text(
    css(".toast"),
    "within 2h 23m. That leaves out 203 homes that no plow can reach.",
  )
}
