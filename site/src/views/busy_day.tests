// One storm in which the fleet, the closures and the rushes all differ from the opening page's, so
// any part of the page that left one of them out would show.
import test_tabs { BrowserTab, css, open_tab }
import ./acting { close, finish_search, rush, save_as, set_weights, wait_for_a_way_out }
import ./reading { hold_up_rows, listed, policy_row, stretch, totals, waits }

with test_tabs

fn open_busy_day() -> BrowserTab {
  tab = open_tab("/")
  tab.type("Plows", "5")
  tab.type("Salt in a load", "2")
  close(tab, ["Hospital Drive #1"])
  rush(tab, "Kit Court", 30)
  rush(tab, "Tower Road", 60)
  tab.click("Back to the villages")
  tab
}

test "a saved policy faces the same storm as the sliders, under either wait" {
  set_time_limit(120s)
  tab = open_busy_day()
  expect totals(tab) == "14m, 1h 45m, 3h 54m, 15"
  set_weights(tab, 2, 9, 4, 7)
  save_as(tab, "School day")
  tab.click("Even-handed")
  expect policy_row(tab, "School day")
    == "1h 20m, 2h 40m, 2h 53m, 1h 19m, 48m, 3h 07m, 1h 21m, 2h 20m"
  wait_for_a_way_out(tab)
  expect policy_row(tab, "School day")
    == "1h 21m, 2h 40m, 3h 03m, 1h 20m, 50m, 3h 07m, 1h 21m, 2h 26m"
}

test "so do a card's baseline and its times without the rush" {
  set_time_limit(120s)
  tab = open_busy_day()
  tab.type("Compared with", "Hills first")
  tab.click(stretch("Kit Court"))
  for choice in ["Own road is cleared", "There's a way out"] {
    tab.click(choice)
    expect tab.texts(css(".fate, .otherwise, .way-out, .without-rush p")) == [
      "Cleared after 52m",
      "With “Hills first” it takes 47m.",
      "Way out after 2h 02m",
      "Without this rush, it's cleared after 2h 41m, with a way out after 2h 41m.",
    ]
  }
}

test "so do the hold-ups" {
  set_time_limit(120s)
  tab = open_busy_day()
  tab.click("Hold-ups")
  expect hold_up_rows(tab).size == 6
  expect hold_up_rows(tab)[..3] == [
    "Fox Run Parkway #4, Fox Run, 2h 02m, 168, 1h 10m",
    "Hospital Drive #2, Millbrook, 14m, 130, 9m",
    "Quarry Hill #2, Highledge, 2h 02m, 100, 1h 01m",
  ]
  expect listed(tab, ".hold-ups tbody tr:nth-child(-n+3) td:has(.badge) :is(.link, .badge)")
    == "Hospital Drive #2, hospital"
}

test "so does the search" {
  set_time_limit(10m)
  tab = open_busy_day()
  wait_for_a_way_out(tab)
  tab.click("Find fairest")
  finish_search(tab)
  expect listed(tab, ".caption b") == "2, 2, 5, 5, 5, 2 tons"
  expect tab.has_text(css(".toast"), "wait within 2h 17m. That leaves out 14 homes")
  expect waits(tab) == "1h 21m, 1h 17m, 2h 16m, 1h 53m, 2h 17m, 2h 12m, 39m"
}
