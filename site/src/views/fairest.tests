import test_tabs { becomes_true, css, open_tab, wait }
import ../county/closures { yard_exits }
import ./acting { close, finish_search, rush, set_weights, wait_for_a_way_out }
import ./reading { listed, opening_waits, policy_row, stretch, waits }

with test_tabs

const none_is_fairer =
  "No setting of the sliders is fairer than yours. Waits are until own road is cleared."

test "the search finds the fairest of all settings, and a second leaves it alone" {
  set_time_limit(10m)
  tab = open_tab("/")
  tab.click(css(".fairest"))
  tab.click(css(".fairest"))
  finish_search(tab)
  expect listed(tab, ".caption b") == "1, 1, 9, 5, 3, 4 tons"
  expect waits(tab) == "2h 04m, 1h 49m, 1h 36m, 2h 14m, 1h 46m, 1h 35m, 1h 02m"
  expect tab.count(css(".toast")) == 1 and tab.has_text(css(".toast"), "within 2h 14m.")

  tab.click("Find fairest")
  finish_search(tab)
  expect listed(tab, ".caption b") == "1, 1, 9, 5, 3, 4 tons"
  expect tab.is_visible(none_is_fairer)
}

test "of two settings with the same longest wait, the county's average decides" {
  set_time_limit(5m)
  tab = open_tab("/")
  tab.type("Plows", "5")
  tab.type("Salt in a load", "6")
  close(tab, ["Hospital Drive #1"])
  set_weights(tab, 3, 1, 6, 6)
  expect tab.is_visible("1h 19m") and tab.texts(css(".totals dt + dd"))[1] == "1h 07m"

  tab.click("Find fairest")
  finish_search(tab)
  expect listed(tab, ".caption b") == "1, 1, 10, 3, 5, 6 tons"
  expect tab.has_text(css(".toast"), "within 1h 19m.")
  expect tab.texts(css(".totals dt + dd"))[1] == "45m"
}

test "where every setting ties, the sliders stay" {
  set_time_limit(5m)
  tab = open_tab("/")
  close(tab, yard_exits)
  tab.click("Find fairest")
  finish_search(tab)
  expect listed(tab, ".caption b") == "5, 5, 5, 5, 3, 4 tons"
  expect tab.is_visible(none_is_fairer)
}

test "the search shows its progress, and goes on while the page is used" {
  set_time_limit(120s)
  tab = open_tab("/")
  tab.click("Find fairest")
  expect listed(tab, ".fairest") == "Trying… 0%"
  tab.click("How it works")
  tab.click(stretch("School Road #2"))
  expect listed(tab, ".inspector h2") == "School Road #2"
  expect becomes_true(1s, () => listed(tab, ".fairest") == "Trying… 9%")
}

test "moving a slider during the search calls it off" {
  set_time_limit(120s)
  tab = open_tab("/")
  for slider in ["Traffic", "Plows", "Salt in a load"] {
    tab.click("Find fairest")
    wait(100ms)
    expect not tab.is_visible("Find fairest")
    tab.type(slider, "7")
    wait(2s)
  }

  expect listed(tab, ".caption b") == "7, 5, 5, 5, 7, 7 tons"
}

test "so does closing a road" {
  set_time_limit(120s)
  tab = open_tab("/")
  tab.click("Find fairest")
  close(tab, ["Tower Road"])
  wait(2s)
  expect listed(tab, ".caption b") == "5, 5, 5, 5, 3, 4 tons"
  expect tab.is_visible("Find fairest") and tab.count(css(".toast")) == 0
}

test "a slider or a closure that's put straight back doesn't call it off" {
  set_time_limit(10m)
  tab = open_tab("/")
  tab.click(stretch("Tower Road"))
  tab.click("Find fairest")
  for (slider, notch) in [("Traffic", "5"), ("Plows", "3"), ("Salt in a load", "4")] {
    tab.type(slider, "7")
    tab.type(slider, notch)
  }

  tab.click("Mark as closed")
  tab.click("Reopen this stretch")
  expect not tab.is_visible("Find fairest")
  finish_search(tab)
  expect listed(tab, ".caption b") == "1, 1, 9, 5, 3, 4 tons"
}

test "the search promises no wait to a village that's cut off" {
  set_time_limit(5m)
  tab = open_tab("/")
  close(tab, ["Lake Road #1", "Sawmill Road #2"])
  tab.click("Find fairest")
  finish_search(tab)
  expect tab.has_text(
    css(".toast"),
    "within 1h 43m. That leaves out 203 homes that no plow can reach.",
  )
}

test "the search goes by the chosen wait, and says which" {
  set_time_limit(10m)
  tab = open_tab("/")
  wait_for_a_way_out(tab)
  tab.click("Find fairest")
  finish_search(tab)
  expect listed(tab, ".caption b") == "3, 5, 10, 8, 3, 4 tons"
  expect waits(tab) == "2h 01m, 1h 40m, 2h 24m, 2h 12m, 2h 28m, 1h 13m, 1h 19m"
  expect tab.is_visible(
    "The fairest of all 14,641 settings keeps every village's wait within 2h 28m. "
      + "That leaves out 6 homes that no plow can reach. Waits are until there's a way out."
  )

  tab.click("Dismiss")
  tab.click("Own road is cleared")
  tab.click("Find fairest")
  finish_search(tab)
  expect listed(tab, ".caption b") == "1, 1, 9, 5, 3, 4 tons"
  expect tab.has_text(css(".toast"), "Waits are until own road is cleared.")
}

test "changing the choice calls it off, even if it's changed straight back" {
  set_time_limit(120s)
  tab = open_tab("/")
  tab.click("Find fairest")
  wait(100ms)
  expect not tab.is_visible("Find fairest")
  wait_for_a_way_out(tab)
  if each(false, true) { tab.click("Own road is cleared") }
  expect tab.is_visible("Find fairest")
  wait(1m)
  expect listed(tab, ".caption b") == "5, 5, 5, 5, 3, 4 tons" and tab.count(css(".toast")) == 0
}

test "if no home has a way out, the sliders stay, and the message says why" {
  set_time_limit(5m)
  tab = open_tab("/")
  close(tab, ["Hospital Drive #2"])
  wait_for_a_way_out(tab)
  tab.click("Find fairest")
  finish_search(tab)
  expect listed(tab, ".caption b") == "5, 5, 5, 5, 3, 4 tons"
  expect tab.has_text(css(".toast"), "fairer than yours. No plow can reach the hospital's door")
}

test "every policy and the search go by the rushes, which a reload forgets" {
  set_time_limit(10m)
  tab = open_tab("/")
  rush(tab, "Mill Street #3", 45)
  expect policy_row(tab, "Traffic first")
    == "1h 28m, 24m, 3h 06m, 3h 11m, 2h 28m, 3h 48m, 1h 58m, 2h 37m"
  wait_for_a_way_out(tab)
  tab.click("Find fairest")

  // Neither of these changes a rush, so the search goes on.
  for typed in ["1441", "45"] {
    tab.type("Minute of the call", typed)
    tab.click("Change the minute")
  }

  finish_search(tab)
  expect listed(tab, ".caption b") == "1, 1, 9, 6, 3, 4 tons"
  expect tab.has_text(css(".toast"), "within 2h 23m.")

  tab.reload()
  expect tab.count(css(".rushed")) == 0
  expect waits(tab) == opening_waits
}

type RushChange = add | move | cancel | cancel_all | cancel_and_redo

test "any change to the rushes calls it off" {
  set_time_limit(120s)
  tab = open_tab("/")
  rush(tab, "Mill Street #3", 45)
  tab.click("Find fairest")
  wait(100ms)
  expect not tab.is_visible("Find fairest")
  match RushChange.all[each(0..RushChange.all.size)] {
    :add => rush(tab, "Kit Court", 1440)
    :move => {
      tab.type("Minute of the call", "46")
      tab.click("Change the minute")
    }
    :cancel => tab.click("Cancel the rush")
    :cancel_all => tab.click("Cancel all rushes")
    :cancel_and_redo => {
      tab.click("Cancel the rush")
      rush(tab, "Mill Street #3", 45)
    }
  }

  expect tab.is_visible("Find fairest")
  wait(1m)
  expect listed(tab, ".caption b") == "5, 5, 5, 5, 3, 4 tons" and tab.count(css(".toast")) == 0
}
