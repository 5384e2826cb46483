import test_tabs { css, open_tab }
import ../county/closures { yard_exits }
import ./acting { close, wait_for_a_way_out }
import ./reading { listed, opening_waits, policy_row, stretch, totals, waits }

with test_tabs

test "the page opens on own roads, and goes back to them at a reload" {
  tab = open_tab("/")
  expect tab.is_checked("Own road is cleared") and not tab.is_checked("There's a way out")
  wait_for_a_way_out(tab)
  expect tab.is_checked("There's a way out") and not tab.is_checked("Own road is cleared")
  expect waits(tab) == "2h 35m, 1h 00m, 2h 17m, 2h 11m, 1h 15m, 4h 02m, 3h 11m"
  expect totals(tab) == "18m, 2h 21m, 4h 42m, 7" and listed(tab, ".totals .cut-off") == "6 cut off"

  tab.reload()
  expect tab.is_checked("Own road is cleared")
  expect waits(tab) == opening_waits
}

test "the choice is made by keyboard, and while a card is open" {
  tab = open_tab("/")
  tab.click(stretch("Gully Road #2"))
  tab.press_in("Own road is cleared", "down")
  expect totals(tab) == "18m, 2h 21m, 4h 42m, 7" and listed(tab, ".inspector h2") == "Gully Road #2"
}

test "each report of waits says which it shows" {
  tab = open_tab("/")
  (choice, phrase) = each(
    ("Own road is cleared", "until own road is cleared"),
    ("There's a way out", "until there's a way out"),
  )
  tab.click(choice)
  for part in [".who-waits", ".totals", ".report"] { expect tab.has_text(css(part), phrase) }
  tab.click("Who pays for what")
  expect tab.has_text(css(".report"), phrase)
}

test "the comparison, its stars and the trade-offs follow the choice" {
  tab = open_tab("/")
  star = ".comparison tr:has(td:nth-child(7) .shortest)"
  expect listed(tab, "{star} .policy-name") == "Homes first"
  wait_for_a_way_out(tab)
  expect policy_row(tab, "Homes first")
    == "1h 45m, 1h 34m, 1h 50m, 3h 31m, 1h 23m, 3h 38m, 2h 54m, 2h 02m"
  expect listed(tab, "{star} :is(.policy-name, td:nth-child(7) .time)") == "Hills first, 3h 12m"

  tab.click("Who pays for what")
  crow_hollow = ".chart[data-factor=hills] li:nth-child(7) .change"
  expect listed(tab, crow_hollow) == "+13m"
  tab.click("Own road is cleared")
  expect listed(tab, crow_hollow) == "−2h 04m"
}

test "the plowing order doesn't follow it" {
  tab = open_tab("/")
  tab.click("Plowing order")
  before = listed(tab, ".order td, .order [data-band='0']")
  wait_for_a_way_out(tab)
  expect listed(tab, ".order td, .order [data-band='0']") == before
}

test "a village that never gets a way out is cut off" {
  tab = open_tab("/")
  tab.click("Homes first")
  wait_for_a_way_out(tab)
  close(tab, ["Lake Road #1", "Sawmill Road #2"])
  expect waits(tab) == "1h 17m, 1h 16m, 1h 18m, 2h 41m, 1h 14m, cut off, 2h 14m"
  expect tab.count(css(".last-home")) == 6
    and listed(tab, "[data-village=loon_lake] .last-home") == ""
  expect tab.texts(css(".totals > div"))[1]
    == "Average home waits 1h 24m 203 cut off until there's a way out"
}

test "if no plow can reach the door, every home is cut off, and that's the reason given" {
  tab = open_tab("/")
  reason = "No plow can reach the hospital's door, so no home has a way out."
  close(tab, ["Hospital Drive #2"])
  wait_for_a_way_out(tab)
  expect totals(tab) == "blocked, cut off, 4h 16m, 6"
  expect listed(tab, ".totals .cut-off") == "2,578 cut off"
  expect listed(tab, ".verdict") == reason and tab.has_text(css(".left-out"), reason)
  tab.click("Who pays for what")
  expect tab.texts(css(".chart .note")) == List<Text>.filled(4, reason)

  tab.click("Own road is cleared")
  expect totals(tab) == "blocked, 2h 11m, 4h 16m, 6" and not tab.has_text(css("main"), reason)
}

test "with the yard shut in too, the door is still the reason, but for the plowing order" {
  tab = open_tab("/")
  reason = "No plow can reach the hospital's door, so no home has a way out."
  close(tab, yard_exits)
  wait_for_a_way_out(tab)
  expect listed(tab, ".verdict") == reason and tab.is_disabled("Watch the plows")
  tab.click("Hold-ups")
  expect tab.has_text(css(".hold-ups"), reason)
  tab.click("Plowing order")
  expect tab.has_text(css(".order"), "No plow can leave the yard.")
}
