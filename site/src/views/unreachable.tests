import test_tabs { css, open_tab }
import ./acting { close, rush, show_unreachable }
import ./reading { hold_up_rows, listed }

with test_tabs

test "every stretch that isn't cleared is listed, with the cause" {
  tab = open_tab("/")
  close(tab, ["Tower Road"])
  tab.click("Unreachable (3)")
  expect listed(tab, ".tally") == "Of 141 stretches: 138 cleared, 3 unreachable."
  expect listed(tab, ".stranded tbody td")
    == "Tower Road, Highledge, Closed, 3, "
      + "Camp Road #1, Loon Lake, Closed, 3, "
      + "Camp Road #2, Loon Lake, Cut off from the yard, 3"
}

test "reopening every road empties the list" {
  tab = open_tab("/")
  tab.click("Unreachable (2)")
  tab.click("Reopen every road")
  expect listed(tab, ".tally") == "Of 141 stretches: 141 cleared, 0 unreachable."
  expect tab.has_text(css(".stranded"), "Every road is open.")
  expect tab.is_disabled("Reopen every road")
}

test "a wait of five minutes isn't shown without the homes that it leaves out" {
  tab = open_tab("/")
  close(tab, ["Depot Street #1", "North Street #1", "Ledge Road #2"])

  // Only the 7 homes on Ledge Road #1 see a plow, of Highledge's 122 and the county's 2,578.
  expect tab.texts(css(".totals > div"))[1]
    == "Average home waits 5m 2,571 cut off until own road is cleared"
  expect tab.has_text(css(".report"), "115 in Highledge")
}

test "a rush that changes nothing is still marked, here and in Hold-ups" {
  tab = open_tab("/")
  rush(tab, "Camp Road #2", 45)
  rush(tab, "Mill Street #3", 1440)
  show_unreachable(tab)
  expect listed(tab, ".stranded :is(.link, .badge)") == "Camp Road #1, Camp Road #2, rushed"
  tab.click("Hold-ups")
  expect hold_up_rows(tab)[0] == "Mill Street #3, Millbrook, 3h 09m, 129, 2h 53m"
  expect listed(tab, ".hold-ups tbody tr:first-child .badge") == "rushed"
}
