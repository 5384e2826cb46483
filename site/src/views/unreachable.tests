import test_tabs { css, open_tab }
import ./acting { close }
import ./reading { listed }

with test_tabs

test "every stretch that isn't cleared is listed, with the cause" {
  tab = open_tab("/")
  close(tab, ["Tower Road"])
  tab.click("Unreachable (3)")
  expect listed(tab, ".tally") == "Of 141 stretches: 138 cleared, 3 unreachable."
  expect listed(tab, ".stranded tbody td")
    == "Tower Road, Highledge, Closed, 3, "
      + "Camp Road #1, Loon Lake, Closed, 3, "
      + "Camp Road #2, Loon Lake, Cut off from the yard, 3"
}

test "reopening every road empties the list" {
  tab = open_tab("/")
  tab.click("Unreachable (2)")
  tab.click("Reopen every road")
  expect listed(tab, ".tally") == "Of 141 stretches: 141 cleared, 0 unreachable."
  expect tab.has_text(css(".stranded"), "Every road is open.")
  expect tab.is_disabled("Reopen every road")
}

test "a wait of five minutes isn't shown without the homes that it leaves out" {
  tab = open_tab("/")
  close(tab, ["Depot Street #1", "North Street #1", "Ledge Road #2"])

  // Only the 7 homes on Ledge Road #1 see a plow, of Highledge's 122 and the county's 2,578.
  expect tab.texts(css(".totals > div"))[1]
    == "Average home waits 5m 2,571 cut off until own road is cleared"
  expect tab.has_text(css(".report"), "115 in Highledge")
}
