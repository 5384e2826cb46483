import test_tabs { css, open_tab }
import ./reading { close, listed }

with test_tabs

test "every stretch that isn't cleared is listed, with the cause" {
  tab = open_tab("/")
  close(tab, ["Tower Road"])
  tab.click("Unreachable (3)")
  expect listed(tab, ".tally") == "Of 141 stretches: 138 cleared, 3 unreachable."
  expect listed(tab, ".stranded tbody td")
    == "Tower Road, Highledge, Closed, 3, "
      + "Camp Road #1, Loon Lake, Closed, 3, "
      + "Camp Road #2, Loon Lake, Cut off from the yard, 3"
}

test "reopening every road empties the list" {
  tab = open_tab("/")
  tab.click("Unreachable (2)")
  tab.click("Reopen every road")
  expect listed(tab, ".tally") == "Of 141 stretches: 141 cleared, 0 unreachable."
  expect tab.has_text(css(".stranded"), "Every road is open.")
  expect tab.is_disabled("Reopen every road")
}
