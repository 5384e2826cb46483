import test_tabs { open_tab }
import ./reading { close, totals }

with test_tabs

test "with Hospital Drive #1 closed, the way in by Mill Street goes first" {
  tab = open_tab("/")
  close(tab, ["Hospital Drive #1"])
  expect totals(tab) == "20m, 1h 51m, 4h 43m, 6"
}
