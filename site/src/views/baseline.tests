// The policy that the others are compared with is the one that was chosen.
import test_tabs { open_tab }
import ./reading { listed, save_as }

with test_tabs

test "a new policy doesn't become the baseline by taking a deleted one's name" {
  (one, two) = (open_tab("/"), open_tab("/"))
  from_traffic_first = listed(one, ".waits .change")
  save_as(one, "Day")
  one.type("Compared with", "Day")
  two.click("Delete Day")
  expect listed(one, ".waits .change") == from_traffic_first

  two.type("Homes", "0")
  save_as(two, "Day")
  expect listed(one, ".waits .change") == from_traffic_first
}
