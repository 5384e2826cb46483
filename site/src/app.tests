import test_tabs { css, open_tab }
import ./views/reading { set_weights, waits }

with test_tabs

test "only the balance of the weights matters, as the page says" {
  tab = open_tab("/")
  tab.click("How it works")
  expect tab.has_text(css(".method"), "2, 2, 2, 2 is the same policy as 5, 5, 5, 5")
  at_five = waits(tab)
  set_weights(tab, 2, 2, 2, 2)
  expect waits(tab) == at_five
}
