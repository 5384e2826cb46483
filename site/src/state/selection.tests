import test_tabs { css, open_tab }

with test_tabs

test "closing a card returns the focus to its name, or to the report's tab if that has gone" {
  tab = open_tab("/")
  tab.click("Plowing order")
  tab.press_in("Turnpike #1", "enter")
  tab.press("escape")
  expect tab.is_focused("Turnpike #1")

  tab.click("Unreachable (2)")
  tab.press_in("Camp Road #1", "enter")
  tab.press_in("Reopen this stretch", "enter")
  tab.press("escape")
  expect tab.is_focused("Unreachable (0)")
}
