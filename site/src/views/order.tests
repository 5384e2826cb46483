import test_tabs { css, open_tab }
import ./reading { listed }

with test_tabs

test "the order begins with the seven hospital stretches" {
  tab = open_tab("/")
  tab.click("Plowing order")
  expect tab.texts(css(".order .link"))[..9] == [
    "Main Street #1", "Route 9 East #1", "Main Street #2", "Main Street #3", "Route 9 East #2",
    "Hospital Drive #1", "Hospital Drive #2", "Hollow Road #1", "Turnpike #1",
  ]
  expect tab.count(css(".order .badge")) == 7
  expect listed(tab, ".order tbody tr:nth-child(8) td")
    == "8, Hollow Road #1, Crow Hollow, Plow 1, 458.8, 12m, 16m"
}

test "a caller's road can be found by name, and asked about" {
  tab = open_tab("/")
  tab.click("Plowing order")
  tab.type(css("input[type=search]"), "kit court")
  expect listed(tab, ".order .swatch") == "2h 32m"
  tab.click("Kit Court")
  expect listed(tab, ".inspector h2") == "Kit Court" and tab.is_focused(css(".inspector"))
}

test "a stretch can be closed and reopened with the keyboard alone" {
  tab = open_tab("/")
  tab.press_in("Compare policies", "right")
  tab.press("right")
  tab.press_in("Turnpike #1", "enter")
  tab.press_in("Mark as closed", "enter")
  expect listed(tab, ".fate") == "Unreachable"
  tab.press("enter")
  expect listed(tab, ".fate") == "Cleared after 15m"
}

test "there's no wide gap before Cleared" {
  tab = open_tab("/")
  tab.resize(1440, 900)
  tab.click("Plowing order")
  (claimed, cleared) =
    (tab.bounding_box("Claimed"), tab.bounding_box(css(".order tbody tr:first-child .swatch")))
  expect cleared.x - (claimed.x + claimed.width) < 100.0
}
