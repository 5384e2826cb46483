import test_tabs { css, open_tab }
import ./acting { save_as }
import ./reading { listed, opening_waits, policy_names, policy_row }

with test_tabs

test "each policy has a row of waits, with its differences from the baseline" {
  tab = open_tab("/")
  expect listed(tab, ".policy-name")
    == "On the sliders, Traffic first, Buses first, Homes first, Hills first, Even-handed"
  expect policy_row(tab, "On the sliders") == "{opening_waits}, 2h 12m"
  expect policy_row(tab, "Buses first")
    == "2h 27m, 2h 27m, 3h 37m, 2h 54m, 33m, 3h 44m, 1h 29m, 3h 00m"
  expect policy_row(tab, "Buses first", part: ".change")
    == "+54m, +2h 03m, +1h 13m, +21m, −2h 08m, −14m, −1h 39m, +41m"
  expect listed(tab, ".shortest") == "1h 33m, 24m, 33m, 56m, 1h 00m, 1h 21m, 58m, 47m"
}

test "sorting by a village ranks the policies for it" {
  tab = open_tab("/")
  tab.click(css("th button", text: "Barley Flats"))
  expect listed(tab, ".policy-name")
    == "Buses first, On the sliders, Even-handed, Homes first, Hills first, Traffic first"
}

test "choosing a name puts it on the sliders, and every row follows the fleet" {
  tab = open_tab("/")
  tab.click("Use Hills first")
  tab.type("Plows", "5")
  expect tab.value("Steep hills") == "10"
  expect policy_row(tab, "Hills first")
    == "1h 24m, 1h 28m, 2h 20m, 47m, 1h 56m, 2h 12m, 25m, 1h 55m"
  expect policy_row(tab, "On the sliders") == policy_row(tab, "Hills first")
}

test "each row shows its own weights" {
  expect policy_row(open_tab("/"), "Buses first", part: ".weights > span") == "1, 10, 1, 1"
}

test "the table offers pages only once it has more than ten rows" {
  tab = open_tab("/")
  for name in ["One", "Two", "Three", "Four"] { save_as(tab, name) }
  expect policy_names(tab).size == 10 and not tab.is_visible("Rows per page")
  save_as(tab, "Five")
  expect policy_names(tab).size == 11 and tab.is_visible("Rows per page")
}
