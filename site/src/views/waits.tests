import test_tabs { css, open_tab }
import ./acting { wait_for_a_way_out }
import ./reading { listed, waits }

with test_tabs

test "the waits are measured against Traffic first to begin with" {
  tab = open_tab("/")
  expect listed(tab, ".waits .change") == "+1h 01m, +35m, −8m, −23m, −1h 27m, −14m, −2h 17m"
  expect listed(tab, ".waits .change.longer") == "+1h 01m, +35m"
  expect listed(tab, ".verdict") == "2 villages wait longer. Millbrook loses the most, at 1h 01m."

  // The longest wait is under four hours, and Millbrook's are 154 and 93 minutes.
  expect tab.count(css("[data-village=millbrook] .longer .bar[style*='64%']")) == 1
  expect tab.count(css("[data-village=millbrook] .tick[style*='38%']")) == 1
}

test "a preset moves the sliders, and stays pressed until one is moved again" {
  tab = open_tab("/")
  tab.click("Homes first")
  expect (tab.value("Traffic"), tab.value("Homes")) == ("1", "10")
  expect waits(tab) == "1h 38m, 1h 34m, 56m, 3h 31m, 1h 22m, 1h 00m, 2h 54m"
  expect listed(tab, ".presets [aria-pressed=true]") == "Homes first"
  tab.type("Traffic", "2")
  expect listed(tab, ".presets [aria-pressed=true]") == ""
}

test "another baseline gives other differences" {
  tab = open_tab("/")
  tab.type("Compared with", "Hills first")
  expect listed(tab, ".waits .change") == "same, −1h 17m, −1h 15m, +1h 12m, −58m, +37m, +4m"
}

test "the baseline gets the same fleet, so a policy never differs from itself" {
  tab = open_tab("/")
  tab.click(css(".presets button", text: "Traffic first"))
  tab.type("Plows", "1")
  expect tab.texts(css(".waits .change")) == List.filled(7, "same")
  expect listed(tab, ".verdict") == "No village waits longer."
}

test "each village shows when its last home's chosen wait ends" {
  tab = open_tab("/")
  expect listed(tab, ".last-home b") == "3h 20m, 3h 48m, 3h 19m, 3h 49m, 3h 30m, 4h 42m, 3h 30m"

  tab.click("Buses first")
  barley_flats = "[data-village=barley_flats] :is(.minutes, .last-home)"
  expect listed(tab, barley_flats) == "33m, last home 52m"
  wait_for_a_way_out(tab)
  expect listed(tab, barley_flats) == "1h 05m, last home 1h 06m"
}
