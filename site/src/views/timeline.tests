import test_tabs { css, open_tab, wait }
import ./reading { listed }

with test_tabs

test "the slider shows just what has been cleared by then" {
  tab = open_tab("/")
  expect listed(tab, ".clock") == "4h 42m · 139 of 141 clear"
  expect tab.count(css(".plow, .snowed-in")) == 0

  tab.type("Time into the shift", "0")
  expect tab.count(css(".snowed-in")) == 139
  expect tab.count(css(".plow[transform='translate(352.0 228.0)'] [stroke-dasharray='100 100']"))
    == 3

  tab.type("Time into the shift", "60")
  expect listed(tab, ".clock") == "1h 00m · 41 of 141 clear"
  expect tab.count(css(".snowed-in")) == 98
}

test "a replay can be paused, goes on from there, and stops at the end" {
  tab = open_tab("/")
  tab.set_frame_rate(4)
  tab.click("Watch the plows")
  wait(10s)
  tab.click("Pause")

  // A quarter of the replay is a quarter of 282 minutes, less a frame or two.
  paused_at = tab.value("Time into the shift")
  expect paused_at.to_int() is some(66..=71)
  wait(5s)
  expect tab.value("Time into the shift") == paused_at

  tab.click("Watch the plows")
  wait(32s)
  expect listed(tab, ".clock") == "4h 42m · 139 of 141 clear" and tab.is_visible("Watch the plows")
}

test "the timeline keeps within a shift that gets shorter or longer" {
  tab = open_tab("/")
  tab.type("Time into the shift", "250")
  tab.click("Watch the plows")
  tab.type("Plows", "8")
  wait(1s)
  expect listed(tab, ".clock") == "2h 11m · 139 of 141 clear" and tab.is_visible("Watch the plows")

  tab.type("Plows", "1")
  expect tab.value("Time into the shift") == "772"
}

test "a plow leaves a trail and uses salt only while its blade is down" {
  tab = open_tab("/")
  tab.type("Time into the shift", "3")

  // Plow 1 began Main Street #1 after 160 seconds, and the others are still on their way.
  expect tab.count(css(".trail")) == 1 and tab.count(css(".trail[d^='M360.0 335.0']")) == 1
  expect tab.count(css(".plow [stroke-dasharray='99 100']")) == 1
  expect tab.count(css(".plow [stroke-dasharray='100 100']")) == 2
}
