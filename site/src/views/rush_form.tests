import test_tabs { BrowserTab, css, open_tab }
import ./acting { open_at, rush, set_weights, wait_for_a_way_out }
import ./reading { listed, stretch, totals, waits }

with test_tabs

const field = "Minute of the call"

// What the open card says of the clearing, and why.
fn story(tab: BrowserTab) -> Text { listed(tab, ".fate, .reason") }

// Closes any card, and reads the totals, the waits and the comparison.
fn all_results(tab: BrowserTab) -> Text {
  tab.press("escape")
  tab.click("Compare policies")
  listed(tab, ".totals, .who-waits, .comparison")
}

// The same for just the weights that are on the sliders.
fn own_results(tab: BrowserTab) -> Text {
  tab.press("escape")
  listed(tab, ".totals, .waits :is(.minutes, .details), .comparison tbody tr:first-child .time")
}

fn first_rows(tab: BrowserTab, count: Int) -> List<Text> {
  tab.click("Plowing order")
  tab.type("Rows per page", "50")
  tab.texts(css(".order tbody tr"))[..count]
}

test "rushing Mill Street #3 lets Crow Hollow out, and canceling puts everything back" {
  set_time_limit(120s)
  tab = open_tab("/")
  (before, rows) = (all_results(tab), first_rows(tab, 34))
  rush(tab, "Mill Street #3", 45)
  expect first_rows(tab, 34) == rows
  expect story(tab).starts_with(
    "Cleared after 1h 01m, It's number 35 of 139. Plow 2 claims it at 46m, because it's rushed."
  )
  expect listed(tab, ".standing") == "Rushed from minute 45."
  expect totals(tab) == "18m, 2h 02m, 4h 27m, 7"

  tab.click(stretch("Gully Road #2"))
  expect listed(tab, ".way-out") == "Way out after 1h 01m"
  tab.press("escape")
  expect waits(tab) == "2h 01m, 1h 28m, 2h 01m, 2h 32m, 1h 21m, 3h 51m, 45m"
  wait_for_a_way_out(tab)
  expect listed(tab, "[data-village=crow_hollow] .minutes") == "1h 12m"

  tab.click(stretch("Mill Street #3"))
  tab.click("Cancel the rush")
  tab.press("escape")
  expect listed(tab, "[data-village=crow_hollow] .minutes") == "3h 11m"
  tab.click("Own road is cleared")
  expect all_results(tab) == before
}

test "a rush counts from its minute exactly, and a bad minute changes nothing" {
  tab = open_tab("/")
  rush(tab, "Kit Court", 116)
  expect story(tab).starts_with(
    "Cleared after 2h 15m, It's number 69 of 139. Plow 2 claims it at 1h 56m, because it's rushed."
  )

  tab.type(field, "117")
  tab.click("Change the minute")
  later = story(tab)
  expect later.starts_with("Cleared after 2h 19m, It's number 71 of 139. Plow 1 claims it")
  for typed in ["1441", "-1", "−1", "2.5", ""] {
    tab.type(field, typed)
    expect listed(tab, ".rush [role=alert]") == ""
    tab.click("Change the minute")
    expect listed(tab, ".rush [role=alert]")
      == "The minute has to be a whole number from 0 to 1,440."
    expect story(tab) == later and listed(tab, ".standing") == "Rushed from minute 117."
  }
}

test "a plow fetches salt for a rush, and takes one that's worth no points" {
  tab = open_tab("/")
  rush(tab, "Tower Road", 60)
  expect story(tab).starts_with(
    "Cleared after 1h 40m, It's number 45 of 139. Plow 3 claims it at 1h 01m, because it's rushed."
  )
  expect story(tab).ends_with("counting a trip for salt.")

  set_weights(tab, 10, 0, 0, 0)
  expect listed(tab, ".sum b") == "0"
  expect story(tab).starts_with("Cleared after 1h 17m, It's number 34 of 139.")
  expect story(tab).contains("claims it at 1h 01m, because it's rushed.")
}

test "a rush changes nothing if it comes too late, or until the stretch can be reached" {
  tab = open_tab("/")
  before = own_results(tab)
  rush(tab, "Gully Road #2", 33)
  expect story(tab).contains("It's number 25 of 139.") and not story(tab).contains("rush")
  expect listed(tab, ".standing")
    == "Rushed from minute 33. With these weights, it's claimed before then."
  expect own_results(tab) == before

  // Traffic first gets to Gully Road #2 much later, so it does feel that rush.
  all_before = all_results(tab)
  expect tab.has_text(css(".verdict"), "Millbrook loses the most, at 1h 14m.")
  rush(tab, "Camp Road #2", 45)
  expect listed(tab, ".fate, .standing")
    == "Unreachable, Rushed from minute 45. That's kept in case roads reopen."
  expect all_results(tab) == all_before

  tab.click(stretch("Camp Road #1"))
  tab.click("Reopen this stretch")
  tab.click(stretch("Camp Road #2"))
  expect story(tab).starts_with("Cleared after 1h 04m, It's number 35 of 141.")
}

test "a rush waits for hospital access, and a rushed hospital stretch goes first of all" {
  tab = open_tab("/")
  rush(tab, "Tower Road", 0)
  expect story(tab).contains("It's number 8 of 139.") and totals(tab).starts_with("18m,")
  rush(tab, "Hospital Drive #2", 0)
  expect story(tab).contains(
    "It's number 1 of 139. Plow 1 claims it at 0m, because it's rushed, and hospital access goes first."
  )
}

test "each card starts at its own rush or at 0, whatever was typed on the last" {
  tab = open_tab("/")
  rush(tab, "Kit Court", 1440)
  tab.click(stretch("Tower Road"))
  expect tab.value(field) == "0"
  tab.type(field, "soon")
  tab.click("Rush this stretch")
  expect tab.count(css(".rush [role=alert]")) == 1 and tab.count(css(".standing")) == 0

  for (name, minute) in [("Pine Point", "0"), ("Kit Court", "1440")] {
    tab.click(stretch(name))
    expect tab.value(field) == minute and tab.count(css(".rush [role=alert]")) == 0
  }
}

test "a stretch is rushed and its rush canceled with the keyboard alone" {
  tab = open_tab("/")
  tab.click("Hold-ups")
  tab.press_in("Mill Street #3", "enter")
  for _ in 0..2 { tab.press("tab") }
  expect tab.is_focused(field)
  tab.type(field, "45")
  tab.press("enter")
  expect listed(tab, ".fate") == "Cleared after 1h 01m" and tab.is_focused(field)

  for key in ["tab", "tab", "enter"] { tab.press(key) }
  expect listed(tab, ".fate") == "Cleared after 3h 09m"
  expect tab.is_focused("Rush this stretch") and tab.value(field) == "0"
  tab.press("escape")
  expect tab.is_focused("Mill Street #3")
}

test "it works by touch, and fits a phone" {
  set_time_limit(120s)
  tab = open_at(each(320, 390), :finger, height: 740)
  tab.click("Plowing order")
  tab.tap("Hospital Drive #2")
  for (typed, button) in [("1,440", "Rush this stretch"), ("1441", "Change the minute")] {
    tab.type(field, typed)
    tab.tap(button)
    (input, beside) = (tab.bounding_box(field), tab.bounding_box("Change the minute"))
    expect input.x + input.width <= beside.x and (input.y - beside.y).abs() < 4.0
    for part in ["html", ".map", ".inspector", ".order"] {
      expect not tab.overflows_horizontally(css(part))
    }
  }

  expect tab.has_text(css(".standing"), "Rushed from minute 1,440.")
  tab.tap(each("Cancel the rush", "Cancel all rushes"))
  expect tab.count(css(".rushed, .rush [role=alert]")) == 0
}
