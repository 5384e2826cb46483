import test_tabs { BrowserTab, css, open_tab }
import ./county/shelf { max_name_length }
import ./views/acting { rush, save_as, set_weights }
import ./views/reading { listed, opening_waits, policy_row, stretch, waits }

with test_tabs

test "the example in README.md runs as shown" {
  tab = open_tab("/")
  tab.click(css(".presets button", text: "Homes first"))
  tab.type("Compared with", "Even-handed")
  expect listed(tab, ".verdict") == "4 villages wait longer. Crow Hollow loses the most, at 2h 03m."
  expect waits(tab) == "1h 38m, 1h 34m, 56m, 3h 31m, 1h 22m, 1h 00m, 2h 54m"
  expect listed(tab, ".waits .change") == "−56m, +35m, −1h 20m, +1h 21m, +8m, −2h 44m, +2h 03m"
  expect policy_row(tab, "Even-handed") == "{opening_waits}, 2h 12m"
  expect policy_row(tab, "Homes first") == "{waits(tab)}, 1h 21m"
}

test "only the balance of the weights matters, as the page says" {
  tab = open_tab("/")
  tab.click("How it works")
  expect tab.has_text(css(".method"), "2, 2, 2, 2 is the same policy as 5, 5, 5, 5")
  at_five = waits(tab)
  set_weights(tab, 2, 2, 2, 2)
  expect waits(tab) == at_five
}

test "How it works explains the way out, the choice and the hold-ups" {
  tab = open_tab("/")
  tab.click("How it works")
  for words in ["has a way out from", "“Wait until” changes no plan", "Its hold-up is"] {
    expect tab.has_text(css(".method"), words)
  }
}

test "the page explains rushes wherever it says how plows choose" {
  tab = open_tab("/")
  expect tab.has_text(css(".report"), "the same fleet, closures and rushes.")
  tab.click("How it works")
  for words in ["A rush jumps the queue", "from 0 to 1,440.", "access is still claimed first"] {
    expect tab.has_text(css(".method"), words)
  }

  expect tab.has_text(css(".method"), "times that you'd get by canceling just that rush")
  set_weights(tab, 0, 0, 0, 0)
  expect tab.has_text(css(".controls"), "after the hospital roads each plow takes")
  rush(tab, "Kit Court", 30)
  expect tab.has_text(
    css(".controls"),
    "hospital roads and any rushes that are due, each plow takes",
  )
}

test "every report fits a phone, and a stretch's story comes right under the map" {
  set_time_limit(120s)
  tab = open_tab("/")
  tab.resize(360, 740)
  tab.click(each("Own road is cleared", "There's a way out"))
  expect not tab.overflows_horizontally(css(".map"))
    and not tab.overflows_horizontally(css(".who-waits"))
  for report in tab.texts(css("[role=tab]")) {
    tab.click(report)
    expect not tab.overflows_horizontally(css("html"))
  }

  tab.click(stretch("School Road #2"))
  expect tab.bounding_box(css(".inspector")).y < tab.bounding_box(css(".controls")).y
}

test "a card that's opened from a table has the choice of wait in sight" {
  set_time_limit(120s)
  (tab, (width, height)) = (open_tab("/"), each((360, 740), (740, 360), (900, 700), (1440, 700)))
  tab.resize(width, height)
  tab.click("Hold-ups")
  tab.press_in("Ledge Road #3", "enter")
  for part in [".wait-until", ".inspector h2"] {
    box = tab.bounding_box(css(part))
    expect 0.0 <= box.y and box.y + box.height <= F64(height)
  }
}

// Each column's part of the open report's table.
fn column_shares(tab: BrowserTab) -> List<F64> {
  whole = tab.bounding_box(css(".report table")).width
  List.filled_by(
    tab.count(css(".report thead th")),
    at => tab.bounding_box(css(".report thead th:nth-child({at + 1})")).width / whole,
  )
}

test "in a wide window, every table shares its spare room among its columns" {
  set_time_limit(120s)
  tab = open_tab("/")
  tab.click(each("Compare policies", "Plowing order", "Unreachable (2)", "Hold-ups"))
  tab.resize(800, 900)
  snug = column_shares(tab)
  for width in [1200, 1440, 1920] {
    tab.resize(width, 900)
    for at, share in column_shares(tab) { expect share < 1.5 * snug[at] }
  }
}

test "Undo is on the screen, however long the deleted policy's name was" {
  (tab, name) = (open_tab("/"), "JANUARY_STORM_SCHOOL_BUSES_BEFORE_HILLS")
  tab.resize(360, 740)
  save_as(tab, name)
  tab.click("Delete {name}")
  undo = tab.bounding_box("Undo")
  expect undo.x + undo.width <= 360.0
}

test "the widest name fits wherever it's shown" {
  set_time_limit(120s)
  (tab, name, width) = (open_tab("/"), "W".repeat(max_name_length), each(360, 800, 1400))
  tab.resize(width, 740)
  save_as(tab, name)
  expect not tab.overflows_horizontally(css(".toast"))
  tab.click("Dismiss")
  tab.type("Compared with", name)
  for part in ["html", ".who-waits", ".map", ".reports"] {
    expect not tab.overflows_horizontally(css(part))
  }

  tab.click(stretch("School Road #2"))
  expect not tab.overflows_horizontally(css(".inspector"))
  tab.click("Delete {name}")
  expect not tab.overflows_horizontally(css(".toast"))
}

test "random clicking and typing doesn't break the page" {
  set_time_limit(8m)
  open_tab("/").run_random_steps(80)
}
