import test_tabs { BrowserTab, css, open_tab }
import ./acting { close, set_weights, wait_for_a_way_out }
import ./reading { hold_up_rows, listed }

with test_tabs

fn open_hold_ups() -> BrowserTab {
  tab = open_tab("/")
  tab.click("Hold-ups")
  tab
}

test "under either choice, the stretches that hold up most homes come first" {
  tab = open_hold_ups()
  tab.click(each("Own road is cleared", "There's a way out"))
  expect hold_up_rows(tab) == [
    "Mill Street #3, Millbrook, 3h 09m, 129, 2h 53m",
    "Hospital Drive #2, Millbrook, 18m, 84, 13m",
    "North Shore Road #2, Loon Lake, 4h 17m, 65, 19m",
    "Route 9 West #3, Millbrook, 1h 37m, 53, 17m",
    "School Road #4, Barley Flats, 39m, 15, 12m",
    "Ledge Road #3, Highledge, 1h 56m, 14, 9m",
  ]

  tab.click("Homes first")
  expect hold_up_rows(tab).size == 5
  expect hold_up_rows(tab)[..2] == [
    "Mill Street #2, Millbrook, 1h 50m, 1,344, 1h 30m",
    "Sawmill Road #2, Crow Hollow, 3h 38m, 177, 3h 05m",
  ]
}

test "the list follows the closures" {
  set_time_limit(120s)
  tab = open_hold_ups()
  tab.click("Homes first")
  wait_for_a_way_out(tab)
  close(tab, ["Lake Road #1", "Sawmill Road #2"])
  expect hold_up_rows(tab)[0] == "Church Street #2, Millbrook, 1h 18m, 1,390, 58m"
}

test "a name opens its card and gets the focus back, or the tab does if it has gone" {
  tab = open_hold_ups()
  tab.press_in("Mill Street #3", "enter")
  expect listed(tab, ".inspector h2") == "Mill Street #3"
  tab.press("escape")
  expect tab.is_focused("Mill Street #3")

  tab.press("enter")
  tab.press_in("Mark as closed", "enter")
  tab.press("escape")
  expect tab.is_focused("Hold-ups")
}

test "it's empty if no plow can reach the door, and says so" {
  set_time_limit(120s)
  tab = open_hold_ups()
  close(tab, ["Hospital Drive #2"])
  tab.click(each("Own road is cleared", "There's a way out"))
  expect tab.count(css(".hold-ups .link")) == 0
  expect tab.has_text(css(".hold-ups"), "No plow can reach the hospital's door")
}

test "it's empty for another reason if a plow works outward from the door" {
  set_time_limit(120s)
  tab = open_hold_ups()
  set_weights(tab, 0, 0, 0, 0)
  tab.type("Plows", "1")
  close(tab, [
    "Main Street #1", "Main Street #2", "Hospital Drive #1", "Depot Street #2", "North Street #2",
    "Elm Street #2", "Mill Street #1", "Mill Street #3", "Ledge Road #1",
  ])
  expect tab.count(css(".hold-ups .link")) == 0
  expect tab.has_text(css(".hold-ups"), "Nothing is held up.")
}

test "on a phone, no village's name is split" {
  set_time_limit(120s)
  tab = open_hold_ups()
  tab.resize(each(320, 360, 390, 414), 800)
  tab.click(each("Even-handed", "Homes first"))
  one_line = tab.bounding_box(css(".hold-ups tbody tr:first-child td:nth-child(3)")).height
  for at in 0..hold_up_rows(tab).size {
    village = tab.bounding_box(css(".hold-ups tbody tr:nth-child({at + 1}) td:nth-child(2)"))
    expect village.height == one_line
  }

  expect not tab.overflows_horizontally(css(".hold-ups"))
}
