import test_tabs { BrowserTab, css, open_tab }
import ../county/closures { yard_exits }
import ../county/county { sections }
import ../drawing/curve { curves }
import ./acting { close, show_unreachable }
import ./reading { listed, stretch, totals, waits }

with test_tabs

const the_seven: List<Text> = [
  "Hospital Drive #1", "Hospital Drive #2", "Main Street #1", "Main Street #2", "Main Street #3",
  "Route 9 East #1", "Route 9 East #2",
]

// The map and the tables mark just the seven and these. All of them fit on a table's first page.
fn expect_detour(tab: BrowserTab, detour: List<Text>) {
  expected = (the_seven + detour).sorted()
  var outlined = List<Text>()
  for id, section in sections {
    if tab.count(css(".hospital-access[d='{curves[id].path()}']")) > 0 {
      outlined.push(section.name)
    }
  }

  expect outlined.sorted() == expected

  show_unreachable(tab)
  unreachable = tab.texts(css(".stranded td:has(.badge) .link"))
  tab.click("Plowing order")
  cleared = tab.texts(css(".order td:has(.badge) .link"))
  expect (cleared + unreachable).sorted() == expected
  expect cleared == tab.texts(css(".order .link"))[..cleared.size]
}

fn hospital_total(tab: BrowserTab) -> Text { listed(tab, ".totals > :first-child dd") }

test "with Hospital Drive #1 closed, the way in by Mill Street goes first" {
  set_time_limit(120s)
  tab = open_tab("/")
  close(tab, ["Hospital Drive #1"])
  expect totals(tab) == "20m, 1h 51m, 4h 43m, 6" and hospital_total(tab) == "20m"
  expect waits(tab) == "1h 42m, 1h 54m, 1h 34m, 2h 53m, 1h 54m, 3h 56m, 1h 12m"
  expect tab.attribute(stretch("Mill Street #2"), "data-tip") == "Mill Street #2: 18m"
  expect_detour(tab, ["Church Street #2", "Water Street #2", "Mill Street #2", "Mill Street #3"])
  expect tab.count(css(".order .badge")) == 10

  tab.click(stretch("Hospital Drive #1"))
  tab.click("Reopen this stretch")
  expect totals(tab) == "18m, 2h 12m, 4h 42m, 7"
  expect_detour(tab, [])
}

test "Route 9 East #2 is still hospital access when the detour passes it by" {
  set_time_limit(120s)
  tab = open_tab("/")
  close(tab, ["Route 9 East #1"])
  expect tab.attribute(stretch("Route 9 East #2"), "data-tip") == "Route 9 East #2: 30m"
  expect_detour(tab, [
    "Commerce Way #1", "Commerce Way #2", "Grange Road #2", "Grange Road #3", "School Road #1",
    "School Road #2", "School Road #3", "School Road #4", "Court Street #1", "Court Street #2",
  ])
}

test "where two drives tie, both are the detour" {
  set_time_limit(120s)
  tab = open_tab("/")
  close(tab, ["Main Street #1", "Mill Street #2"])
  expect totals(tab) == "27m, 2h 54m, 5h 22m, 8"
  expect_detour(tab, [
    "Depot Street #2", "Depot Street #3", "Church Street #1", "Church Street #2", "Elm Street #1",
    "Mill Street #1",
  ])
}

test "with no way in from the east, that's said beside the time" {
  set_time_limit(120s)
  tab = open_tab("/")
  close(tab, ["Route 9 East #2", "Turnpike #1", "Commerce Way #1"])
  expect totals(tab) == "13m, 2h 38m, 4h 31m, 6"
  expect hospital_total(tab) == "13m, no way in from the east"
  expect_detour(tab, [])
}

test "with the last stretch to the door closed, the hospital is blocked" {
  set_time_limit(120s)
  tab = open_tab("/")
  close(tab, ["Hospital Drive #2"])
  expect totals(tab) == "blocked, 2h 11m, 4h 16m, 6" and hospital_total(tab) == "blocked"
  expect_detour(tab, [])
}

test "a detour is marked even if no plow can get to it" {
  set_time_limit(120s)
  tab = open_tab("/")
  close(tab, ["Hospital Drive #1"] + yard_exits)
  expect hospital_total(tab) == "blocked"
  expect tab.count(css(".hospital-access")) == 11
  tab.click(stretch("Mill Street #2"))
  expect listed(tab, ".fate, .detour") == "Unreachable, It's on a detour to the hospital."
}

test "only a detour's cards say that they're on one, and How it works explains it" {
  set_time_limit(120s)
  tab = open_tab("/")
  close(tab, ["Hospital Drive #1"])
  for name in ["Mill Street #1", "Hospital Drive #2", "Mill Street #2"] {
    tab.click(stretch(name))
    expect tab.is_visible("It's on a detour to the hospital.") == (name == "Mill Street #2")
  }

  expect tab.has_text(css(".reason"), "because hospital access goes first")
  tab.click("How it works")
  expect tab.is_visible("A detour to the hospital goes first too")
}
