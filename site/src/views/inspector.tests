import random
import test_tabs { BrowserTab, css, open_tab, wait }
import ../county/closures { yard_exits }
import ../drawing/words { span }
import ./acting { close, rush, set_weights, wait_for_a_way_out }
import ./reading { listed, opening_waits, stretch, totals, waits }

with test_tabs

test "a stretch says when it's cleared, why, and where its points come from" {
  tab = open_tab("/")
  tab.click(stretch("Hollow Road #1"))
  expect listed(tab, ".inspector .note")
    == "Crow Hollow · 0.81 miles · 648 lb of salt, With “Traffic first” it takes 1h 19m."
  expect listed(tab, ".fate") == "Cleared after 16m"
  expect listed(tab, ".reason")
    == "It's number 8 of 139. Plow 1 claims it at 12m, when its 458.8 points a minute "
      + "were the best on offer. The job takes 4m 32s, counting any drive there."
  expect listed(tab, ".worth span")
    == "800 vehicles a day, 3 bus routes, 11 homes, 6% grade, Points in all"
  expect listed(tab, ".worth b") == "150, 925, 210, 795, 2,080"

  tab.click(stretch("Main Street #2"))
  expect tab.has_text(css(".reason"), "because hospital access goes first")
  tab.press("escape")
  expect tab.is_visible("Who waits?")
}

test "reopening a stretch brings back the one beyond it too" {
  tab = open_tab("/")
  tab.click(stretch("Camp Road #2"))
  expect listed(tab, ".reason") == "Closed roads cut it off from the salt yard."
  tab.click(stretch("Camp Road #1"))
  expect listed(tab, ".reason") == "This stretch is closed."
  tab.click("Reopen this stretch")
  tab.click("Back to the villages")
  expect tab.count(css(".stretch.unreachable, .closed-sign, .cut-off, .left-out")) == 0
  expect waits(tab) == opening_waits
}

test "with the highway bridge closed, plows go round, and clear that way to the hospital first" {
  tab = open_tab("/")
  close(tab, ["Route 9 East #1"])
  expect totals(tab) == "41m, 2h 40m, 5h 09m, 7"
  expect waits(tab) == "2h 44m, 45m, 2h 58m, 2h 00m, 1h 43m, 4h 01m, 1h 26m"
  expect tab.count(css(".closed-sign")) == 2
}

test "with the yard shut in, every village is cut off" {
  tab = open_tab("/")
  close(tab, yard_exits)
  expect totals(tab) == "blocked, cut off, none, 0"
  expect tab.texts(css(".waits .minutes")) == List.filled(7, "cut off")
  expect tab.count(css(".stretch.unreachable")) == 141
  expect listed(tab, ".verdict") == "No plow can leave the yard."
}

test "the reason mentions a trip for salt, and doesn't call a worthless stretch the best" {
  tab = open_tab("/")
  tab.click(stretch("Route 9 West #2"))
  expect tab.has_text(css(".reason"), "The job takes 34m 22s, counting a trip for salt.")

  set_weights(tab, 0, 10, 0, 0)
  tab.click(stretch("Kit Court"))
  expect tab.has_text(css(".reason"), "when nothing of value was left")
}

fn traced(tab: BrowserTab) -> Text {
  List
    .filled_by(tab.count(css(".drive")), at => {
      tab.attribute(css(".drive:nth-child({at + 1})"), "data-name") else panic("each has a name")
    })
    .join(", ")
}

test "under either choice, a card gives the way out, and the map traces the drive" {
  tab = open_tab("/")
  tab.click(each("Own road is cleared", "There's a way out"))
  tab.click(stretch("Gully Road #2"))
  expect listed(tab, ".fate, .way-out, .held-up")
    == "Cleared after 37m, Way out after 3h 09m, Held up by Mill Street #3"
  expect traced(tab)
    == "Gully Road #1, Hollow Road #3, Hollow Road #2, Hollow Road #1, Mill Street #3, Hospital Drive #2"
  expect tab.is_visible("Drive to the door")

  tab.click(stretch("School Road #4"))
  expect listed(tab, ".fate, .way-out, .held-up") == "Cleared after 39m, Way out after 39m"
  expect traced(tab)
    == "Grange Road #2, Grange Road #3, Market Street #1, Turnpike #1, Route 9 East #2, "
      + "Route 9 East #1, Main Street #3, Hospital Drive #1, Hospital Drive #2"

  tab.press("escape")
  expect traced(tab) == "" and not tab.is_visible("Drive to the door")
}

test "nothing is traced for a stretch that never has a way out" {
  tab = open_tab("/")
  tab.click(stretch("Camp Road #2"))
  expect listed(tab, ".fate, .way-out") == "Unreachable" and traced(tab) == ""

  close(tab, ["Hospital Drive #2"])
  wait_for_a_way_out(tab)
  tab.click(stretch("Main Street #1"))
  expect listed(tab, ".fate, .way-out") == "Cleared after 5m, It never has a way out."
  expect traced(tab) == ""
}

test "choosing the hold-up's name opens its card, which closes back to the table" {
  tab = open_tab("/")
  tab.click("Plowing order")
  tab.press_in("Hollow Road #1", "enter")
  tab.press_in(css(".held-up button"), "enter")
  expect listed(tab, ".inspector h2") == "Mill Street #3" and tab.is_focused(css(".inspector"))
  expect listed(tab, ".fate, .way-out, .held-up") == "Cleared after 3h 09m, Way out after 3h 09m"
  tab.press("escape")
  expect tab.is_focused("Hollow Road #1")
}

// The card's own times, then those without its rush, and then what the rush makes later.
fn times(tab: BrowserTab) -> List<Text> { tab.texts(css(".fate, .way-out, .without-rush p")) }

test "a card says when its rush makes the caller wait longer, until that's canceled" {
  tab = open_tab("/")
  rush(tab, "Summit Road #3", 120)
  expect times(tab) == [
    "Cleared after 2h 26m",
    "Way out after 2h 26m",
    "Without this rush, it's cleared after 2h 08m, with a way out after 2h 08m.",
    "The rush makes the clearing 18m later.",
    "The rush makes the way out 18m later.",
  ]

  tab.click("Cancel the rush")
  expect times(tab) == ["Cleared after 2h 08m", "Way out after 2h 08m"]
}

test "only the time that's later is called later, under either wait" {
  tab = open_tab("/")
  tab.click(each("Own road is cleared", "There's a way out"))
  rush(tab, "Notch Road #2", 0)
  expect times(tab) == [
    "Cleared after 25m",
    "Way out after 3h 37m",
    "Without this rush, it's cleared after 2h 28m, with a way out after 2h 28m.",
    "The rush makes the way out 1h 09m later.",
  ]

  tab.click("Cancel the rush")
  rush(tab, "Gully Road #2", 30)
  expect times(tab) == [
    "Cleared after 48m",
    "Way out after 1h 11m",
    "Without this rush, it's cleared after 37m, with a way out after 3h 09m.",
    "The rush makes the clearing 11m later.",
  ]
}

test "the times without a rush keep the other rushes, and follow the sliders" {
  tab = open_tab("/")
  for (name, minute) in [("Tower Road", 29), ("Mill Street #3", 30), ("Kit Court", 30)] {
    rush(tab, name, minute)
  }

  expect times(tab) == [
    "Cleared after 49m",
    "Way out after 3h 38m",
    "Without this rush, it's cleared after 4h 18m, with a way out after 4h 18m.",
  ]

  tab.click("Homes first")
  expect times(tab) == [
    "Cleared after 1h 01m",
    "Way out after 1h 13m",
    "Without this rush, it's cleared after 1h 47m, with a way out after 1h 47m.",
  ]
}

test "a rush that costs 18 seconds within the same minute isn't called later" {
  tab = open_tab("/")
  rush(tab, "Outlet Drive #2", 15)
  expect times(tab) == [
    "Cleared after 27m",
    "Way out after 27m",
    "Without this rush, it's cleared after 27m, with a way out after 27m.",
  ]
}

test "with no way out, only the clearing is compared" {
  tab = open_tab("/")
  close(tab, ["Hospital Drive #2"])
  rush(tab, "Kit Court", 30)
  expect times(tab) == [
    "Cleared after 54m",
    "It never has a way out.",
    "Without this rush, it's cleared after 2h 37m.",
  ]
}

test "nothing is compared unless the rush is why the stretch is claimed" {
  tab = open_tab("/")
  rush(tab, "Gully Road #2", 33)
  expect times(tab) == ["Cleared after 37m", "Way out after 3h 09m"]
  tab.click("Cancel the rush")
  rush(tab, "Camp Road #2", 45)
  expect times(tab) == ["Unreachable"]
}

test "a rush on a detour goes first of all, and can still put off its own way out" {
  tab = open_tab("/")
  close(tab, ["Hospital Drive #1"])
  rush(tab, "Mill Street #3", 0)
  expect listed(tab, ".held-up, .detour")
    == "Held up by Hospital Drive #2, It's on a detour to the hospital."
  expect tab.has_text(css(".reason"), "It's number 1 of 138.")
  expect tab.has_text(css(".reason"), "because it's rushed, and hospital access goes first")
  expect times(tab) == [
    "Cleared after 9m",
    "Way out after 23m",
    "Without this rush, it's cleared after 13m, with a way out after 16m.",
    "The rush makes the way out 7m later.",
  ]
  expect totals(tab).starts_with("23m,")
}

// The minutes in a line such as "Cleared after 2h 08m", or none if it gives no time.
fn minutes_in(tab: BrowserTab, selector: Str) -> Int? {
  line = listed(tab, selector)
  time = try line.cut_text(" after ").1
  (hours, minutes) = time.replace("m", "").cut_text("h ")
  if minutes is some(rest) {
    60 * (try hours.to_int()) + (try rest.to_int())
  } else {
    hours.to_int()
  }
}

// Cancels the open card's rush, and words the comparison that the card should have had.
fn comparison_by_canceling(tab: BrowserTab) -> List<Text> {
  was_the_reason = tab.has_text(css(".reason"), "because it's rushed")
  (rushed_clearing, rushed_way_out) = (minutes_in(tab, ".fate"), minutes_in(tab, ".way-out"))
  tab.click("Cancel the rush")
  if not was_the_reason { return [] }

  clearing = minutes_in(tab, ".fate") else panic("canceling a rush strands no road")
  way_out = minutes_in(tab, ".way-out")
  ending = way_out.map(time => ", with a way out after {span(time)}") else ""
  var lines: List<Text> = ["Without this rush, it's cleared after {span(clearing)}{ending}."]
  if rushed_clearing is some(rushed) and rushed > clearing {
    lines.push("The rush makes the clearing {span(rushed - clearing)} later.")
  }

  if rushed_way_out is some(rushed) and way_out is some(time) and rushed > time {
    lines.push("The rush makes the way out {span(rushed - time)} later.")
  }

  lines
}

// It waits before each click on the map, since two with no time between them may zoom it.
test "in any storm, the times without a rush are those that canceling it gives" {
  set_time_limit(120s)
  (tab, seed) = (open_tab("/"), each(0..12))
  var rng = random.new(u64(seed))
  set_weights(tab, rng.below(11), rng.below(11), rng.below(11), rng.below(11))
  tab.type("Plows", "{1 + rng.below(8)}")
  tab.type("Salt in a load", "{1 + rng.below(10)}")
  if rng.below(2) == 0 { wait_for_a_way_out(tab) }
  var names = sections.map(section => section.name)
  rng.shuffle(edit names)
  for name in names[..4] {
    wait(1s)
    close(tab, [name])
  }

  // The first of these is closed, and the last is for the hospital, where only an early call
  // counts.
  called = names[3..10].filter(name => name != "Hospital Drive #2") + ["Hospital Drive #2"]
  for name in called {
    wait(1s)
    rush(tab, name, rng.below(if name == "Hospital Drive #2" { 3 } else { 120 }))
  }

  for name in called {
    wait(1s)
    tab.click(stretch(name))
    shown = tab.texts(css(".without-rush p"))
    expect shown == comparison_by_canceling(tab)
    expect tab.count(css(".without-rush")) == 0
  }
}
