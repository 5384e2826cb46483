// What the page should show, by the county's reference. If the roads change, this prints new
// figures for the other page tests:
//
//     stet eval -v site/src/views/figures.tests 'figures(Setting { plows: 5 })'
import test_tabs { BrowserTab, css, open_tab, wait }
import ../county/closures { yard_exits }
import ../county/reference { Call, Storm, Survey, pieces, slow_points, survey }
import ../county/roads { Village }
import ../county/until { Until }
import ./acting { close, finish_search, rush, set_weights }
import ./reading { band_counts, listed, stretch, totals }

// The defaults are what the page opens with. `closed` is besides the tree on Camp Road.
data Setting {
  weights: List<Int> = [5, 5, 5, 5],
  plows: Int = 3,
  tons: Int = 4,
  closed: List<Text> = [],
  until: Until = :cleared,
  calls: List<Call> = [],
}

// The first is the baseline, and the last, with no rushes, sets the length of the map's bands.
const ready_made: List<List<Int>> = [
  [10, 1, 1, 1],
  [1, 10, 1, 1],
  [1, 1, 10, 1],
  [1, 1, 1, 10],
  [5, 5, 5, 5],
]

// The homes that the waits leave out, as the totals, Who waits? and the reports count them.
data CutOff { in_all: Text, by_village: Text, note: Text }

data Figures {
  totals: Text,
  no_way_in: Text,
  waits: Text,
  last_homes: Text,
  cut_off: CutOff,
  changes: Text,
  bands: List<Int>,
  comparison: Text,
  tradeoffs: Text,
  first_jobs: Text,
  shifts: Text,
}

fn Setting.roads(self) -> Survey { survey(@closed + ["Camp Road #1"]) }

fn Setting.storm(self, roads: Survey, weights: [Int]) -> Storm {
  roads.storm(weights, plows: @plows, tons: @tons, until: @until, calls: @calls)
}

fn figures(setting: Setting) -> Figures {
  roads = setting.roads()
  storm = setting.storm(roads, setting.weights)
  others = ready_made.map(weights => setting.storm(roads, weights))
  usual = Setting { ..setting, calls: [] }.storm(roads, ready_made[4])
  Figures {
    totals: totals_of(storm),
    no_way_in: no_way_in(roads),
    waits: storm.waits().map(wait_words).join(", "),
    last_homes: Village.all.filter_map(it => storm.last_home_in(it)).map(clock).join(", "),
    cut_off: cut_off_in(storm),
    changes: changes_between(others[0], storm).join(", "),
    bands: bands_of(storm, usual.finish().ceil_div(60)),
    comparison: ([storm] + others).map(row_of).join(", "),
    tradeoffs: tradeoffs_of(setting, roads),
    first_jobs: first_jobs_of(storm, slow_points(setting.weights)),
    shifts: List.filled_by(setting.plows, number => shift_of(storm, number)).join(", "),
  }
}

fn in_words(minutes: Int) -> Text {
  if minutes >= 60 { "{minutes / 60}h {minutes % 60 / 10}{minutes % 10}m" } else { "{minutes}m" }
}

fn clock(seconds: Int) -> Text { in_words((seconds + 59) / 60) }

fn wait_words(minutes: Int?) -> Text { minutes.map(in_words) else "cut off" }

fn totals_of(storm: Storm) -> Text {
  hospital = storm.hospital_cleared_at.map(clock) else "blocked"
  last: Text = if storm.order.is_empty() { "none" } else { clock(storm.finish()) }
  "{hospital}, {wait_words(storm.wait_in(Village.all).0)}, {last}, {storm.salt_trips()}"
}

fn no_way_in(roads: Survey) -> Text {
  if roads.is_blocked() { return "" }
  if not roads.has_way_in(roads.ends[0]) { return "no way in from the west" }
  if not roads.has_way_in(roads.ends[1]) { return "no way in from the east" }
  ""
}

fn cut_off_in(storm: Storm) -> CutOff {
  counts = Village.all.map(it => (it.label, storm.wait_in([it]).2)).filter(it => it.1 > 0)
  places = counts.map(((village, homes)) => "{homes.with_commas()} in {village}")
  CutOff {
    in_all: "{counts.sum(it => it.1).with_commas()} cut off",
    by_village: counts.map(it => "{it.1.with_commas()} cut off").join(", "),
    note: "These waits leave out the homes that are cut off: {places.join(", ")}.",
  }
}

fn row_of(storm: Storm) -> Text {
  (storm.waits() + [storm.wait_in(Village.all).0]).map(wait_words).join(", ")
}

fn changes_between(before: Storm, after: Storm) -> List<Text> {
  var changes = List<Text>()
  for village in Village.all {
    (some(was), some(now)) = (before.wait_in([village]).0, after.wait_in([village]).0) else continue
    sign = if now > was { "+" } else { "−" }
    changes.push(if now == was { "same" } else { "{sign}{in_words((now - was).abs())}" })
  }

  changes
}

fn bands_of(storm: Storm, usual_minutes: Int) -> List<Int> {
  minutes =
    [15, 20, 30, 45, 60, 90, 120, 180].first_where(it => 20 * it >= 3 * usual_minutes) else 240
  var counts = List.filled(6, 0)
  for way in storm.waits_for.filter_map(it => it) {
    counts[min((way.after.time - 1) / (60 * minutes), 5)] += 1
  }

  counts
}

fn tradeoffs_of(setting: Setting, roads: Survey) -> Text {
  var changes = List<Text>()
  for factor in 0..4 {
    var ignored = copy setting.weights, favored = copy setting.weights
    ignored[factor] = 0
    favored[factor] = 10
    changes += changes_between(setting.storm(roads, ignored), setting.storm(roads, favored))
  }

  changes.join(", ")
}

// The first ten rows of the plowing order.
fn first_jobs_of(storm: Storm, points: [Int]) -> Text {
  var rows = List<Text>()
  for at, way in storm.order[..min(10, storm.order.size)] {
    piece = pieces[way.id]
    rate = F64(60 * points[way.id]) / F64(way.after.time - way.before.time)
    rows.push(
      "{at + 1}, {piece.name}, {piece.road.village.label}, Plow {way.before.number + 1}, "
        + "{rate.to_fixed(1)}, {clock(way.before.time)}, {clock(way.after.time)}"
    )
  }

  rows.join(", ")
}

fn shift_of(storm: Storm, number: Int) -> Text {
  jobs = storm.order.filter(way => way.before.number == number)
  pounds = jobs.sum(way => pieces[way.id].pounds())
  reloads = jobs.count(way => way.reloads)
  "{jobs.size.with_noun("stretch", "stretches")} · {pounds.with_commas()} lb of salt · "
    + "{reloads.with_noun("reload", "reloads")} · done at {clock(jobs.last()?.after.time else 0)}"
}

fn open_with(setting: Setting) -> BrowserTab {
  tab = open_tab("/")
  [traffic, buses, homes, hills] = setting.weights else panic("there are four weights")
  set_weights(tab, traffic, buses, homes, hills)
  tab.type("Plows", "{setting.plows}")
  tab.type("Salt in a load", "{setting.tons}")
  if not setting.closed.is_empty() { close(tab, setting.closed) }
  for (name, minute) in setting.calls {
    rush(tab, name, minute)
    tab.click("Back to the villages")
  }

  tab.click(setting.until.label)
  tab
}

fn report(tab: BrowserTab, title: Str, selector: Str) -> Text {
  tab.click(title)
  listed(tab, selector)
}

const settings: List<Setting> = [
  Setting {},
  Setting { weights: [2, 9, 4, 7] },
  Setting { weights: [0, 0, 0, 0] },
  Setting { plows: 1, tons: 1 },
  Setting { plows: 8, tons: 10 },
  Setting { closed: ["Route 9 East #1"] },
  // There's no way in to the hospital from the west, and a detour from the east.
  Setting {
    closed: [
      "Main Street #1", "Route 9 West #4", "Depot Street #2", "Depot Street #3", "Main Street #3",
    ],
  },
  // Loon Lake alone is cut off.
  Setting { weights: [1, 1, 1, 10], plows: 5, closed: ["Lake Road #1", "Sawmill Road #2"] },
  // There's one stretch for eight plows, and then none.
  Setting { plows: 8, closed: ["Depot Street #1", "North Street #1", "Ledge Road #2"] },
  Setting { closed: yard_exits },
  Setting { until: :way_out },
  Setting { weights: [2, 9, 4, 7], plows: 8, tons: 1, until: :way_out },
  Setting { plows: 1, closed: ["Hospital Drive #1", "Route 9 East #1"], until: :way_out },
  Setting { calls: [("Mill Street #3", 45)], until: :way_out },
  // These make the shift last over five hours, and the map's bands stay as they were.
  Setting { calls: [("Pine Point", 0), ("Tower Road", 30), ("Barn Lane", 60), ("Kit Court", 90)] },
  // One rush is on the detour, one is on a closed road, and one has to wait for hospital access.
  Setting {
    closed: ["Route 9 East #1"],
    calls: [("School Road #2", 0), ("Route 9 East #1", 0), ("Kit Court", 0)],
  },
]

test "the page shows the reference's figures" with test_tabs {
  set_time_limit(5m)
  setting = settings[each(0..settings.size)]
  (tab, expected) = (open_with(setting), figures(setting))
  expect totals(tab) == expected.totals
  expect listed(tab, ".totals .no-way-in") == expected.no_way_in
  expect listed(tab, ".totals .cut-off") == expected.cut_off.in_all
  expect listed(tab, ".waits .minutes") == expected.waits
  expect listed(tab, ".last-home b") == expected.last_homes
  expect listed(tab, ".waits .cut-off") == expected.cut_off.by_village
  expect listed(tab, ".waits .change") == expected.changes
  expect band_counts(tab) == expected.bands
  expect listed(tab, ".comparison .time") == expected.comparison
  expect listed(tab, ".left-out") == expected.cut_off.note
  expect report(tab, "Who pays for what", ".chart .change") == expected.tradeoffs
  expect listed(tab, ".left-out") == expected.cut_off.note
  expect report(
    tab,
    "Plowing order",
    ".order tbody tr:nth-child(-n+10) :is(td:not(:has(.link)), .link)",
  ) == expected.first_jobs
  expect report(tab, "Plows and salt", ".shift .note") == expected.shifts
}

test "each stretch on the map has the reference's time, and its change from the baseline"
    with test_tabs {
  (until, words) = each((Until.cleared, ""), (Until.way_out, "way out after "))
  setting = Setting { until }
  roads = setting.roads()
  (storm, baseline) = (setting.storm(roads, [5, 5, 5, 5]), setting.storm(roads, ready_made[0]))
  tab = open_with(setting)
  tab.click("Change from “Traffic first”")
  for id, piece in pieces {
    time = storm.wait_ends_at(id).map(it => "{words}{clock(it)}") else "unreachable"
    expect tab.attribute(stretch(piece.name), "data-tip") == "{piece.name}: {time}"
    expect tab.attribute(stretch(piece.name), "data-swing") == swing_of(id, baseline, storm)
  }
}

fn swing_of(id: Int, before: Storm, after: Storm) -> Text? {
  later = (try after.wait_ends_at(id)).ceil_div(60) - (try before.wait_ends_at(id)).ceil_div(60)
  match later {
    -59..=-15 => "sooner"
    -14..=14 => "similar"
    15..=59 => "later"
    else => if later < 0 { "much_sooner" } else { "much_later" }
  }
}

// Of settings that tie, the first wins. So the sliders' own goes first, and then the lowest.
fn fairest_mix(setting: Setting) -> List<Int> {
  roads = setting.roads()
  mixes = [setting.weights]
    + List.filled_by(14_641, number => [1331, 121, 11, 1].map(place => number / place % 11))
  fairest = mixes.min_by(mix => {
    storm = setting.storm(roads, mix)
    (storm.waits().filter_map(it => it).max() else 0, storm.wait_in(Village.all).0 else 0)
  })

  fairest else panic("there are mixes")
}

test "the fairest mix is the reference's" with test_tabs {
  set_time_limit(10m)
  setting = each(
    Setting {},
    Setting { plows: 6, tons: 2, closed: ["Lake Road #1", "Sawmill Road #2"] },
    Setting { calls: [("Tower Road", 29), ("Kit Court", 30), ("Mill Street #3", 30)] },
  )
  tab = open_with(setting)
  tab.click("Find fairest")
  finish_search(tab)
  mix = fairest_mix(setting)
  expect tab.texts(css(".caption b"))[..4] == mix.map(weight => "{weight}")

  storm = setting.storm(setting.roads(), mix)
  (longest, cut_off) = (storm.waits().filter_map(it => it).max(), storm.wait_in(Village.all).2)
  expect tab.has_text(
    css(".toast"),
    "within {wait_words(longest)}. That leaves out {cut_off} homes",
  )
}
