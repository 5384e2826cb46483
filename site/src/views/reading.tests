// What the page tests read back from the page. What they do to it is in acting.tests, and
// figures.tests works out the figures that they expect.
import test_tabs { BrowserTab, css }
import ../county/policy { presets }

pub fn stretch(name: Str) -> Text { css(".stretch[data-name='{name}']") }

// How many stretches the map draws in each band of time.
pub fn band_counts(tab: BrowserTab) -> List<Int> {
  List.filled_by(6, band => Int(tab.count(css(".stretch[data-band='{band}']"))))
}

// The text of every element that matches, in one line.
pub fn listed(tab: BrowserTab, selector: Str) -> Text { tab.texts(css(selector)).join(", ") }

// Millbrook, Tollgate, Fox Run, Highledge, Barley Flats, Loon Lake and Crow Hollow.
pub fn waits(tab: BrowserTab) -> Text { listed(tab, ".waits .minutes") }

pub const opening_waits = "2h 34m, 59m, 2h 16m, 2h 10m, 1h 14m, 3h 44m, 51m"

// Hospital access, the average home, the last stretch and the trips for salt.
pub fn totals(tab: BrowserTab) -> Text { listed(tab, ".totals dt + dd") }

pub fn hold_up_rows(tab: BrowserTab) -> List<Text> {
  cells = tab.texts(css(".hold-ups tbody :is(td:not(:has(.link)), .link)"))
  cells.chunks(5).map(row => row.join(", "))
}

// The names of the rows of Compare policies, from the top.
pub fn policy_names(tab: BrowserTab) -> List<Text> { tab.texts(css(".policy-name")) }

// The text of each `part` in one row of Compare policies, counting from 0.
pub fn row_parts(tab: BrowserTab, at: Int, part: Str) -> List<Text> {
  tab.texts(css(".comparison tbody tr:nth-child({at + 1}) {part}"))
}

// A policy's row of Compare policies. Its times are each village's, and then the county's.
pub fn policy_row(tab: BrowserTab, name: Str, part: Str = ".time") -> Text {
  at = policy_names(tab).find_where(it => it == name) else panic("no row has that name")
  row_parts(tab, at, part).join(", ")
}

// Until the table is sorted, saved policies come after the sliders' row and the ready-made ones.
const first_saved_row = 1 + presets.size

pub fn saved_names(tab: BrowserTab) -> List<Text> { policy_names(tab)[first_saved_row..] }

pub fn saved_weights(tab: BrowserTab) -> List<Text> {
  tab.texts(css(".weights"))[first_saved_row..]
}
