// Helpers for the page tests. To work out the figures that those expect, see figures.tests.
import test_tabs { BrowserTab, becomes_true, css }

pub fn stretch(name: Str) -> Text { css(".stretch[data-name='{name}']") }

// How many stretches the map draws in each band of time.
pub fn band_counts(tab: BrowserTab) -> List<Int> {
  List.filled_by(6, band => Int(tab.count(css(".stretch[data-band='{band}']"))))
}

pub fn set_weights(tab: BrowserTab, traffic: Int, buses: Int, homes: Int, hills: Int) {
  tab.type("Traffic", "{traffic}")
  tab.type("School buses", "{buses}")
  tab.type("Homes", "{homes}")
  tab.type("Steep hills", "{hills}")
}

// The text of every element that matches, in one line.
pub fn listed(tab: BrowserTab, selector: Str) -> Text { tab.texts(css(selector)).join(", ") }

// Millbrook, Tollgate, Fox Run, Highledge, Barley Flats, Loon Lake and Crow Hollow.
pub fn waits(tab: BrowserTab) -> Text { listed(tab, ".waits .minutes") }

// Hospital access, the average home, the last stretch and the trips for salt.
pub fn totals(tab: BrowserTab) -> Text { listed(tab, ".totals dt + dd") }

pub fn wait_for_a_way_out(tab: BrowserTab) { tab.click("There's a way out") }

pub fn close(tab: BrowserTab, names: [Str]) {
  for name in names {
    tab.click(stretch(name))
    tab.click("Mark as closed")
  }

  tab.click("Back to the villages")
}

// Leaves the stretch's card open.
pub fn rush(tab: BrowserTab, name: Str, minute: Int) {
  tab.click(stretch(name))
  tab.type("Minute of the call", "{minute}")
  tab.click("Rush this stretch")
}

pub fn save_as(tab: BrowserTab, name: Str) {
  tab.type("Policy name", name)
  tab.click("Save")
}

pub fn saved_names(tab: BrowserTab) -> List<Text> { tab.texts(css(".policy-name"))[6..] }

pub fn finish_search(tab: BrowserTab) {
  expect becomes_true(1m, () => tab.is_visible("Find fairest"))
}
