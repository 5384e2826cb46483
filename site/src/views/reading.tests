// Helpers for the page tests. The figures that those expect come from a separate program, written
// in Python from the table of roads, and not from what the page printed.
import test_tabs { BrowserTab, css }

pub fn stretch(name: Str) -> Text { css(".stretch[data-name='{name}']") }

// How many stretches the map draws in each band of time.
pub fn band_counts(tab: BrowserTab) -> List<Int> {
  List.filled_by(6, band => Int(tab.count(css(".stretch[data-band='{band}']"))))
}
