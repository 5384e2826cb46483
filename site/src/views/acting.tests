// What the page tests do to the page. What they read back from it is in reading.tests.
import test_tabs { BrowserTab, becomes_true, css, open_blank_tab }
import ./reading { stretch }

pub type Pointer = finger | mouse

pub fn open_at(width: Int, pointer: Pointer, height: Int = 800) -> BrowserTab {
  tab = open_blank_tab()
  if pointer == :finger { tab.add_touch_screen() }
  tab.resize(width, height)
  tab.visit("/")
  tab
}

// Its tab's title ends in a count, which depends on the closures.
pub fn show_unreachable(tab: BrowserTab) {
  titles = tab.texts(css("[role=tab]"))
  tab.click(titles.first_where(it => it.starts_with("Unreachable")) else panic("it has a tab"))
}

pub fn set_weights(tab: BrowserTab, traffic: Int, buses: Int, homes: Int, hills: Int) {
  tab.type("Traffic", "{traffic}")
  tab.type("School buses", "{buses}")
  tab.type("Homes", "{homes}")
  tab.type("Steep hills", "{hills}")
}

pub fn wait_for_a_way_out(tab: BrowserTab) { tab.click("There's a way out") }

pub fn close(tab: BrowserTab, names: [Text]) {
  for name in names {
    tab.click(stretch(name))
    tab.click("Mark as closed")
  }

  tab.click("Back to the villages")
}

// Leaves the stretch's card open.
pub fn rush(tab: BrowserTab, name: Str, minute: Int) {
  tab.click(stretch(name))
  tab.type("Minute of the call", "{minute}")
  tab.click("Rush this stretch")
}

pub fn save_as(tab: BrowserTab, name: Str) {
  tab.type("Policy name", name)
  tab.click("Save")
}

pub fn finish_search(tab: BrowserTab) {
  expect becomes_true(1m, () => tab.is_visible("Find fairest"))
}
