import test_tabs { BrowserTab, css, open_tab }
import ../county/closures { yard_exits }
import ./acting { close }

with test_tabs

const titles: List<Text> = [
  "Compare policies", "Who pays for what", "Plowing order", "Plows and salt", "Unreachable (2)",
  "Hold-ups", "How it works",
]

// How many tabs lie wholly within their row, with nothing to scroll.
fn whole_tabs(tab: BrowserTab) -> Int {
  row = tab.bounding_box(css("[role=tablist]"))
  tab.bounding_boxes(css("[role=tab]")).count(box => {
    row.x <= box.x
      and box.x + box.width <= row.x + row.width
      and row.y <= box.y
      and box.y + box.height <= row.y + row.height
  })
}

test "all seven tabs show whole, and the arrow keys go through them in order" {
  set_time_limit(120s)
  tab = open_tab("/")
  tab.resize(each(320, 390, 768, 1024), 800)
  expect whole_tabs(tab) == 7
  tab.focus("Compare policies")
  for title in titles + ["Compare policies"] {
    expect tab.is_focused(title) and tab.texts(css("[role=tab][aria-selected=true]")) == [title]
    expect not tab.overflows_horizontally(css("html"))
    tab.press("right")
  }
}

test "no tab or other choice has to be scrolled to, at any width" {
  set_time_limit(5m)
  tab = open_tab("/")

  // This gives Unreachable its longest title.
  close(tab, yard_exits)
  expect tab.is_visible("Unreachable (141)")
  for width in 320..=1920 by 16 {
    tab.resize(width, 800)
    expect whole_tabs(tab) == 7
    expect not tab.overflows_horizontally(css("html, :has(> button), [role=tab]"))
  }
}
