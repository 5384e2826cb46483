import test_tabs { BrowserTab, css, open_tab, role, wait }
import ../county/county { section_named, sections }
import ../drawing/curve { curves }
import ./acting { Pointer, close, open_at, rush, wait_for_a_way_out }
import ./reading { band_counts, listed, opening_waits, stretch, waits }

with test_tabs

test "roads are colored by when they're cleared, as the legend says" {
  tab = open_tab("/")
  expect tab.texts(css(".ramp li"))
    == ["by 45m", "by 1h 30m", "by 2h 15m", "by 3h 00m", "by 3h 45m", "later"]
  expect band_counts(tab) == [31, 19, 30, 21, 26, 12]
  expect tab.attribute(stretch("Hospital Drive #2"), "data-band") == "0"
  expect tab.attribute(stretch("Pine Point"), "data-band") == "5"
  expect tab.attribute(stretch("Hollow Road #1"), "data-tip") == "Hollow Road #1: 16m"
  expect tab.count(css(".stretch.unreachable")) == 2
  expect tab.count(css(".hospital-access")) == 7
}

test "roads can be colored by their change from the baseline instead" {
  tab = open_tab("/")
  tab.click("Change from “Traffic first”")
  counts = Swing.all.map(swing => tab.count(css(".stretch[data-swing={swing.name}]")))
  expect counts == [24, 37, 40, 20, 18]
  expect tab.is_visible("1h+ later")

  tab.type("Compared with", "Even-handed")
  expect tab.count(css(".stretch[data-swing=similar]")) == 139
  tab.click("Clearing time")
  expect tab.count(css("[data-swing]")) == 0
}

test "both colorings follow the chosen wait, and say so" {
  tab = open_tab("/")
  gully = stretch("Gully Road #2")
  expect listed(tab, ".legend p") == "Colors show the wait until own road is cleared."
  expect tab.attribute(gully, "data-band") == "0" and not tab.is_visible("Cleared, no way out")

  wait_for_a_way_out(tab)
  expect listed(tab, ".legend p") == "Colors show the wait until there's a way out."
  expect tab.attribute(gully, "data-band") == "4" and tab.is_visible("Cleared, no way out")
  expect tab.attribute(gully, "data-tip") == "Gully Road #2: way out after 3h 09m"

  tab.click("Change from “Traffic first”")
  expect listed(tab, ".legend p") == "Colors show the change in the wait until there's a way out."
  expect tab.attribute(gully, "data-swing") == "sooner"
  tab.click("Own road is cleared")
  expect tab.attribute(gully, "data-swing") == "much_sooner"
}

test "a road that's cleared but has no way out yet is striped" {
  tab = open_tab("/")
  tab.type("Time into the shift", "120")
  expect tab.count(css(".no-way-out, .stripes")) == 0

  wait_for_a_way_out(tab)
  expect listed(tab, ".clock") == "2h 00m · 69 of 141 clear"
  expect tab.count(css(".no-way-out .stripes")) == 11 and tab.count(css(".snowed-in")) == 70
  for (road, parts) in [("Hollow", 4), ("Gully", 4), ("Sawmill", 2), ("Inlet", 1)] {
    for part in 1..=parts {
      expect tab.count(css(".no-way-out[data-name='{road} Road #{part}']")) == 1
    }
  }

  for (minute, striped) in [("188", 1), ("189", 0)] {
    tab.type("Time into the shift", minute)
    expect tab.count(css(".no-way-out[data-name='Gully Road #2']")) == striped
  }
}

test "so is one that never has one, which isn't the same as unreachable" {
  tab = open_tab("/")
  close(tab, ["Hospital Drive #2"])
  wait_for_a_way_out(tab)
  expect tab.count(css(".no-way-out")) == 138 and tab.count(css(".stretch.unreachable")) == 3
  expect band_counts(tab) == [0, 0, 0, 0, 0, 0]
  expect tab.attribute(stretch("Main Street #1"), "data-tip")
    == "Main Street #1: never has a way out"
}

test "rushes are marked on the map and in the order, and one button cancels them all" {
  tab = open_tab("/")
  expect tab.is_visible("Rushed") and tab.is_disabled("Cancel all rushes")
  for (name, minute) in [("Tower Road", 29), ("Kit Court", 30), ("Mill Street #3", 30)] {
    rush(tab, name, minute)
    expect tab.count(css(".rushed[data-name='{name}']")) == 1
  }

  tab.click("Plowing order")
  expect tab.count(css(".rushed")) == 3
  expect listed(tab, ".order tr:has(.badge.warning) :is(td:first-child, .link, .badge, .swatch)")
    == "22, Mill Street #3, rushed, 40m, 23, Tower Road, rushed, 55m, 24, Kit Court, rushed, 49m"

  tab.press_in("Cancel all rushes", "enter")
  expect tab.is_focused("Cancel all rushes") and tab.is_disabled("Cancel all rushes")
  expect tab.count(css(".rushed, .badge.warning, .standing")) == 0
  expect tab.value("Minute of the call") == "0"
  tab.press("escape")
  expect waits(tab) == opening_waits
}

test "a closed road shows both its signs, and can be clicked through them" {
  tab = open_tab("/")
  rush(tab, "Camp Road #1", 5)
  (closed, rushed) = (tab.bounding_box(css(".closed-sign")), tab.bounding_box(css(".rushed")))
  expect (rushed.x - closed.x).hypot(rushed.y - closed.y) > 0.8 * closed.width

  rush(tab, "Kit Court", 5)
  for name in ["Camp Road #1", "Kit Court"] {
    tab.click(stretch(name))
    expect listed(tab, ".inspector h2") == name
  }
}

const picture = css(".county")

// This presses a point of the map, where `click` would look for a part of the road that's free.
fn press_middle(tab: BrowserTab, id: Size, pointer: Pointer) {
  middle = curves[id].middle()
  match pointer {
    :finger => {
      tab.finger_down(picture, middle.x, middle.y)
      tab.finger_up()
    }
    :mouse => {
      tab.point_at(picture, middle.x, middle.y)
      tab.pointer_down()
      tab.pointer_up()
    }
  }

  // Otherwise this press and the next could be a double tap.
  wait(1s)
}

// How many times larger the map is drawn than when it all shows.
fn zoom(tab: BrowserTab) -> Text {
  (tab.bounding_box(picture).width / tab.bounding_box(css(".zoomable-frame")).width).to_fixed(1)
}

test "the roads by Loon Lake open their cards, and the map still zooms" {
  set_time_limit(120s)
  (width, pointer) = each(
    (320, Pointer.finger),
    (360, Pointer.finger),
    (390, Pointer.finger),
    (414, Pointer.finger),
    (768, Pointer.finger),
    (800, Pointer.mouse),
    (1160, Pointer.mouse),
    (1440, Pointer.mouse),
  )
  tab = open_at(width, pointer)
  for name in ["Camp Road #1", "Camp Road #2", "North Shore Road #3"] {
    press_middle(tab, section_named(name), pointer)
    expect listed(tab, ".inspector h2") == name and zoom(tab) == "1.0"
  }

  expect not tab.bounding_box(css(".closed-sign"))
    .overlaps(tab.bounding_box(css(".zoomable-buttons")))
  for (button, times) in [("Zoom in", "2.0"), ("Show all", "1.0")] {
    if pointer == :finger { tab.tap(button) } else { tab.click(button) }
    expect zoom(tab) == times
  }
}

// The map is smallest at 320 pixels, and with a column on each side of it at 1,153. At any other
// width it's the same picture, so the next test covers those.
test "the middle of every stretch opens its own card" {
  set_time_limit(5m)
  (width, pointer) = each((320, Pointer.finger), (1153, Pointer.mouse))
  tab = open_at(width, pointer)
  tab.set_frame_rate(4)
  for id, section in sections {
    press_middle(tab, id, pointer)
    expect listed(tab, ".inspector h2") == section.name
  }

  expect zoom(tab) == "1.0"
}

test "no control lies over the map, at any width" {
  set_time_limit(5m)
  tab = open_at(320, each(Pointer.finger, Pointer.mouse))
  for width in 320..=1920 by 8 {
    tab.resize(width, 800)
    map = tab.bounding_box(picture)
    controls = tab.bounding_boxes(css("button, input, select, :has(> button)"))
    expect not controls.any(control => control.overlaps(map))
  }
}

test "one road's tooltip doesn't take the clicks of those beneath it" {
  set_time_limit(120s)
  tab = open_at(1280, :mouse)
  above = curves[section_named("Main Street #2")].middle()
  for name in ["Hospital Drive #1", "Church Street #2", "Water Street #2"] {
    tab.point_at(picture, above.x, above.y)
    wait(1s)
    expect tab.bounding_box(role(:tooltip)).overlaps(tab.bounding_box(stretch(name)))
    press_middle(tab, section_named(name), :mouse)
    expect listed(tab, ".inspector h2") == name
  }
}

test "the map zooms from the keyboard" {
  tab = open_at(each(320, 1440), :mouse)
  for (target, key, times) in [
    ("Zoom in", "enter", "2.0"), ("Zoom in", "space", "4.0"), ("Zoom out", "enter", "2.0"),
    (css(".zoomable-frame"), "0", "1.0"), (css(".zoomable-frame"), "+", "2.0"),
  ] {
    tab.press_in(target, key)
    expect zoom(tab) == times
  }
}
