import test_tabs { BrowserTab, css, open_tab, role }
import ../views/acting { show_unreachable }
import ../views/reading { stretch }

with test_tabs

test "closing a card returns the focus to its name, or to the report's tab if that has gone" {
  tab = open_tab("/")
  tab.click("Plowing order")
  tab.press_in("Turnpike #1", "enter")
  tab.press("escape")
  expect tab.is_focused("Turnpike #1")

  tab.click("Unreachable (2)")
  tab.press_in("Camp Road #2", "enter")
  tab.click("Back to the villages")
  expect tab.is_focused("Camp Road #2")

  tab.press_in("Camp Road #1", "enter")
  tab.press_in("Reopen this stretch", "enter")
  tab.press("escape")
  expect tab.is_focused("Unreachable (0)")
}

type Report = order | unreachable | hold_ups | method

type Meanwhile =
  | show(Report)
  | close_or_reopen
  | change_policy
  | ask_the_map
  | ask_the_first_name
  | ask_the_hold_up

type Visit = List<Meanwhile> where it.size <= 4

const open_report = "[role=tab][aria-selected=true]"

fn show(tab: BrowserTab, report: Report) {
  match report {
    :order => tab.click("Plowing order")
    :unreachable => show_unreachable(tab)
    :hold_ups => tab.click("Hold-ups")
    :method => tab.click("How it works")
  }
}

fn names(tab: BrowserTab) -> List<Text> { tab.texts(css(".report .link")) }

test "whatever happens while a card is open, closing it keeps the keyboard's place" (
  starts_in_order: Bool,
  steps: Visit,
  by_escape: Bool,
) {
  set_time_limit(120s)
  tab = open_tab("/")
  var report: Report = if starts_in_order { :order } else { :unreachable }
  show(tab, report)

  // A change of policy may send the last name in the order to another page.
  last = names(tab).last() else panic("both tables start with rows")
  tab.press_in(last, "enter")
  var asked: (Report, Text)? = (report, last)
  for step in steps {
    match step {
      :show(next) => {
        show(tab, next)
        report = next
      }
      :close_or_reopen => tab.press_in(css(".inspector > button"), "enter")
      :change_policy => tab.click("Hills first")
      :ask_the_map => {
        tab.click(stretch("Main Street #1"))
        asked = none
      }
      :ask_the_hold_up => if tab.count(css(".held-up")) == 1 {
        tab.press_in(css(".held-up button"), "enter")
      }
      :ask_the_first_name => if names(tab).first() is some(name) {
        // The open card may have the same name on it, as its hold-up.
        tab.press_in(css(".report tbody tr:first-child .link"), "enter")
        asked = (report, name)
      }
    }
  }

  if by_escape {
    tab.press_in(css(".inspector"), "escape")
  } else {
    tab.click("Back to the villages")
  }

  expect tab.count(css(".inspector")) == 0
  if asked is some((opened_in, name)) {
    is_there = opened_in == report and names(tab).has(name)
    expect tab.is_focused(if is_there { name } else { css(open_report) })
  } else {
    expect tab.count(css(".reports :focus")) == 0
  }

  // With no card to close, Escape leaves the focus where it is.
  tab.press_in("Traffic", "escape")
  expect tab.is_focused("Traffic")
}

const menus: List<Text> = ["Filter by Village", "Filter by Plow", "Columns"]

fn has_open_menu(tab: BrowserTab) -> Bool { tab.is_visible(css(".table-choices")) }

fn has_card(tab: BrowserTab) -> Bool { tab.count(css(".inspector")) == 1 }

test "Escape closes a table's menu first, and then the card" {
  set_time_limit(120s)
  (tab, menu, tabs_in) = (open_tab("/"), menus[each(0..menus.size)], each(false, true))
  tab.click("Plowing order")
  tab.click("Hospital Drive #2")
  tab.click(role(:button, menu))
  if tabs_in { tab.press("tab") }
  expect has_open_menu(tab)
    and tab.count(css(".table-choices :focus")) == if tabs_in { 1 } else { 0 }

  tab.press("escape")
  expect not has_open_menu(tab) and has_card(tab) and tab.is_focused(role(:button, menu))
  tab.press("escape")
  expect not has_card(tab) and tab.is_focused("Hospital Drive #2")
}

// A menu stays open while the keyboard goes elsewhere.
type WithMenuOpen = stay | tick_a_choice | tab_out | search | go_to_a_slider | open_a_card

test "wherever the keyboard is, Escape closes just the open menu and goes to its button" {
  set_time_limit(120s)
  (tab, menu) = (open_tab("/"), menus[each(0..menus.size)])
  tab.click("Plowing order")
  expect tab.count(css("[popovertarget]")) == menus.size
  if each(false, true) { tab.click("Hospital Drive #2") }
  for step in WithMenuOpen.all {
    tab.press_in(role(:button, menu), "enter")
    match step {
      :stay => {}
      :tick_a_choice => for key in ["tab", "tab", "space", "space"] { tab.press(key) }
      :tab_out => tab.press("shift+tab")
      :search => tab.press_in("Search", "h")
      :go_to_a_slider => tab.focus("Traffic")
      :open_a_card => tab.press_in("Hospital Drive #1", "enter")
    }

    expect has_open_menu(tab)
    before = (tab.texts(css(".aside, .order")), tab.value("Search"))
    tab.press("escape")
    expect not has_open_menu(tab) and tab.is_focused(role(:button, menu))
    expect (tab.texts(css(".aside, .order")), tab.value("Search")) == before
  }
}
