import test_tabs { BrowserTab, css, open_blank_tab, open_tab }
import ./acting { save_as, set_weights }
import ./reading { listed, policy_row, saved_names, saved_weights, waits }

with test_tabs

fn compared_with(tab: BrowserTab) -> Text { listed(tab, ".baseline option:checked") }

test "a saved policy outlasts a reload, and can be used again or compared with" {
  tab = open_tab("/")
  set_weights(tab, 2, 9, 4, 7)
  save_as(tab, " School day ")
  expect tab.value("Policy name") == ""
  tab.reload()
  expect saved_names(tab) == ["School day"]
  expect policy_row(tab, "School day")
    == "2h 34m, 3h 32m, 3h 28m, 1h 41m, 1h 08m, 3h 33m, 51m, 2h 57m"

  tab.type("Compared with", "School day")
  expect listed(tab, ".waits .change") == "same, −2h 33m, −1h 12m, +29m, +6m, +11m, same"
  tab.click("Use School day")
  expect waits(tab) == "2h 34m, 3h 32m, 3h 28m, 1h 41m, 1h 08m, 3h 33m, 51m"
}

test "a name that's blank, too long or taken is refused, with the reason" {
  tab = open_tab("/")
  save_as(tab, "Mine")
  tab.click("Save")
  expect listed(tab, ".save [role=alert]") == "Give the policy a name first."
  save_as(tab, "x".repeat(41))
  expect listed(tab, ".save [role=alert]") == "That name is too long."
  for taken in ["MINE ", "homes first"] {
    save_as(tab, taken)
    expect listed(tab, ".save [role=alert]") == "There's already a policy with that name."
  }

  expect saved_names(tab) == ["Mine"]
  tab.type("Policy name", "Yours")
  expect listed(tab, ".save [role=alert]") == ""
}

test "a name that would look blank, or like another row's, is refused" {
  tab = open_tab("/")
  for name in ["Traffic  first", "On the sliders", "\u{200b}"] { save_as(tab, name) }
  expect saved_names(tab) == []
}

test "deleting a policy leaves the others and their weights, even after a reload" {
  tab = open_tab("/")
  for homes, name in ["Day", "Day shift", "Night"] {
    tab.type("Homes", "{homes}")
    save_as(tab, name)
  }

  tab.click("Delete Day")
  tab.reload()
  expect saved_names(tab) == ["Day shift", "Night"]
  expect saved_weights(tab) == ["5 5 1 5", "5 5 2 5"]
}

test "of two stored policies that share a name, only the chosen one is deleted" {
  tab = open_blank_tab()
  tab.store(
    :local,
    "policies",
    `{"policies":[{"name":"Twin","weights":{"traffic":4,"buses":0,"homes":0,"hills":0}},`
      + `{"name":"Twin","weights":{"traffic":1,"buses":3,"homes":0,"hills":0}}]}`,
  )
  tab.visit("/")
  tab.click(css(".comparison tbody tr:last-child .delete"))
  expect saved_weights(tab) == ["4 0 0 0"]
}

test "deleting the baseline falls back on Traffic first, and Undo brings it back" {
  tab = open_tab("/")
  tab.type("Homes", "8")
  save_as(tab, "First")
  tab.type("Homes", "0")
  save_as(tab, "Second")
  tab.type("Compared with", "First")
  tab.click("Delete First")
  expect saved_names(tab) == ["Second"] and compared_with(tab) == "Traffic first"

  tab.click("Undo")
  expect compared_with(tab) == "First"
  tab.click("Use First")
  expect tab.value("Homes") == "8"
}

test "Undo doesn't replace a newer policy of the same name" {
  tab = open_tab("/")
  save_as(tab, "Mine")
  tab.click("Delete Mine")
  tab.type("Homes", "9")
  save_as(tab, "Mine")
  tab.click("Undo")
  expect tab.has_text(css(".toasts"), "can't be brought back")
  tab.click("Use Mine")
  expect saved_names(tab) == ["Mine"] and tab.value("Homes") == "9"
}

test "two tabs keep each other's policies" {
  (one, two) = (open_tab("/"), open_tab("/"))
  two.type("Policy name", "Night")
  save_as(one, "Day")
  two.click("Save")
  expect saved_names(one) == ["Day", "Night"]

  one.type("Compared with", "Day")
  two.click("Delete Day")
  expect saved_names(one) == ["Night"] and compared_with(one) == "Traffic first"
}

test "if storage is full, the page keeps the name and doesn't say that it saved" {
  tab = open_tab("/")
  tab.set_storage_full(true)
  save_as(tab, "Mine")
  expect tab.value("Policy name") == "Mine" and not tab.screen().contains("Saved “Mine”")
  expect listed(tab, ".save [role=alert]") == "This browser wouldn't store it."
  expect saved_names(tab).is_empty()
  tab.set_storage_full(false)
  tab.click("Save")
  expect tab.screen().contains("Saved “Mine”")
}

test "if a deletion can't be stored, the page keeps the policy and doesn't say that it's gone" {
  tab = open_tab("/")
  save_as(tab, "Day")
  save_as(tab, "Night")
  tab.type("Compared with", "Day")
  tab.set_storage_full(true)
  tab.click("Delete Day")
  expect saved_names(tab) == ["Day", "Night"] and compared_with(tab) == "Day"
  expect tab.has_text(css(".toasts"), "This browser wouldn't delete “Day”.")
  expect not tab.has_text(css(".toasts"), "Deleted “Day”")

  tab.set_storage_full(false)
  tab.click("Delete Day")
  expect tab.has_text(css(".toasts"), "Deleted “Day”")
  tab.reload()
  expect saved_names(tab) == ["Night"]
}

test "a stored weight that's out of range is reported, and not used" {
  tab = open_blank_tab()
  tab.store(
    :local,
    "policies",
    `{"policies":[{"name":"Odd","weights":{"traffic":-4,"buses":0,"homes":0,"hills":0}}]}`,
  )
  tab.visit("/")
  expect tab.is_visible("The policies saved in this browser couldn't be read.")
  expect saved_names(tab).is_empty()
}
