// What's stored when tabs share the policies, and the browser refuses some of their changes.
import json
import test_tabs { BrowserTab, open_tab }
import ../county/policy { even_handed }
import ../views/reading { save_as, saved_names }

with test_tabs

fn shelf_of(names: [Text]) -> Text {
  json.encode(Shelf { policies: names.map(name => Policy { ..even_handed, name }) })
}

test "a tab whose save was refused can save again, after another tab has" {
  (one, two) = (open_tab("/"), open_tab("/"))
  one.set_storage_full(true)
  save_as(one, "Day")
  one.set_storage_full(false)
  save_as(two, "Night")
  one.click("Save")
  expect saved_names(one) == ["Night", "Day"]
}

test "a refused deletion doesn't erase a policy that was saved while the tab slept" {
  tab = open_tab("/")
  save_as(tab, "Day")
  tab.store(:local, "policies", shelf_of(["Day", "Night"]), is_heard: false)
  tab.set_storage_full(true)
  tab.click("Delete Day")
  tab.set_storage_full(false)
  tab.click("Delete Day")
  tab.reload()
  expect saved_names(tab) == ["Night"]
}
