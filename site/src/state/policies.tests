// What's stored when tabs share the policies, and the browser refuses some of their changes.
import json
import random
import test_tabs { BrowserTab, open_tab, wait }
import ../county/policy { even_handed }
import ../views/acting { save_as }
import ../views/reading { saved_names }

with test_tabs

fn shelf_of(names: [Text]) -> Text {
  json.encode(Shelf { policies: names.map(name => Policy { ..even_handed, name }) })
}

test "a tab whose save was refused can save again, after another tab has" {
  (one, two) = (open_tab("/"), open_tab("/"))
  one.set_storage_full(true)
  save_as(one, "Day")
  one.set_storage_full(false)
  save_as(two, "Night")
  one.click("Save")
  expect saved_names(one) == ["Night", "Day"]
}

test "a refused deletion doesn't erase a policy that was saved while the tab slept" {
  tab = open_tab("/")
  save_as(tab, "Day")
  tab.store(:local, "policies", shelf_of(["Day", "Night"]), is_heard: false)
  tab.set_storage_full(true)
  tab.click("Delete Day")
  tab.set_storage_full(false)
  tab.click("Delete Day")
  tab.reload()
  expect saved_names(tab) == ["Night"]
}

test "stored text that a save can't keep is set aside, even after a refusal" {
  (text, aside) = each(("nonsense", "unread"), (`{"policies":[],"newer":1}`, "replaced"))
  tab = open_tab("/")
  tab.store(:local, "policies", text)
  tab.reload()
  tab.set_storage_full(true)
  save_as(tab, "Day")
  expect tab.stored(:local, "policies") == text
  tab.set_storage_full(false)
  tab.click("Save")
  expect saved_names(tab) == ["Day"] and tab.stored(:local, "policies.{aside}") == text
}

type Name = day | night | storm

// With `save_unheard`, a third tab saves while these two sleep.
type Deed = save | delete | delete_and_undo | save_unheard
type Turn { is_first_tab: Bool, deed: Deed, name: Name, is_refused: Bool }

fn drawn_turns(seed: Int) -> List<Turn> {
  var draws = random.new(seed), turns = List<Turn>()
  for _ in 0..30 {
    turns.push(Turn {
      is_first_tab: draws.below(2) == 0,
      deed: Deed.all[draws.below(Deed.all.size)],
      name: Name.all[draws.below(Name.all.size)],
      is_refused: draws.below(3) == 0,
    })
  }

  turns
}

// Takes the turn, and returns the names that should be stored afterward.
fn Turn.play(self, tab: BrowserTab, before: [Text]) -> List<Text> {
  name: Text = @name.name
  others = before.filter(other => other != name)
  added: List<Text> = if before.has(name) { before } else { before + [name] }
  match @deed {
    :save_unheard => {
      tab.store(:local, "policies", shelf_of(added), is_heard: false)
      added
    }
    :save => {
      save_as(tab, name)
      if @is_refused { before } else { added }
    }
    :delete | :delete_and_undo => {
      if not saved_names(tab).has(name) { return before }
      tab.click("Delete {name}")
      if @is_refused { return before }
      if @deed == :delete { return others }
      tab.click("Undo")
      others + [name]
    }
  }
}

// Opening the tabs is the slow part, so this plays a few long sessions and not many short ones.
test "just the changes that weren't refused are stored, and both tabs show them" {
  set_time_limit(120s)
  turns = drawn_turns(each(0..8))
  (one, two) = (open_tab("/"), open_tab("/"))
  var names = List<Text>()
  for turn in turns {
    tab = if turn.is_first_tab { one } else { two }
    tab.set_storage_full(turn.is_refused and turn.deed != :save_unheard)
    after = turn.play(tab, names)
    expect (tab.stored(:local, "policies") else shelf_of([])) == shelf_of(after)
    if after != names and turn.deed != :save_unheard {
      expect saved_names(one) == after and saved_names(two) == after
    }

    names = after

    // The toasts go, so that there's only one Undo at a time.
    wait(20s)
  }
}
