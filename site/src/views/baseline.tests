// The policy that the others are compared with is the one that was chosen.
import json
import test_tabs { BrowserTab, open_tab }
import ../county/policy { Policy, presets }
import ../county/shelf { Shelf }
import ../county/weights { Weights }
import ./acting { save_as }
import ./reading { listed, policy_names, row_parts }

with test_tabs

test "a new policy doesn't become the baseline by taking a deleted one's name" {
  (one, two) = (open_tab("/"), open_tab("/"))
  from_traffic_first = listed(one, ".waits .change")
  save_as(one, "Day")
  one.type("Compared with", "Day")
  two.click("Delete Day")
  expect listed(one, ".waits .change") == from_traffic_first

  two.type("Homes", "0")
  save_as(two, "Day")
  expect listed(one, ".waits .change") == from_traffic_first
}

// These can only have been stored by hand. No two have the same waits.
const namesakes: List<Policy> = [
  Policy { name: "Twin", weights: Weights { traffic: 4, buses: 0, homes: 0, hills: 0 } },
  Policy { name: "Twin", weights: Weights { traffic: 0, buses: 4, homes: 0, hills: 0 } },
  Policy { name: "Homes first", weights: Weights { traffic: 0, buses: 0, homes: 0, hills: 4 } },
]

// The row of the table that doesn't differ from the baseline, not counting the sliders' own.
fn baseline_row(tab: BrowserTab) -> Size? {
  rows = List.filled_by(policy_names(tab).size, at => row_parts(tab, at, ".change"))
  rows[1..].find_where(row => row == List<Text>.filled(8, "same"))
}

test "the chosen policy is the baseline while it's stored, and Traffic first is otherwise" {
  set_time_limit(120s)
  at = each(0..namesakes.size)
  tab = open_tab("/")
  tab.store(:local, "policies", json.encode(Shelf { policies: namesakes }))
  for _ in 0..presets.size + at { tab.press_in("Compared with", "down") }

  shelves: List<List<Int>> = [[0, 1, 2], [2, 1, 0], [1, 2], [2, 0], [0, 1], [], [0], [1], [2]]
  for kept in shelves {
    policies = kept.map(it => namesakes[it])
    tab.store(:local, "policies", json.encode(Shelf { policies }))
    expect baseline_row(tab) == ((presets + policies).find(namesakes[at]) else 0)
  }
}
