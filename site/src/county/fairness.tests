import ../rules/dispatch { Fleet }
import ./county { atlas_without, section_named }
import ./rushes { no_rushes }

// Only Ledge Road and Highledge's loop can be reached, so storms are short, and many settings tie.
const closed: List<Size> =
  ["Depot Street #1", "North Street #1", "Quarry Hill #1", "Notch Road #1"].map(section_named)

test "a tie goes to the lowest weights, however the search is cut into parts" {
  set_time_limit(120s)
  (fleet, start) =
    (Fleet { plows: 1, hopper: 2000 }, Weights { traffic: 0, buses: 0, homes: 0, hills: 10 })
  conditions = Conditions {
    atlas: atlas_without(closed),
    rushes: no_rushes,
    fleet,
    until: :cleared,
  }

  var search = Search(conditions, start)
  part = each(16, 200, 20_000)
  while not search.is_finished() { search = search.after(part) }

  var tied = List<(Int, Int, Int, Int)>()
  for traffic in 0..=10 {
    for buses in 0..=10 {
      for homes in 0..=10 {
        for hills in 0..=10 {
          score = unfairness(Outcome(conditions, Weights { traffic, buses, homes, hills }))
          expect score >= search.least
          if score == search.least { tied.push((traffic, buses, homes, hills)) }
        }
      }
    }
  }

  best = search.best
  expect tied.size > 1 and tied[0] == (best.traffic, best.buses, best.homes, best.hills)
}
