// When cleared roads first join each stretch to a door.
import ./atlas { Atlas, no_route_is_quicker }
import ./cleared_proofs {
  Cleared, Route, are_open, is_enough, joins_both_ends, no_others_are_joined, same_drives,
  stay_joined,
}
import ./dispatch { Job }
import ./network { Network, Stretch }
import ./quickest { quickest_route }

// A stretch is finished at this second. `number` is its place in the plowing order.
pub data Clearing { stretch: Size, time: Int, number: Size }

// `clearings` are in the order that they're finished, and a *turn* is a place in that list. `turns`
// has the one in which each stretch gets its way out, if it ever does.
pub type WaysOut {
  pub readonly network: Network,
  pub readonly door: Size,
  pub readonly clearings: List<Clearing>,
  turns: List<Size?>,
}
  claim @door < @network.junction_count and are_open(@network, @clearings)
  claim are_in_order(@clearings)
  claim are_exact(@turns, Cleared {
    network: @network,
    door: @door,
    clearings: @clearings,
    count: @clearings.size,
  })

// Each stretch has a way out after its turn and not before, or else has none so far.
spec fn are_exact(turns: [Size?], so_far: Cleared) -> Bool {
  turns.size == so_far.network.stretches.size and every id in 0..turns.size {
    if turns[id] is some(turn) {
      turn < so_far.count
        and so_far.after(turn + 1).has_way_out(id)
        and not so_far.after(turn).has_way_out(id)
    } else {
      not so_far.has_way_out(id)
    }
  }
}

// Stretches that are finished in the same second count one by one, in plowing order.
spec fn are_in_order(clearings: [Clearing]) -> Bool {
  every later in 0..clearings.size {
    every earlier in 0..later {
      (clearings[earlier].time, clearings[earlier].number)
        <= (clearings[later].time, clearings[later].number)
    }
  }
}

// Each clearing is the end of the job that has its number, and each job has one.
spec fn are_those_of(clearings: [Clearing], order: [Job]) -> Bool {
  (every clearing in clearings {
    order.get(clearing.number) is some(job) and ends(clearing, job)
  })
    and every job in order {
      any clearing in clearings { ends(clearing, job) }
    }
}

spec fn ends(clearing: Clearing, job: Job) -> Bool {
  clearing.stretch == job.offer.stretch and clearing.time == job.cleared_at
}

pub fn WaysOut.new(network: Network, door: Size, order: [Job]) -> WaysOut {
  require door < network.junction_count
  require order.all(job => network.stretches.get(job.offer.stretch)?.is_open else false)
  claim result.network == network and result.door == door and are_those_of(result.clearings, order)
  claim never panics
  claim terminates

  clearings = as_finished(order)
  WaysOut { network, door, clearings, turns: turns_out(network, door, clearings) }
}

fn as_finished(order: [Job]) -> List<Clearing> {
  claim are_those_of(result, order) and are_in_order(result)

  clearings = List.filled_by(order.size, number => Clearing {
    stretch: order[number].offer.stretch,
    time: order[number].cleared_at,
    number,
  })

  clearings.sorted_by(clearing => (clearing.time, clearing.number))
}

// A cleared stretch waits until one of its ends is joined to the door. Then both are, which may let
// out others that were waiting.
fn turns_out(network: Network, door: Size, clearings: [Clearing]) -> List<Size?> {
  proved require door < network.junction_count and are_open(network, clearings)
  spec cleared = Cleared { network, door, clearings, count: clearings.size }
  claim are_exact(result, cleared)
  claim never panics
  claim terminates

  stretches = network.stretches
  var turns = List<Size?>.filled(stretches.size, none)
  var is_joined = List.filled(network.junction_count, false)
  var waiting = List<Size>()
  is_joined[door] = true
  proof is_enough(cleared.after(0), door, Route { stretches: [] })
  for turn, clearing in clearings {
    invariant are_exact(turns, cleared.after(turn))
    invariant cleared.after(turn).joins(is_joined) and is_joined[door]
    invariant are_out_or_waiting(cleared.after(turn), turns, is_joined, waiting)

    spec now = cleared.after(turn + 1)
    spec before = turns
    proof stay_joined(cleared.after(turn), is_joined)
    waiting.push(clearing.stretch)
    while waiting.find_where(id => touches_any(stretches[id], is_joined)) is some(at) {
      invariant now.joins(is_joined) and is_joined[door] and turns.size == stretches.size
      invariant are_out_or_waiting(now, turns, is_joined, waiting)
      invariant every id in 0..turns.size {
        turns[id] == before[id]
          or (before[id] is none and turns[id] == turn and now.has_way_out(id))
      }

      decreases waiting.size

      id = waiting.remove(at)
      proof joins_both_ends(now, id)
      if turns[id] is none { turns[id] = turn }
      is_joined[stretches[id].from] = true
      is_joined[stretches[id].to] = true
    }

    // So those that are still waiting have no way out yet.
    proof no_others_are_joined(now, is_joined)
  }

  turns
}

fn touches_any(stretch: Stretch, is_joined: [Bool]) -> Bool {
  is_joined[stretch.from] or is_joined[stretch.to]
}

// Only cleared stretches are waiting, and any other that's cleared is out, with both ends joined.
spec fn are_out_or_waiting(
  cleared: Cleared,
  turns: [Size?],
  is_joined: [Bool],
  waiting: [Size],
) -> Bool {
  (every id in waiting { id < cleared.network.stretches.size and cleared.has(id) })
    and every id, stretch in cleared.network.stretches {
      if cleared.has(id) and not waiting.has(id) {
        turns[id] is not none and is_joined[stretch.from] and is_joined[stretch.to]
      }
    }
}

// The clearing that gives stretch `id` its way out. It may be the stretch's own.
pub fn WaysOut.given_by(self, id: Size) -> Clearing? { @clearings[try @turns[id]] }

// The second at which stretch `id` gets its way out.
pub fn WaysOut.time(self, id: Size) -> Int? { @given_by(id)?.time }

spec fn WaysOut.after(self, count: Int) -> Cleared {
  Cleared { network: @network, door: @door, clearings: @clearings, count }
}

// The quickest drive to the door from whichever end of stretch `id` is quicker, over just the roads
// that are cleared when it gets its way out.
pub fn WaysOut.drive(self, id: Size) -> List<Size>? {
  require id < @network.stretches.size
  spec cleared = @after((@turns[id] else 0) + 1)
  claim (result is none) == (@turns[id] is none)
  claim if result is some(drive) { cleared.is_drive_out(id, drive) }
  claim every other: Route {
    if result is some(drive) and cleared.is_drive_out(id, other.stretches) {
      @network.drive_seconds(drive) <= @network.drive_seconds(other.stretches)
    }
  }

  claim never panics
  claim terminates

  turn = try @turns[id]
  atlas = Atlas(@only_cleared(turn + 1))

  // No drive over cleared roads is quicker than this atlas's.
  prove every other: Route {
    every end in 0..@network.junction_count {
      if cleared.is_drive(end, other.stretches) {
        atlas.seconds(end, @door) is some(best) and best <= @network.drive_seconds(other.stretches)
      }
    }
  } by {
    same_drives(cleared, atlas.network, end, other.stretches)
    no_route_is_quicker(atlas, end, @door, other.stretches)
  }

  // Both ends have a drive, so the panic can't be reached.
  proof joins_both_ends(cleared, id)
  (from, to) = (@network.stretches[id].from, @network.stretches[id].to)
  (some(by_from), some(by_to)) = (atlas.seconds(from, @door), atlas.seconds(to, @door))
    else panic("cleared roads join both ends to the door")
  start = if by_from <= by_to { from } else { to }
  drive = quickest_route(atlas, start, @door)
  proof same_drives(cleared, atlas.network, start, drive)
  drive
}

fn WaysOut.only_cleared(self, count: Size) -> Network {
  proved require count <= @clearings.size
  claim @after(count).are_all_that_is_open_in(result)

  stretches = List.filled_by(@network.stretches.size, id => Stretch {
    ..@network.stretches[id],
    is_open: @network.stretches[id].is_open and @clearings[..count].any(it => it.stretch == id),
  })

  Network { ..@network, stretches }
}

pub spec fn WaysOut.is_cleared_by(self, time: Int, id: Size) -> Bool {
  any clearing in @clearings { clearing.stretch == id and clearing.time <= time }
}

// By this second, stretch `id` is cleared, and so is all of this route from one of its ends to the
// door.
pub spec fn WaysOut.gets_out_by(self, time: Int, id: Size, route: [Size]) -> Bool {
  stretch = @network.stretches.get(id) else return false
  (@network.is_route(stretch.from, @door, route) or @network.is_route(stretch.to, @door, route))
    and @is_cleared_by(time, id)
    and every step in route { @is_cleared_by(time, step) }
}

pub proof fn the_drive_is_clear(ways: WaysOut, id: Size) {
  require id < ways.network.stretches.size
  claim (ways.time(id) is none) == (ways.drive(id) is none)
  claim if ways.time(id) is some(time) and ways.drive(id) is some(drive) {
    ways.gets_out_by(time, id, drive)
  }
}

pub proof fn no_route_is_clear_sooner(ways: WaysOut, time: Int, id: Size, route: [Size]) {
  require ways.gets_out_by(time, id, route)
  claim ways.time(id) is some(given) and given <= time
}
