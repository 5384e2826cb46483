// The quickest way from every junction to every other. It depends only on which roads are open, so
// one atlas serves for any number of policies.
import ./network { Network, Stretch, max_junctions, max_stretch_seconds }

pub const max_drive_seconds = max_junctions * max_stretch_seconds

// A signpost says how far away a goal is, and which stretch to take. The goal's own has no stretch.
pub data Sign { seconds: Int, stretch: Size? } where 0 <= seconds <= max_drive_seconds

// `signs[goal][junction]` is none if there's no way from that junction to that goal.
pub type Atlas { pub readonly network: Network, signs: List<List<Sign?>> }
  claim @signs.size == @network.junction_count
  claim every goal in 0..@signs.size { are_right(@network, goal, @signs[goal]) }

pub fn Atlas.new(network: Network) -> Atlas {
  claim result.network == network
  claim never panics
  claim terminates

  Atlas { network, signs: List.filled_by(network.junction_count, goal => signs_to(network, goal)) }
}

// How long the quickest drive takes, or none if the open roads don't connect the two.
pub fn Atlas.seconds(self, start: Size, goal: Size) -> Int? {
  require start < @network.junction_count and goal < @network.junction_count
  claim 0 <= (result else 0) <= max_drive_seconds

  @signs[goal][start]?.seconds
}

// Whether the open roads connect a junction with the yard.
pub fn Atlas.reaches(self, junction: Size) -> Bool {
  junction < @network.junction_count and @seconds(junction, @network.yard) is not none
}

// Whether a plow can get to stretch `id` and drive along it.
pub fn Atlas.can_clear(self, id: Size) -> Bool {
  stretch = @network.stretches.get(id) else return false
  stretch.is_open and @reaches(stretch.from) and @reaches(stretch.to)
}

// Makes the chosen stretches hospital access too. That changes no drive, so the signs stand.
pub fn Atlas.promoting(take self, chosen: [Bool]) -> Atlas {
  require chosen.size == @network.stretches.size
  claim every start in 0..@network.junction_count {
    every goal in 0..@network.junction_count {
      result.seconds(start, goal) == @seconds(start, goal)
    }
  }

  stretches = List.filled_by(@network.stretches.size, id => Stretch {
    ..@network.stretches[id],
    is_hospital_access: @network.stretches[id].is_hospital_access or chosen[id],
  })

  Atlas { ..self, network: Network { ..@network, stretches } }
}

// The first stretch of the quickest drive.
pub fn Atlas.next_stretch(self, start: Size, goal: Size) -> Size {
  require start < @network.junction_count and goal < @network.junction_count
  proved require start != goal and @seconds(start, goal) is not none
  claim result < @network.stretches.size
  claim @network.joins(result, start, @network.stretches[result].other_end(start))
  claim @seconds(@network.stretches[result].other_end(start), goal) is some(rest)
    and @seconds(start, goal) == rest + @network.stretches[result].drive_seconds
  claim never panics

  @signs[goal][start]?.stretch else panic("every sign but the goal's names a stretch")
}

// If there's any way from one junction to another, the atlas knows one that's at least as quick.
pub proof fn no_route_is_quicker(atlas: Atlas, start: Size, goal: Size, route: [Size]) {
  require start < atlas.network.junction_count and goal < atlas.network.junction_count
  require atlas.network.is_route(start, goal, route)
  claim atlas.seconds(start, goal) is some(best) and best <= atlas.network.drive_seconds(route)

  if route.first() is some(first) {
    no_route_is_quicker(atlas, atlas.network.stretches[first].other_end(start), goal, route[1..])
  }
}

// An open stretch can be cleared if there's any way at all between the yard and one of its ends.
pub proof fn no_way_is_overlooked(atlas: Atlas, id: Size, end: Size, route: [Size]) {
  require atlas.network.stretches.get(id) is some(stretch)
    and stretch.is_open
    and stretch.touches(end)
  require atlas.network.is_route(end, atlas.network.yard, route)
  claim atlas.can_clear(id)

  no_route_is_quicker(atlas, end, atlas.network.yard, route)
}

// If a plow can get to the end of a route, it can clear all of it.
pub proof fn can_clear_route(atlas: Atlas, start: Size, goal: Size, route: [Size]) {
  require atlas.network.is_route(start, goal, route) and atlas.reaches(goal)
  claim atlas.reaches(start) and every id in route { atlas.can_clear(id) }

  if route.first() is some(first) {
    can_clear_route(atlas, atlas.network.stretches[first].other_end(start), goal, route[1..])
  }
}

// Two junctions that are connected with the yard are connected with each other.
pub proof fn are_connected(atlas: Atlas, start: Size, goal: Size) {
  require atlas.reaches(start) and atlas.reaches(goal)
  claim atlas.seconds(start, goal) is not none

  // The goal has a way to itself, so the yard has a way to it.
  goes_where_the_yard_does(atlas, goal, goal)

  // And so the start has one too.
  goes_where_the_yard_does(atlas, start, goal)
}

proof fn goes_where_the_yard_does(atlas: Atlas, start: Size, goal: Size) {
  require atlas.reaches(start) and goal < atlas.network.junction_count
  claim (atlas.seconds(start, goal) is none) == (atlas.seconds(atlas.network.yard, goal) is none)
  decreases atlas.seconds(start, atlas.network.yard) else 0

  if start != atlas.network.yard {
    stretch = atlas.network.stretches[atlas.next_stretch(start, atlas.network.yard)]
    goes_where_the_yard_does(atlas, stretch.other_end(start), goal)
  }
}

// This is Bellman and Ford's method: take shortcuts until there are none left.
fn signs_to(network: Network, goal: Size) -> List<Sign?> {
  require goal < network.junction_count
  claim are_right(network, goal, result)

  var signs = List<Sign?>.filled(network.junction_count, none)
  signs[goal] = Sign { seconds: 0, stretch: none }
  loop {
    invariant lead_to(network, goal, signs) and are_bounded(signs)
    decreases (missing(signs), total_seconds(signs))

    spec before = signs
    var has_changed = false
    for id, stretch in network.stretches {
      invariant has_changed or every done in 0..id { is_settled(network, signs, done) }
      invariant if has_changed { improve_on(signs, before) } else { signs == before }
      invariant are_bounded(signs)

      if shortcut(network, signs, id, stretch.from) is some(sign) {
        signs[stretch.from] = sign
        has_changed = true
      } else if shortcut(network, signs, id, stretch.to) is some(sign) {
        signs[stretch.to] = sign
        has_changed = true
      }
    }

    if not has_changed { return signs }
  }
}

// A better sign for a junction, if leaving it by stretch `id` beats the one that it has.
fn shortcut(network: Network, signs: [Sign?], id: Size, junction: Size) -> Sign? {
  stretch = network.stretches[id]
  if not stretch.is_open { return none }
  beyond = try signs[stretch.other_end(junction)]
  seconds = beyond.seconds + stretch.drive_seconds
  if signs[junction] is some(sign) and sign.seconds <= seconds { return none }
  Sign { seconds, stretch: id }
}

// A shortcut gives a junction its first sign or a quicker one, and neither can go on forever.
spec fn improve_on(signs: [Sign?], before: [Sign?]) -> Bool {
  missing(signs) < missing(before)
    or (missing(signs) == missing(before) and total_seconds(signs) < total_seconds(before))
}

// Each junction that has a sign adds at most one stretch to the longest drive.
spec fn are_bounded(signs: [Sign?]) -> Bool {
  longest = max_stretch_seconds * (signs.size - missing(signs))
  every sign in signs { (sign?.seconds else 0) <= longest }
}

spec fn missing(signs: [Sign?]) -> Int { signs.count(sign => sign is none) }

spec fn total_seconds(signs: [Sign?]) -> Int { signs.sum(sign => sign?.seconds else 0) }

spec fn are_right(network: Network, goal: Int, signs: [Sign?]) -> Bool {
  lead_to(network, goal, signs)
    and every id in 0..network.stretches.size { is_settled(network, signs, id) }
}

// Whoever follows the signs gets to the goal, in no more time than they say.
spec fn lead_to(network: Network, goal: Int, signs: [Sign?]) -> Bool {
  signs.size == network.junction_count
    and 0 <= goal < signs.size
    and signs[goal]?.seconds == 0
    and every junction in 0..signs.size {
      junction == goal or points_nearer(network, signs, junction)
    }
}

spec fn points_nearer(network: Network, signs: [Sign?], junction: Size) -> Bool {
  sign = signs[junction] else return true
  id = sign.stretch else return false
  stretch = network.stretches.get(id) else return false
  next = stretch.other_end(junction)
  network.joins(id, junction, next)
    and signs[next] is some(beyond)
    and beyond.seconds + stretch.drive_seconds <= sign.seconds
}

// The stretch is no shortcut from either of its ends.
spec fn is_settled(network: Network, signs: [Sign?], id: Int) -> Bool {
  stretch = network.stretches[id]
  if not stretch.is_open { return true }
  match (signs[stretch.from], signs[stretch.to]) {
    (some(a), some(b)) => (a.seconds - b.seconds).abs() <= stretch.drive_seconds
    (none, none) => true
    else => false
  }
}
