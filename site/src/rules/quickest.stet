// Which stretches are on the quickest drive from one junction to another.
import ./atlas { Atlas, no_route_is_quicker }
import ./network { Network, Stretch }

// Where drives tie, all of them count.
pub fn is_on_the_way(atlas: Atlas, id: Size, start: Size, goal: Size) -> Bool {
  require start < atlas.network.junction_count and goal < atlas.network.junction_count

  stretch = atlas.network.stretches.get(id) else return false
  quickest = atlas.seconds(start, goal) else return false
  seconds_by(atlas, stretch, stretch.from, start, goal) == quickest
    or seconds_by(atlas, stretch, stretch.to, start, goal) == quickest
}

// How long the quickest drive takes that goes along this stretch from `entry`.
fn seconds_by(atlas: Atlas, stretch: Stretch, entry: Size, start: Size, goal: Size) -> Int? {
  if not stretch.is_open { return none }
  before = try atlas.seconds(start, entry)
  after = try atlas.seconds(stretch.other_end(entry), goal)
  before + stretch.drive_seconds + after
}

// The route is open, and takes the atlas's time, so no other is quicker.
pub spec fn is_quickest(atlas: Atlas, start: Size, goal: Size, route: [Size]) -> Bool {
  atlas.network.is_route(start, goal, route)
    and atlas.seconds(start, goal) == atlas.network.drive_seconds(route)
}

// No stretch of any quickest drive is left out.
pub proof fn all_of_a_drive_counts(atlas: Atlas, start: Size, goal: Size, route: [Size]) {
  require start < atlas.network.junction_count and goal < atlas.network.junction_count
  require is_quickest(atlas, start, goal, route)
  claim every id in route { is_on_the_way(atlas, id, start, goal) }

  the_rest_counts(atlas, start, goal, [], start, route)
}

// A stretch only counts if some quickest drive goes along it.
pub proof fn nothing_else_counts(atlas: Atlas, id: Size, start: Size, goal: Size) {
  require start < atlas.network.junction_count and goal < atlas.network.junction_count
  require is_on_the_way(atlas, id, start, goal)

  spec stretch = atlas.network.stretches[id]
  claim is_quickest(atlas, start, goal, route_by(atlas, id, stretch.from, start, goal))
    or is_quickest(atlas, start, goal, route_by(atlas, id, stretch.to, start, goal))

  // The drive may go along it this way.
  takes_that_long(atlas, id, stretch.from, start, goal)

  // Or it may go the other.
  takes_that_long(atlas, id, stretch.to, start, goal)
}

// The route of someone who follows the atlas's signs.
pub spec fn signposted(atlas: Atlas, start: Size, goal: Size) -> [Size] {
  require start < atlas.network.junction_count and goal < atlas.network.junction_count
  decreases atlas.seconds(start, goal) else 0

  if start == goal or atlas.seconds(start, goal) is none { return [] }
  id = atlas.next_stretch(start, goal)
  [id] + signposted(atlas, atlas.network.stretches[id].other_end(start), goal)
}

pub fn quickest_route(atlas: Atlas, start: Size, goal: Size) -> List<Size> {
  require start < atlas.network.junction_count and goal < atlas.network.junction_count
  require atlas.seconds(start, goal) is not none
  claim is_quickest(atlas, start, goal, result)
  claim never panics
  claim terminates

  proof signs_are_quickest(atlas, start, goal)
  var route = List<Size>(), here = start
  while here != goal {
    invariant route + signposted(atlas, here, goal) == signposted(atlas, start, goal)
    decreases atlas.seconds(here, goal) else 0

    id = atlas.next_stretch(here, goal)
    route.push(id)
    here = atlas.network.stretches[id].other_end(here)
  }

  route
}

pub proof fn signs_are_quickest(atlas: Atlas, start: Size, goal: Size) {
  require start < atlas.network.junction_count and goal < atlas.network.junction_count
  require atlas.seconds(start, goal) is not none
  claim is_quickest(atlas, start, goal, signposted(atlas, start, goal))
  decreases atlas.seconds(start, goal) else 0

  if start != goal {
    stretch = atlas.network.stretches[atlas.next_stretch(start, goal)]
    signs_are_quickest(atlas, stretch.other_end(start), goal)
  }
}

// The drive that `seconds_by` times.
spec fn route_by(atlas: Atlas, id: Size, entry: Size, start: Size, goal: Size) -> [Size] {
  exit = atlas.network.stretches[id].other_end(entry)
  signposted(atlas, start, entry) + ([id] + signposted(atlas, exit, goal))
}

proof fn takes_that_long(atlas: Atlas, id: Size, entry: Size, start: Size, goal: Size) {
  spec network = atlas.network

  require start < network.junction_count and goal < network.junction_count
  require id < network.stretches.size and network.stretches[id].touches(entry)

  spec seconds = seconds_by(atlas, network.stretches[id], entry, start, goal)
  spec route = route_by(atlas, id, entry, start, goal)
  claim if seconds is not none {
    network.is_route(start, goal, route) and seconds == network.drive_seconds(route)
  }

  if seconds is not none {
    exit = network.stretches[id].other_end(entry)
    (before, after) = (signposted(atlas, start, entry), signposted(atlas, exit, goal))
    signs_are_quickest(atlas, start, entry)
    signs_are_quickest(atlas, exit, goal)
    routes_join(network, start, entry, goal, before, [id] + after)
  }
}

// A quickest drive has come as far as `here`.
proof fn the_rest_counts(
  atlas: Atlas,
  start: Size,
  goal: Size,
  done: [Size],
  here: Size,
  rest: [Size],
) {
  spec network = atlas.network

  require max(max(start, here), goal) < network.junction_count
  require network.is_route(start, here, done) and network.is_route(here, goal, rest)
  require atlas.seconds(start, goal) == network.drive_seconds(done) + network.drive_seconds(rest)

  claim every id in rest { is_on_the_way(atlas, id, start, goal) }

  decreases rest.size

  if rest.first() is some(id) {
    next = network.stretches[id].other_end(here)

    // The atlas's way along this stretch is no slower than this drive.
    no_route_is_quicker(atlas, start, here, done)
    no_route_is_quicker(atlas, next, goal, rest[1..])

    // Nor is it quicker.
    takes_that_long(atlas, id, here, start, goal)
    no_route_is_quicker(atlas, start, goal, route_by(atlas, id, here, start, goal))

    routes_join(network, start, here, next, done, [id])
    the_rest_counts(atlas, start, goal, done + [id], next, rest[1..])
  }
}

proof fn routes_join(
  network: Network,
  start: Size,
  middle: Size,
  goal: Size,
  first: [Size],
  second: [Size],
) {
  require network.is_route(start, middle, first) and network.is_route(middle, goal, second)
  claim network.is_route(start, goal, first + second)

  if first.first() is some(id) {
    routes_join(network, network.stretches[id].other_end(start), middle, goal, first[1..], second)
  }
}
