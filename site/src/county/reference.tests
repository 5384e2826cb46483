// Works out the county's figures a second time, from the tables of roads and courses. It shares
// those tables and the network's types with the page, but none of its arithmetic.
import ../rules/model { Drives, Way, slow_drives, slow_order, slow_ways_out }
import ../rules/network { Network, Stretch }
import ./courses { Point, course, hospital, yard }
import ./roads { Road, Village }
import ./until { Until }

// One stretch of a road. Its length is in hundredths of a mile.
pub data Piece { road: Road, name: Text, from: Point, to: Point, length: Int }

pub const pieces: List<Piece> = cut_roads()

fn cut_roads() -> List<Piece> {
  var found = List<Piece>()
  for road in Road.all {
    points = course(road)
    for part in 1..points.size {
      (from, to) = (points[part - 1], points[part])
      name = if points.size > 2 { "{road.label} #{part}" } else { "{road.label}" }
      found.push(Piece { road, name, from, to, length: length_of(to.x - from.x, to.y - from.y) })
    }
  }

  found
}

// A hundredth of a mile is 0.8 units. This counts up until another half of one would be too far.
fn length_of(across: Int, down: Int) -> Int {
  var length = 0
  while (8 * length + 4).pow(2) <= 100 * (across * across + down * down) { length += 1 }
  length
}

pub fn Piece.is_for_hospital(self) -> Bool {
  @road is :hospital_drive | :main_street | :route_9_east
}

pub fn Piece.pounds(self) -> Int { @length * (10 + @road.grade) / 2 }

// A plow goes half as fast as this with its blade down.
fn Piece.miles_an_hour(self) -> Int {
  if @road.grade >= 7 { 20 } else if @road.vehicles >= 5000 { 40 } else { 30 }
}

// For traffic, buses, homes and hills, which is the order of any list of weights here.
fn Piece.amounts(self) -> List<Int> {
  [@road.vehicles * @length, @road.buses * @length, @road.homes, @road.grade * @length]
}

pub fn slow_points(weights: [Int]) -> List<Int> {
  var points = List.filled(pieces.size, 0)
  for factor, weight in weights {
    whole = pieces.sum(piece => piece.amounts()[factor])
    for id, piece in pieces {
      points[id] += weight * (10_000 * piece.amounts()[factor] / whole)
    }
  }

  points
}

// `ends` has the junctions that the hospital is approached from, with the west first.
pub data Survey { network: Network, drives: Drives, ends: List<Size>, door: Size }

// The county, with the stretches that have these names closed.
pub fn survey(closed: [Text]) -> Survey {
  var numbers = Map<Point, Size>(), stretches = List<Stretch>()
  for piece in pieces {
    for end in [piece.from, piece.to] {
      if not numbers.has(end) { numbers[end] = numbers.size }
    }

    stretches.push(Stretch {
      from: numbers[piece.from],
      to: numbers[piece.to],
      drive_seconds: 36 * piece.length / piece.miles_an_hour(),
      plow_seconds: 72 * piece.length / piece.miles_an_hour(),
      salt: piece.pounds(),
      is_hospital_access: piece.is_for_hospital(),
      is_open: not closed.has(piece.name),
    })
  }

  ends: List<Size> = [numbers[Point { x: 360, y: 335 }], numbers[Point { x: 715, y: 318 }]]
  door = numbers[hospital]
  roads = Network { junction_count: numbers.size, yard: numbers[yard], stretches }
  drives = slow_drives(roads)
  for end in ends { mark_drives(edit stretches, drives, end, door) }
  Survey { network: Network { ..roads, stretches }, drives, ends, door }
}

// Drives to the door, taking every turn that loses no time, and marks the stretches on the way.
fn mark_drives(edit stretches: List<Stretch>, drives: Drives, here: Size, door: Size) {
  left = drives[here][door] else return
  for id in 0..stretches.size {
    stretch = stretches[id]
    for (entry, exit) in [(stretch.from, stretch.to), (stretch.to, stretch.from)] {
      if stretch.is_open and entry == here and drives[exit][door] == left - stretch.drive_seconds {
        stretches[id].is_hospital_access = true
        mark_drives(edit stretches, drives, exit, door)
      }
    }
  }
}

pub fn Survey.has_way_in(self, end: Size) -> Bool { @drives[end][@door] is not none }

pub fn Survey.is_blocked(self) -> Bool {
  not @ends.any(end => @has_way_in(end)) or @drives[@network.yard][@door] is none
}

// `waits_for` has, for each stretch, the job that ends the chosen wait.
pub data Storm { order: List<Way>, hospital_cleared_at: Int?, waits_for: List<Way?> }

// The name of a stretch that's rushed, and the minute of the call.
pub type Call = (Text, Int)

// The defaults are what the page opens with.
pub fn Survey.storm(
  self,
  weights: [Int],
  plows: Int = 3,
  tons: Int = 4,
  until: Until = :cleared,
  calls: [Call] = [],
) -> Storm {
  minutes = pieces.map(piece => calls.first_where(call => call.0 == piece.name)?.1)
  order = slow_order(@network, @drives, slow_points(weights), minutes, plows, tons * 2000)
  access = order.filter(way => @network.stretches[way.id].is_hospital_access)
  last = access.map(way => way.after.time).max()
  waits_for = match until {
    :cleared => List.filled_by(pieces.size, id => order.first_where(way => way.id == id))
    :way_out => slow_ways_out(@network, @door, order)
  }

  Storm { order, hospital_cleared_at: if @is_blocked() { none } else { last }, waits_for }
}

pub fn Storm.cleared_at(self, id: Int) -> Int? {
  @order.first_where(way => way.id == id)?.after.time
}

pub fn Storm.wait_ends_at(self, id: Int) -> Int? { @waits_for[id]?.after.time }

pub fn Storm.finish(self) -> Int { @order.map(way => way.after.time).max() else 0 }

pub fn Storm.salt_trips(self) -> Int { @order.count(way => way.reloads) }

// The average minutes, the homes that are served and those that are cut off, going home by home.
pub fn Storm.wait_in(self, villages: [Village]) -> (Int?, Int, Int) {
  var times = List<Int>(), cut_off = 0
  for id, piece in pieces {
    if not villages.has(piece.road.village) { continue }
    for _ in 0..piece.road.homes {
      if @wait_ends_at(id) is some(time) { times.push(time) } else { cut_off += 1 }
    }
  }

  if times.is_empty() { return (none, 0, cut_off) }
  ((F64(times.sum()) / F64(60 * times.size)).round().to_int(), times.size, cut_off)
}

pub fn Storm.last_home_in(self, village: Village) -> Int? {
  ids = List.filled_by(pieces.size, id => id).filter(id => pieces[id].road.village == village)
  ids
    .flat_map(id => List.filled(pieces[id].road.homes, id))
    .filter_map(id => @wait_ends_at(id))
    .max()
}

// Each village's wait in minutes.
pub fn Storm.waits(self) -> List<Int?> { Village.all.map(village => @wait_in([village]).0) }

// For each stretch that holds up others: which it is, when it's cleared, the homes that it holds up
// and their longest extra wait. The storm's wait has to be for a way out.
pub fn Storm.hold_ups(self) -> List<(Int, Int, Int, Int)> {
  var homes = List.filled(pieces.size, 0), longest = List.filled(pieces.size, 0)
  for way in @order {
    last = @waits_for[way.id] else continue
    extra = (last.after.time + 59) / 60 - (way.after.time + 59) / 60
    if extra != 0 { homes[last.id] += pieces[way.id].road.homes }
    longest[last.id] = max(longest[last.id], extra)
  }

  @order
    .filter(way => longest[way.id] != 0)
    .sorted_by(way => -homes[way.id])
    .map(way => (way.id, way.after.time, homes[way.id], longest[way.id]))
}
