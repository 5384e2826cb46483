// What it means for cleared roads to join a stretch to a door. It's all for the proofs in
// way_out.stet.
import ./network { Network, Stretch }
import ./way_out { Clearing }

pub spec data Route { stretches: [Size] }

// The roads once the first `count` of the clearings are finished.
pub spec data Cleared { network: Network, door: Size, clearings: [Clearing], count: Int }

pub spec fn Cleared.after(self, count: Int) -> Cleared { Cleared { ..self, count } }

pub spec fn Cleared.has(self, id: Int) -> Bool {
  any turn in 0..@clearings.size { turn < @count and @clearings[turn].stretch == id }
}

// The route is unbroken from `start` to the door, and all of it is cleared.
pub spec fn Cleared.is_drive(self, start: Size, route: [Size]) -> Bool {
  @network.is_route(start, @door, route) and every id in route { @has(id) }
}

pub spec fn Cleared.has_drive(self, start: Size) -> Bool {
  any route: Route { @is_drive(start, route.stretches) }
}

pub spec fn Cleared.is_drive_out(self, id: Size, route: [Size]) -> Bool {
  stretch = @network.stretches.get(id) else return false
  @is_drive(stretch.from, route) or @is_drive(stretch.to, route)
}

pub spec fn Cleared.has_way_out(self, id: Size) -> Bool {
  stretch = @network.stretches.get(id) else return false
  @has(id) and (@has_drive(stretch.from) or @has_drive(stretch.to))
}

pub spec fn are_open(network: Network, clearings: [Clearing]) -> Bool {
  every clearing in clearings { network.stretches.get(clearing.stretch)?.is_open == true }
}

pub proof fn is_enough(cleared: Cleared, start: Size, route: Route) {
  require cleared.is_drive(start, route.stretches)
  claim cleared.has_drive(start)
}

// A drive from one end of a cleared stretch gives one from the other, along the stretch itself.
pub proof fn joins_both_ends(cleared: Cleared, id: Size) {
  require are_open(cleared.network, cleared.clearings) and cleared.has_way_out(id)

  spec stretch = cleared.network.stretches[id]
  claim cleared.has_drive(stretch.from) and cleared.has_drive(stretch.to)

  prove every route: Route {
    if cleared.is_drive(stretch.to, route.stretches) { cleared.has_drive(stretch.from) }
  } by {
    is_enough(cleared, stretch.from, Route { stretches: [id] + route.stretches })
  }

  prove every route: Route {
    if cleared.is_drive(stretch.from, route.stretches) { cleared.has_drive(stretch.to) }
  } by {
    is_enough(cleared, stretch.to, Route { stretches: [id] + route.stretches })
  }
}

// Each junction that's marked has a drive to the door.
pub spec fn Cleared.joins(self, is_marked: [Bool]) -> Bool {
  is_marked.size == @network.junction_count and every junction in 0..is_marked.size {
    if is_marked[junction] { @has_drive(junction) }
  }
}

pub proof fn stay_joined(cleared: Cleared, is_marked: [Bool]) {
  require cleared.joins(is_marked)
  claim cleared.after(cleared.count + 1).joins(is_marked)
}

// The door is marked, and no cleared stretch leads out of the marked junctions.
spec fn Cleared.keeps_within(self, is_marked: [Bool]) -> Bool {
  is_marked.size == @network.junction_count
    and is_marked.get(@door) == true
    and every id, stretch in @network.stretches {
      if @has(id) { is_marked[stretch.from] == is_marked[stretch.to] }
    }
}

pub proof fn no_others_are_joined(cleared: Cleared, is_marked: [Bool]) {
  require cleared.keeps_within(is_marked)
  claim every junction in 0..is_marked.size {
    if cleared.has_drive(junction) { is_marked[junction] }
  }

  prove every junction in 0..is_marked.size {
    every route: Route {
      if cleared.is_drive(junction, route.stretches) { is_marked[junction] }
    }
  } by {
    starts_within(cleared, is_marked, junction, route.stretches)
  }
}

proof fn starts_within(cleared: Cleared, is_marked: [Bool], start: Size, route: [Size]) {
  require cleared.keeps_within(is_marked) and cleared.is_drive(start, route)
  claim is_marked.get(start) == true

  if route.first() is some(id) {
    starts_within(cleared, is_marked, cleared.network.stretches[id].other_end(start), route[1..])
  }
}

// `part` is the network with every stretch closed that isn't cleared.
pub spec fn Cleared.are_all_that_is_open_in(self, part: Network) -> Bool {
  part.junction_count == @network.junction_count
    and part.stretches.size == @network.stretches.size
    and every id, stretch in @network.stretches {
      part.stretches[id] == Stretch { ..stretch, is_open: stretch.is_open and @has(id) }
    }
}

pub proof fn same_drives(cleared: Cleared, part: Network, start: Size, route: [Size]) {
  require cleared.are_all_that_is_open_in(part)
  claim part.is_route(start, cleared.door, route) == cleared.is_drive(start, route)
  claim part.drive_seconds(route) == cleared.network.drive_seconds(route)

  if route.first() is some(id) and cleared.network.stretches.get(id) is some(stretch) {
    same_drives(cleared, part, stretch.other_end(start), route[1..])
  }
}
