// A road network, with just what the dispatcher needs to know. A junction or a stretch is known
// everywhere by its number, which counts from 0.

pub const pounds_per_ton = 2000

// Without some limits, a time might not fit in an Int. These are far beyond the county's needs.
pub const max_junctions = 10_000
pub const max_stretches = 10_000
pub const max_stretch_seconds = 24 * 3600

// Nothing takes no time, so a route can't go round in circles for free.
pub type Seconds = Int where it >= 1
pub type StretchSeconds = Seconds where it <= max_stretch_seconds

// The smallest truck holds a ton, so one load is always enough for one stretch.
pub type SaltNeed = Int where 0 <= it <= pounds_per_ton

// The piece of road between two junctions. It can be driven either way, and one pass clears it.
pub data Stretch {
  from: Size,
  to: Size,
  drive_seconds: StretchSeconds,
  plow_seconds: StretchSeconds,
  salt: SaltNeed,
  is_hospital_access: Bool = false,
  is_open: Bool = true,
}

pub fn Stretch.touches(self, junction: Size) -> Bool { junction == @from or junction == @to }

// The claims about routes use this too, so it has one of its own.
pub fn Stretch.other_end(self, junction: Size) -> Size {
  claim if junction == @from or junction == @to { junction + result == @from + @to }

  if junction == @from { @to } else { @from }
}

// The yard is the junction where the plows start, and the only one that has salt.
pub data Network { junction_count: Size, yard: Size, stretches: List<Stretch> }
  where yard < junction_count <= max_junctions
    and stretches.size <= max_stretches
    and stretches.all(stretch => stretch.from < junction_count and stretch.to < junction_count)

// Whether stretch `id` is open, and runs between these two junctions.
pub spec fn Network.joins(self, id: Size, here: Size, there: Size) -> Bool {
  stretch = @stretches.get(id) else return false
  stretch.is_open
    and ((stretch.from, stretch.to) == (here, there) or (stretch.from, stretch.to) == (there, here))
}

// Whether someone can drive from `start` to `goal` along these stretches, in this order.
pub spec fn Network.is_route(self, start: Size, goal: Size, route: [Size]) -> Bool {
  first = route.first() else return start == goal
  stretch = @stretches.get(first) else return false
  next = stretch.other_end(start)
  @joins(first, start, next) and @is_route(next, goal, route[1..])
}

pub spec fn Network.drive_seconds(self, route: [Size]) -> Int {
  route.sum(id => @stretches.get(id)?.drive_seconds else 0)
}
