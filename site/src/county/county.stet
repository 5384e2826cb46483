// Cuts the county's roads into numbered stretches, and works out what each takes to plow.
import ../rules/atlas { Atlas }
import ../rules/network { Network, Stretch }
import ../rules/quickest { is_on_the_way }
import ./courses { Approach, Point, course, hospital, units_per_mile, yard }
import ./roads { Road, Village, hospital_access }

// One stretch, as people know it. It's the `part`th of its road, counting from 1, and its length is
// in hundredths of a mile.
pub data Section { road: Road, part: Int, name: Text, from: Point, to: Point, length: Int }

// A section has the same number here as its stretch has in the network.
pub const sections: List<Section> = Road.all.flat_map(road => sections_of(road))
pub const junctions: List<Point> = list_junctions()

pub const door: Size = junction_at(hospital)
const ends: List<Size> = Approach.all.map(approach => junction_at(approach.end()))

pub fn end_of(approach: Approach) -> Size { ends[Int(approach)] }

fn sections_of(road: Road) -> List<Section> {
  points = course(road)
  List.filled_by(points.size - 1, at => {
    (from, to, part) = (points[at], points[at + 1], at + 1)
    name = if points.size == 2 { "{road.label}" } else { "{road.label} #{part}" }
    Section { road, part, name, from, to, length: length_between(from, to) }
  })
}

fn length_between(from: Point, to: Point) -> Int {
  units = F64((to.x - from.x).pow(2) + (to.y - from.y).pow(2)).sqrt()
  (units * 100.0 / F64(units_per_mile)).round().to_int() else panic("the map is finite")
}

fn list_junctions() -> List<Point> {
  var found = List<Point>()
  for point in Road.all.flat_map(road => course(road)) {
    if not found.has(point) { found.push(point) }
  }

  found
}

fn junction_at(point: Point) -> Size { junctions.find(point) else panic("no road passes there") }

pub fn section_named(name: Str) -> Size {
  sections.find_where(section => section.name == name) else panic("no stretch has that name")
}

// These are hospital access whatever is closed. A detour adds to them.
pub fn Section.is_hospital_road(self) -> Bool { hospital_access.has(@road) }

pub fn Section.has_homes_in(self, village: Village) -> Bool {
  @road.village == village and @road.homes > 0
}

pub fn Section.is_highway(self) -> Bool { @road.vehicles >= 5000 }

pub type CountyAtlas = Atlas
  where it.network.stretches.size == sections.size and it.network.junction_count == junctions.size

// The build works this out, so a road that breaks a limit stops the build and not the page.
const all_open = Network {
  junction_count: junctions.size,
  yard: junction_at(yard),
  stretches: sections.map(section => section.stretch()),
}

// The county with these stretches closed, and any detour to the hospital that they call for.
pub fn atlas_without(closed: [Size]) -> CountyAtlas {
  claim never panics
  claim terminates
  claim result.network.yard == all_open.yard
  claim every id, stretch in all_open.stretches {
    result.network.stretches[id] == Stretch {
      ..stretch,
      is_open: not closed.has(id),
      is_hospital_access: result.network.stretches[id].is_hospital_access,
    }
  }

  // Hospital access is the roads that the table of roads names, and the quickest drives to the
  // door.
  claim every id, section in sections {
    result.network.stretches[id].is_hospital_access
      == (hospital_access.has(section.road) or leads_to_the_door(result, id))
  }

  prove every id in 0..sections.size {
    all_open.stretches[id].is_hospital_access == hospital_access.has(sections[id].road)
  }

  stretches = List.filled_by(sections.size, id => Stretch {
    ..all_open.stretches[id],
    is_open: not closed.has(id),
  })

  with_detours(Atlas(Network { ..all_open, stretches }))
}

fn with_detours(take atlas: CountyAtlas) -> CountyAtlas {
  claim result.network.yard == atlas.network.yard
  claim every id, stretch in atlas.network.stretches {
    result.network.stretches[id] == Stretch {
      ..stretch,
      is_hospital_access: stretch.is_hospital_access or leads_to_the_door(result, id),
    }
  }

  ways_in = List.filled_by(sections.size, id => leads_to_the_door(atlas, id))
  atlas.promoting(ways_in)
}

fn leads_to_the_door(atlas: CountyAtlas, id: Size) -> Bool {
  is_on_the_way(atlas, id, end_of(:west), door) or is_on_the_way(atlas, id, end_of(:east), door)
}

fn Section.stretch(self) -> Stretch {
  (drive_mph, plow_mph) = @speeds()
  pounds_a_mile = 500 + 50 * @road.grade
  Stretch {
    from: junction_at(@from),
    to: junction_at(@to),
    drive_seconds: @seconds_at(drive_mph),
    plow_seconds: @seconds_at(plow_mph),
    salt: @length * pounds_a_mile / 100,
    is_hospital_access: @is_hospital_road(),
  }
}

fn Section.seconds_at(self, mph: Int) -> Int { @length * 3600 / (100 * mph) }

// Miles an hour with the blade up, and with it down.
fn Section.speeds(self) -> (Int, Int) {
  if @road.grade >= 7 { (20, 10) } else if @is_highway() { (40, 20) } else { (30, 15) }
}
