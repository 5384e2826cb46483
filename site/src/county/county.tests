import random
import ./roads { Village }

test "with nothing closed, a plow can reach every stretch" {
  atlas = atlas_without([])
  for id in 0..sections.size { expect atlas.can_clear(id) }
}

test "a steep stretch is slow, and takes more salt" {
  // It's 37 by 47 units, or 0.75 miles, at 14%.
  stretch = sections[section_named("Tower Road")].stretch()
  expect (stretch.drive_seconds, stretch.plow_seconds, stretch.salt) == (135, 270, 900)
}

test "a highway is quick" {
  // It's 52 by 4 units, or 0.65 miles, at 1%.
  stretch = sections[section_named("Main Street #2")].stretch()
  expect (stretch.drive_seconds, stretch.plow_seconds, stretch.salt) == (58, 117, 357)
  expect stretch.is_hospital_access
}

test "no two stretches share a name, or both their ends" {
  expect Set.of(sections.map(section => section.name)).size == sections.size
  ends = all_open.stretches.map(it => (min(it.from, it.to), max(it.from, it.to)))
  expect Set.of(ends).size == sections.size
}

expect Village.all.all(village => Road.all.any(road => road.village == village and road.homes > 0))

test "with none of the seven closed, there's no detour" (seed: u32, closing: u8) {
  var draws = random.new(seed), closed = List<Size>()
  for id, section in sections {
    if not section.is_hospital_road() and draws.below(256) < closing { closed.push(id) }
  }

  for atlas in [atlas_without([]), atlas_without(closed)] {
    for id, section in sections {
      expect leads_to_the_door(atlas, id) == section.is_hospital_road()
    }
  }
}
