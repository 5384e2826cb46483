// The ways to the hospital, with some roads closed.
import ./county { CountyAtlas, door, end_of, sections }
import ./courses { Approach }

const stretch_ids: List<Size> = List.filled_by(sections.size, id => Size(id))

// What the page marks as hospital access.
pub fn hospital_stretches(atlas: CountyAtlas) -> List<Size> {
  claim every id in 0..sections.size {
    result.has(id) == atlas.network.stretches[id].is_hospital_access
  }

  stretch_ids.filter(id => atlas.network.stretches[id].is_hospital_access)
}

pub fn is_on_detour(atlas: CountyAtlas, id: Size) -> Bool {
  atlas.network.stretches[id].is_hospital_access and not sections[id].is_hospital_road()
}

// Whether there's an open drive from this end to the door.
pub fn has_way_in(atlas: CountyAtlas, approach: Approach) -> Bool {
  atlas.seconds(end_of(approach), door) is not none
}
