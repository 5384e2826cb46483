// Why every home is cut off, when the closures come to that. No policy can help then.
import ./county { CountyAtlas, door, sections }
import ./until { Until }

pub type Blockage = yard_shut_in | door_out_of_reach

// For a way out, the door is the reason even if the yard is shut in too.
pub fn blockage_of(atlas: CountyAtlas, until: Until) -> Blockage? {
  match until {
    :cleared => if can_clear_any(atlas) { none } else { :yard_shut_in }
    :way_out => if atlas.reaches(door) { none } else { :door_out_of_reach }
  }
}

fn can_clear_any(atlas: CountyAtlas) -> Bool {
  for id in 0..sections.size {
    if atlas.can_clear(id) { return true }
  }

  false
}
