// Which of the county's stretches are rushed, and from when.
import ../rules/call_minute { CallMinute }
import ./county { sections }

pub type Rushes = List<CallMinute?> where it.size == sections.size

pub const no_rushes: Rushes = List<CallMinute?>.filled(sections.size, none)

// The rushes that are left once this stretch's is canceled.
pub fn canceling(rushes: Rushes, id: Size) -> Rushes {
  require id < sections.size
  claim every other, rush in result {
    rush == if other == id { none } else { rushes[other] }
  }

  var left = rushes
  left[id] = none
  left
}
