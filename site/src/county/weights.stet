// Turns a dispatcher's four weights into the points that each stretch is worth.
import json { Json }
import ../rules/offer { Points }
import ./county { Section, sections }

pub table Factor | label: Str {
  traffic        | "Traffic"
  buses          | "School buses"
  homes          | "Homes"
  hills          | "Steep hills"
}

pub const max_weight = 10

pub type Weight = Int where 0 <= it <= max_weight
pub data Weights { traffic: Weight, buses: Weight, homes: Weight, hills: Weight }

pub Weights is Json

pub fn Weights.get(self, factor: Factor) -> Weight {
  match factor {
    :traffic => @traffic
    :buses => @buses
    :homes => @homes
    :hills => @hills
  }
}

pub fn Weights.setting(self, factor: Factor, weight: Weight) -> Weights {
  claim every other: Factor {
    result.get(other) == if other == factor { weight } else { @get(other) }
  }

  match factor {
    :traffic => Weights { ..self, traffic: weight }
    :buses => Weights { ..self, buses: weight }
    :homes => Weights { ..self, homes: weight }
    :hills => Weights { ..self, hills: weight }
  }
}

// Cars, buses, homes and feet can't be added up as they are. So each notch of a weight hands out
// the same number of points across the county, in proportion to each stretch's part of the total.
pub const points_a_notch = 10_000

type Share = Int where 0 <= it <= points_a_notch

const shares: List<List<Share>> = Factor.all.map(factor => shares_of(factor))

fn shares_of(factor: Factor) -> List<Share> {
  total = sections.sum(section => amount(section, factor))
  sections.map(section => Share(amount(section, factor) * points_a_notch / total))
}

fn amount(section: Section, factor: Factor) -> Int {
  match factor {
    :traffic => section.road.vehicles * section.length
    :buses => section.road.buses * section.length
    :homes => section.road.homes
    :hills => section.road.grade * section.length
  }
}

// What one factor adds to the worth of stretch `id`.
pub fn Weights.points_from(self, factor: Factor, id: Size) -> Points {
  @get(factor) * shares[Int(factor)][id]
}

// What every stretch is worth.
pub fn Weights.points(self) -> List<Points> {
  claim result.size == sections.size
  claim never panics

  List.filled_by(sections.size, id => Points(Factor.all.sum(factor => @points_from(factor, id))))
}
