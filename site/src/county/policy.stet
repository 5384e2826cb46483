// Weights that have a name.
import json { Json }
import ./weights { Factor, Weights }

pub data Policy { name: Text, weights: Weights }

pub Policy is Json

// A name isn't enough to know a policy by. It can be used again, or be stored twice by hand.
pub fn Policy.id(self) -> Text {
  notches = Factor.all.map(factor => "{@weights.get(factor)}")
  "{notches.join(" ")} {@name}"
}

// The table of policies has a row of this name, for the weights that are set now.
pub const sliders_name = "On the sliders"

pub const even_handed = Policy {
  name: "Even-handed",
  weights: Weights { traffic: 5, buses: 5, homes: 5, hills: 5 },
}

pub const traffic_first = Policy {
  name: "Traffic first",
  weights: Weights { traffic: 10, buses: 1, homes: 1, hills: 1 },
}

pub const presets: List<Policy> = [
  traffic_first,
  Policy { name: "Buses first", weights: Weights { traffic: 1, buses: 10, homes: 1, hills: 1 } },
  Policy { name: "Homes first", weights: Weights { traffic: 1, buses: 1, homes: 10, hills: 1 } },
  Policy { name: "Hills first", weights: Weights { traffic: 1, buses: 1, homes: 1, hills: 10 } },
  even_handed,
]
