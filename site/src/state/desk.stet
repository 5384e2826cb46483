// What the dispatcher has set, and the storm that follows from it.
import ../county/county { network_without, section_named }
import ../county/outcome { Outcome }
import ../county/weights { Weights }
import ../drawing/bands { Bands }
import ../drawing/words { minute_of }
import ../rules/atlas { Atlas }
import ../rules/dispatch { Fleet }

const even_weights = Weights { traffic: 5, buses: 5, homes: 5, hills: 5 }

pub var weights = even_weights
pub var fleet = Fleet { plows: 3, hopper: 8000 }

// The storm has already brought one tree down.
pub var closed: List<Size> = [section_named("Camp Road #1")]

pub live atlas = Atlas(network_without(@closed))
pub live outcome = Outcome(@atlas, @fleet, @weights)

// These don't depend on the weights, so a color keeps its meaning while a slider is dragged.
pub live bands = Bands.for_shift(minute_of(Outcome(@atlas, @fleet, even_weights).finish))
