// What the dispatcher has set, and the storm that follows from it.
import ../county/blockage { blockage_of }
import ../county/conditions { Conditions }
import ../county/county { atlas_without, section_named }
import ../county/hospital { hospital_stretches }
import ../county/outcome { Outcome }
import ../county/policy { even_handed }
import ../county/rushes { Rushes, canceling, no_rushes }
import ../county/until { Until }
import ../county/weights { Factor, Weight, Weights }
import ../drawing/bands { Bands }
import ../rules/call_minute { CallMinute }
import ../rules/dispatch { Fleet }
import ../rules/network { pounds_per_ton }
import ../rules/wait { minute_of }

pub const max_plows = 8
pub const max_tons = 10

pub type Plows = Int where 1 <= it <= max_plows
pub type Tons = Int where 1 <= it <= max_tons

pub var weights = even_handed.weights
pub var plows: Plows = 3
pub var tons: Tons = 4
pub var until = Until.cleared

// The storm has already brought one tree down.
pub var closed: List<Size> = [section_named("Camp Road #1")]
pub var rushes: Rushes = no_rushes

pub live has_rushes = @rushes != no_rushes
pub live fleet = Fleet { plows: @plows, hopper: @tons * pounds_per_ton }
pub live atlas = atlas_without(@closed)
pub live hospital_access = hospital_stretches(@atlas)
pub live conditions = Conditions { fleet: @fleet, until: @until, rushes: @rushes, atlas: @atlas }
pub live outcome = Outcome(@conditions, @weights)
pub live ways_out = @outcome.ways_out(@atlas)
pub live blockage = blockage_of(@atlas, @until)

// These don't depend on the weights or the rushes, so a color keeps its meaning while a slider is
// dragged or a road is rushed.
pub live bands = {
  usual = Conditions { fleet: @fleet, until: :cleared, rushes: no_rushes, atlas: @atlas }
  Bands.for_shift(minute_of(Outcome(usual, even_handed.weights).finish))
}

pub fn set_weight(factor: Factor, weight: Weight) { @weights = @weights.setting(factor, weight) }

pub fn set_weights(chosen: Weights) { @weights = chosen }

pub fn set_plows(count: Plows) { @plows = count }

pub fn set_tons(load: Tons) { @tons = load }

pub fn set_until(chosen: Until) { @until = chosen }

pub fn toggle_closure(id: Size) {
  if @closed.has(id) { @closed.retain(other => other != id) } else { @closed.push(id) }
}

pub fn reopen_all() { @closed.clear() }

pub fn rush(id: Size, minute: CallMinute) { @rushes[id] = minute }

pub fn cancel_rush(id: Size) { @rushes = canceling(@rushes, id) }

pub fn cancel_all_rushes() { @rushes = no_rushes }
