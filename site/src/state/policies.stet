// The policies on offer, and the one that the others are measured against.
import ../county/outcome { Outcome }
import ../county/policy { Policy, presets, traffic_first }
import ./desk

var baseline_name = traffic_first.name

pub live all: List<Policy> = presets
pub live baseline = @all.first_where(it => it.name == @baseline_name) else traffic_first

// It has the same fleet and closures as the desk, so any difference is down to the weights.
pub live baseline_outcome = Outcome(desk.atlas, desk.fleet, @baseline.weights)

pub fn compare_with(name: Str) { @baseline_name = name }
