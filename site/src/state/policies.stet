// The policies on offer, and the one that the others are measured against.
import storage
import widgets/toasts
import ../county/outcome { Outcome }
import ../county/policy { Policy, presets, traffic_first }
import ../county/shelf { Refusal, Shelf }
import ./desk

live slot = storage.slot("policies", Shelf {})
var baseline_name = traffic_first.name

pub live saved = @slot.value.policies
pub live are_unreadable = @slot.is_unreadable
pub live all: List<Policy> = presets + @saved
pub live baseline = @all.first_where(it => it.name == @baseline_name) else traffic_first

// It has the same fleet and closures as the desk, so any difference is down to the weights.
pub live baseline_outcome = Outcome(desk.atlas, desk.fleet, @baseline.weights)

pub fn compare_with(name: Str) { @baseline_name = name }

pub fn save(policy: Policy) {
  @slot.change(shelf => shelf.save(policy))
  if @slot.has_failed {
    // The slot holds on to what it couldn't store, which would look saved until the next reload.
    @slot.change(shelf => shelf.remove(policy))
    fail Refusal.not_stored
  }
}

pub action delete(policy: Policy) {
  overlap if running

  before = copy @slot.value
  @slot.change(shelf => shelf.remove(policy))
  if @slot.has_failed {
    // It's still stored, and would look deleted until the next reload.
    @slot.set(before)
    toasts.show("This browser wouldn't delete “{policy.name}”.", kind: :error)
    return
  }

  if @baseline_name == policy.name { @baseline_name = traffic_first.name }
  if await toasts.show_with_button("Deleted “{policy.name}”.", "Undo") {
    save(policy) catch refusal {
      toasts.show("“{policy.name}” can't be brought back. {refusal.message}", kind: :error)
    }
  }
}
