// The policies on offer, and the one that the others are measured against.
import storage
import widgets/toasts
import ../county/outcome { Outcome }
import ../county/policy { Policy, presets, traffic_first }
import ../county/shelf { Refusal, Shelf }
import ./desk

// A slot holds on to a value that the browser refused, and stops hearing other tabs. So the page
// reads from one that never writes, and always has what's really stored.
live reader = storage.slot("policies", Shelf {})
live writer = storage.slot("policies", Shelf {}, shows_notice: false)

var baseline_id = traffic_first.id()

pub live saved = @reader.value.policies
pub live are_unreadable = @reader.is_unreadable
pub live all: List<Policy> = presets + @saved
pub live baseline = @all.first_where(it => it.id() == @baseline_id) else traffic_first
pub live baseline_outcome = Outcome(desk.conditions, @baseline.weights)

pub fn compare_with(id: Str) { @baseline_id = id }

fn change_shelf(change: fn(edit Shelf) fails Refusal) {
  // A tab that was asleep may have missed a save.
  @reader.read_again()
  var shelf = copy @reader.value
  change(edit shelf)
  @writer.set(shelf)
  if @writer.has_failed { fail Refusal.not_stored }
}

pub fn save(policy: Policy) { change_shelf(shelf => shelf.save(policy)) }

pub action delete(policy: Policy) {
  overlap if running

  change_shelf(shelf => shelf.remove(policy)) catch _ {
    toasts.show("This browser wouldn't delete “{policy.name}”.", kind: :error)
    return
  }

  if await toasts.show_with_button("Deleted “{policy.name}”.", "Undo") {
    save(policy) catch refusal {
      toasts.show("“{policy.name}” can't be brought back. {refusal.message}", kind: :error)
    }
  }
}
