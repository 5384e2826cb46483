// Saves the weights that are on the sliders, under a name.
import unicode
import widgets/toasts
import ../county/policy { Policy }
import ../county/shelf { Refusal }
import ../state/desk
import ../state/policies

pub view SaveForm() {
  var name = ""
  var problem: Refusal? = none

  fn save() {
    policy = Policy { name: unicode.trim(@name), weights: desk.weights }
    policies.save(policy) catch refusal {
      @problem = refusal
      return
    }

    @problem = none
    @name = ""
    toasts.show("Saved “{policy.name}” to the table of policies.", kind: :success)
  }

  <form class="save" on.submit={save()}>
    <input
      aria-label="Policy name"
      placeholder="Name these weights"
      aria-invalid={@problem is not none}
      value={edit @name}
      on.input={@problem = none}
    />
    <button class="primary">"Save"</button>
    if @problem is some(problem) {
      <small class="danger" role="alert">{problem.message}</small>
    }
    if policies.are_unreadable {
      <small class="danger">"The policies saved in this browser couldn't be read."</small>
    }
  </form>
}
