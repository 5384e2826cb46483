// A button that searches for the weights that are kindest to whichever village waits longest.
import worker
import widgets/toasts
import ../county/fairness { Search, setting_count }
import ../county/home_waits { county_wait }
import ../drawing/words { span, which_wait, why_all_are_cut_off }
import ../state/desk

// A worker takes about a tenth of a second over this many.
const settings_a_job = 200
const settings_a_frame = 16

var tried = 0

action find_fairest() {
  skip if running

  asked = (desk.weights, desk.fleet, desk.closed)
  var search = Search(desk.conditions, desk.weights)
  var has_worker = true
  while not search.is_finished() {
    @tried = search.tried
    so_far = search
    if has_worker and await worker.run(() => so_far.after(settings_a_job)) is some(further) {
      search = further
    } else {
      // The worker's script couldn't be loaded, as when the page has gone offline.
      has_worker = false
      _ = await Window.next_frame()
      search = so_far.after(settings_a_frame)
    }

    // An answer to an old question mustn't overwrite what the person has set since.
    if (desk.weights, desk.fleet, desk.closed) != asked { return }
  }

  var message: Text = "No setting of the sliders is fairer than yours."
  if search.best != desk.weights {
    desk.set_weights(search.best)
    message = announcement(search.least.0, county_wait(desk.outcome).cut_off)
  } else if desk.blockage == :door_out_of_reach {
    message += " {why_all_are_cut_off(:door_out_of_reach)}"
  }

  toasts.show("{message} {which_wait(search.conditions.until)}", duration: 8s)
}

// This doesn't wait for the worker, by when the choice or a rush might have been changed back.
task call_off {
  restart on desk.until, desk.rushes

  find_fairest.stop()
}

fn announcement(longest_wait: Int, cut_off: Int) -> Text {
  promise = "The fairest of all {setting_count.with_commas()} settings keeps every village's wait within {span(longest_wait)}."
  if cut_off == 0 { return promise }
  "{promise} That leaves out {cut_off.with_noun("home", "homes")} that no plow can reach."
}

pub view Fairest() {
  <button
    class="small fairest"
    data-tip="Search for weights that shorten the longest wait of any village"
    on.click={find_fairest()}
  >
    if find_fairest.running { "Trying… {100 * @tried / setting_count}%" } else { "Find fairest" }
  </button>
}
