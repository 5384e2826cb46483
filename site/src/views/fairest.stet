// A button that searches for the weights that are kindest to whichever village waits longest.
import worker
import widgets/toasts
import ../county/fairness { Search, setting_count }
import ../county/home_waits { county_wait }
import ../drawing/words { span, which_wait, why_all_are_cut_off }
import ../state/desk

// A worker takes about a tenth of a second over this many.
const settings_a_job = 200
const settings_a_frame = 16

var tried = 0

// An answer to an old question mustn't overwrite what the person has set since, so a change calls
// off the search. The two ways of doing that differ if a change is put straight back, and making
// them one would change whether the search then answers.
//
// These are only compared after each job. If they're back as they were, the question is the same,
// so a slider that slips a notch and returns doesn't cost the person the search.
live compared_settings = (desk.weights, desk.fleet, desk.closed)

// These call it off at once, even if they're put back before the job ends.
task call_off {
  restart on desk.until, desk.rushes

  find_fairest.stop()
}

action find_fairest() {
  skip if running

  asked = @compared_settings
  var search = Search(desk.conditions, desk.weights)
  var has_worker = true
  while not search.is_finished() {
    @tried = search.tried
    so_far = search
    if has_worker and await worker.run(() => so_far.after(settings_a_job)) is some(further) {
      search = further
    } else {
      // The worker's script couldn't be loaded, as when the page has gone offline.
      has_worker = false
      _ = await Window.next_frame()
      search = so_far.after(settings_a_frame)
    }

    if @compared_settings != asked { return }
  }

  var message: Text = "No setting of the sliders is fairer than yours."
  if search.best != desk.weights {
    desk.set_weights(search.best)
    message = announcement(search.least.0, county_wait(desk.outcome).cut_off)
  } else if desk.blockage == :door_out_of_reach {
    message += " {why_all_are_cut_off(:door_out_of_reach)}"
  }

  toasts.show("{message} {which_wait(search.conditions.until)}", duration: 8s)
}

fn announcement(longest_wait: Int, cut_off: Int) -> Text {
  promise = "The fairest of all {setting_count.with_commas()} settings keeps every village's wait within {span(longest_wait)}."
  if cut_off == 0 { return promise }
  "{promise} That leaves out {cut_off.with_noun("home", "homes")} that no plow can reach."
}

pub view Fairest() {
  <button
    class="small fairest"
    data-tip="Search for weights that shorten the longest wait of any village"
    on.click={find_fairest()}
  >
    if find_fairest.running { "Trying… {100 * @tried / setting_count}%" } else { "Find fairest" }
  </button>
}
