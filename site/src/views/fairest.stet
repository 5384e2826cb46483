// A button that searches for the weights that are kindest to whichever village waits longest.
import widgets/toasts
import ../county/fairness { mixes, unfairness }
import ../county/outcome { Outcome }
import ../drawing/words { span }
import ../state/desk

const mixes_a_frame = 8

var tried = 0

action search() {
  skip if running

  question = (desk.weights, desk.fleet, desk.closed)
  var best = desk.weights, least = unfairness(desk.outcome)
  for at, mix in mixes {
    if at % mixes_a_frame == 0 {
      @tried = at
      _ = await Window.next_frame()

      // An answer to an old question mustn't overwrite what the person has set since.
      if (desk.weights, desk.fleet, desk.closed) != question { return }
    }

    score = unfairness(Outcome(desk.atlas, desk.fleet, mix))
    if score < least { (best, least) = (mix, score) }
  }

  if best == desk.weights {
    toasts.show("None of the {mixes.size} mixes tried is fairer than yours.")
  } else {
    desk.set_weights(best)
    toasts.show(announcement(least.0, desk.outcome.county_wait().cut_off), duration: 8s)
  }
}

fn announcement(longest_wait: Int, cut_off: Int) -> Text {
  promise =
    "The fairest of {mixes.size} mixes keeps every village's wait within {span(longest_wait)}."
  if cut_off == 0 { return promise }
  "{promise} That leaves out {cut_off.with_noun("home", "homes")} that no plow can reach."
}

pub view Fairest() {
  <button
    class="small fairest"
    data-tip="Search for weights that shorten the longest wait of any village"
    on.click={search()}
  >
    if search.running { "{@tried} of {mixes.size}…" } else { "Find fairest" }
  </button>
}
