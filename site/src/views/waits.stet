// Each village's wait under the weights that are on the sliders.
import ../county/roads { Village }
import ../drawing/words { minute_of, wait_text }
import ../state/desk

// How many minutes a full bar stands for.
live full_scale = max(minute_of(desk.outcome.finish), 1)

fn percent(minutes: Int) -> Int { 100 * minutes / @full_scale }

pub view Waits() {
  <section class="panel">
    <h2>"Who waits?"</h2>
    <ul class="waits">
      for village in Village.all { <VillageWait village={village}/> }
    </ul>
    <p class="note">
      "A wait is the time until a home's own road is cleared, averaged over the homes that plows can reach."
    </p>
  </section>
}

view VillageWait(village: Village) {
  live wait = desk.outcome.wait_in(village)

  <li data-village={village.name}>
    <div class="line">
      <span class="name">{village.label}</span>
      <b class="minutes">{wait_text(@wait)}</b>
    </div>
    <div class="track" aria-hidden="true">
      if @wait.minutes is some(minutes) {
        <div class="bar" style.width="{percent(minutes)}%"></div>
      }
    </div>
    if @wait.cut_off > 0 {
      <small class="cut-off danger">"{@wait.cut_off.with_noun("home", "homes")} cut off"</small>
    }
  </li>
}
