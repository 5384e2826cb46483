// Each village's wait under the weights that are on the sliders, beside its wait under the
// baseline.
import ../county/home_waits { last_home_in, longest_wait, wait_in }
import ../county/roads { Village }
import ../county/tradeoff { effects }
import ../drawing/words { moment, verdict, wait_text }
import ../state/desk
import ../state/policies
import ./change { Change }

// How many minutes a full bar stands for. It goes up by whole hours, so the bars seldom rescale.
live full_scale = {
  longest =
    max(longest_wait(desk.outcome)?.1 else 0, longest_wait(policies.baseline_outcome)?.1 else 0)
  (longest / 60 + 1) * 60
}

fn percent(minutes: Int) -> Int { 100 * minutes / @full_scale }

pub view Waits() {
  live changes = effects(policies.baseline_outcome, desk.outcome)

  <section class="panel who-waits">
    <h2>"Who waits?"</h2>
    <label class="baseline">
      "Compared with"
      <select value={policies.baseline.id()} on.change={policies.compare_with(value)}>
        for at, policy in policies.all key at { <option value={policy.id()}>{policy.name}</option> }
      </select>
    </label>
    <p class="verdict" role="status">{verdict(@changes, desk.blockage)}</p>
    <ul class="waits">
      for effect in @changes {
        <VillageWait village={effect.village} change={effect.minutes}/>
      }
    </ul>
    <p class="note">
      "A bar is the average wait {desk.until.phrase}, for homes that aren't cut off. "
      "The tick marks “{policies.baseline.name}”."
    </p>
  </section>
}

view VillageWait(village: Village, change: Int?) {
  live wait = wait_in(desk.outcome, village)

  <li data-village={village.name}>
    <div class="line">
      <span class="name">{village.label}</span>
      <Change minutes={change}/>
      <b class="minutes">{wait_text(@wait)}</b>
    </div>
    <div class="track" class.longer={(change else 0) > 0} class.shorter={(change else 0) < 0}>
      if @wait.minutes is some(minutes) {
        <div class="bar" style.width="{percent(minutes)}%"></div>
      }
      if wait_in(policies.baseline_outcome, village).minutes is some(minutes) {
        <div class="tick" style.left="{percent(minutes)}%"></div>
      }
    </div>
    <div class="details">
      <small class="note">
        "{village.character}, {(@wait.served + @wait.cut_off).with_commas()} homes"
        if @wait.cut_off > 0 {
          ", " <b class="cut-off danger">"{@wait.cut_off.with_commas()} cut off"</b>
        }
      </small>
      if last_home_in(desk.outcome, village) is some(time) {
        <small class="last-home muted">"last home " <b>{moment(time)}</b></small>
      }
    </div>
  </li>
}
