// The storm in four figures.
import ../county/courses { Approach }
import ../county/home_waits { county_wait }
import ../county/hospital { has_way_in }
import ../county/totals { hospital_cleared_at, salt_trips }
import ../drawing/words { moment, wait_text }
import ../state/desk

pub view Totals() {
  outcome = desk.outcome
  wait = county_wait(outcome)

  <dl class="totals">
    <div>
      <dt>"Hospital access clear"</dt>
      if hospital_cleared_at(outcome, desk.atlas) is some(time) {
        <dd>{moment(time)}</dd>
        for approach in Approach.all {
          if not has_way_in(desk.atlas, approach) {
            <dd class="no-way-in danger">"no way in from the {approach.name}"</dd>
          }
        }
      } else {
        <dd class="danger">"blocked"</dd>
      }
    </div>
    <div>
      <dt>"Average home waits"</dt>
      <dd>{wait_text(wait)}</dd>
      if wait.cut_off > 0 {
        <dd class="cut-off danger">"{wait.cut_off.with_commas()} cut off"</dd>
      }
      <dd class="which-wait">{desk.until.phrase}</dd>
    </div>
    <div>
      <dt>"Last stretch cleared"</dt>
      <dd>
        if outcome.plan.order.is_empty() { "none" } else { {moment(outcome.finish)} }
      </dd>
    </div>
    <div><dt>"Trips back for salt"</dt><dd>"{salt_trips(outcome)}"</dd></div>
  </dl>
}
