// The choice of what ends a home's wait.
import ../county/until { Until }
import ../state/desk

pub view WaitUntil() {
  <div class="panel wait-until" id="wait-until">
    <fieldset>
      <legend>"Wait until"</legend>
      for until in Until.all {
        <label>
          <input
            type="radio"
            name="until"
            checked={desk.until == until}
            on.change={desk.set_until(until)}
          />
          {until.label}
        </label>
      }
    </fieldset>
  </div>
}
