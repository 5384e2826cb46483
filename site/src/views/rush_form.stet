// Rushes one stretch from the minute of a call, or changes or cancels its rush.
import icons { Icon }
import ../county/fate { Fate }
import ../drawing/card_words { caveat }
import ../rules/call_minute { last_call_minute, read_call_minute }
import ../state/desk

pub view RushForm(id: Size, fate: Fate?) {
  live minute = desk.rushes[id]
  var typed = ""
  var is_refused = false

  task follow_the_rush {
    restart on @minute

    @typed = "{@minute else 0}"
    @is_refused = false
  }

  fn submit() {
    chosen = read_call_minute(@typed)
    @is_refused = chosen is none
    if chosen is some(minute) { desk.rush(id, minute) }
  }

  // The button that was pressed goes, so the keyboard moves to the one beside it.
  fn cancel() {
    desk.cancel_rush(id)
    Window.focus("rush-submit")
  }

  <form class="rush" on.submit={submit()}>
    <label>
      "Minute of the call"
      <input
        inputmode="numeric"
        autocomplete="off"
        aria-invalid={@is_refused}
        value={edit @typed}
        on.input={@is_refused = false}
      />
    </label>
    <button id="rush-submit">
      <Icon name={icons.zap}/>
      if @minute is none { "Rush this stretch" } else { "Change the minute" }
    </button>
    if @is_refused {
      <small class="danger" role="alert">
        "The minute has to be a whole number from 0 to {last_call_minute.with_commas()}."
      </small>
    }
    if @minute is some(minute) {
      <p class="standing" role="status">
        "Rushed from minute {minute.with_commas()}." {caveat(fate)}
      </p>
      <button type="button" on.click={cancel()}>"Cancel the rush"</button>
    }
  </form>
}
