// A difference between two waits, which is written and colored the same way all over the page.
import ../drawing/words { change_text }

pub view Change(minutes: Int?) {
  change = minutes else return

  <span class="change" class.longer={change > 0} class.shorter={change < 0}>
    {change_text(change)}
  </span>
}
