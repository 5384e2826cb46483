// Closing a road can shorten an average wait, so a report of waits says whom they leave out.
import ../county/home_waits { wait_in }
import ../county/roads { Village }
import ../drawing/words { why_all_are_cut_off }
import ../state/desk

pub view LeftOut() {
  live places = Village.all.filter_map(village => {
    homes = wait_in(desk.outcome, village).cut_off
    if homes > 0 { some("{homes.with_commas()} in {village.label}") } else { none }
  })

  if not @places.is_empty() {
    <p class="note left-out">
      if desk.blockage == :door_out_of_reach { "{why_all_are_cut_off(:door_out_of_reach)} " }
      "These waits leave out the homes that are cut off: "
      <b class="danger">{@places.join(", ")}</b>
      "."
    </p>
  }
}
