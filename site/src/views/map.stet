// The map, with its figures above it and its legend below.
import extra/zoomable { Zoomable }
import ../drawing/bands { Swing, band_count }
import ../state/desk
import ../state/policies
import ../state/replay
import ../state/selection
import ./landscape { Land, Names }
import ./roads { Roads, RushSign }
import ./timeline { Plows, Timeline }
import ./totals { Totals }

pub view CountyMap() {
  var shows_change = false

  <section class="map dark" aria-label="Map">
    <Totals/>
    <Zoomable label="Map of Tamarack County" most={4.0}>
      <svg class="county" viewBox="0 0 1000 660" role="img" aria-label="The county's roads">
        <Land/>
        <Roads shows_change={@shows_change}/>
        <Names/>
        if replay.is_under_way { <Plows/> }
      </svg>
    </Zoomable>
    <Legend shows_change={edit @shows_change}/>
    <Timeline/>
  </section>
}

view Legend(edit shows_change: Bool) {
  <div class="legend">
    <div class="coloring" role="group" aria-label="Color the roads by">
      <button class="ghost small" aria-pressed={not @shows_change} on.click={@shows_change = false}>
        if desk.until == :cleared { "Clearing time" } else { "Way-out time" }
      </button>
      <button class="ghost small" aria-pressed={@shows_change} on.click={@shows_change = true}>
        <span>"Change from “{policies.baseline.name}”"</span>
      </button>
    </div>
    <p class="which-wait">
      "Colors show " if @shows_change { "the change in " } "the wait {desk.until.phrase}."
    </p>
    <ol class="ramp" aria-label="What the colors mean">
      if @shows_change {
        for swing in Swing.all { <li data-swing={swing.name}>{swing.label}</li> }
      } else {
        for band in 0..band_count { <li data-band={band}>{desk.bands.label(band)}</li> }
      }
    </ol>
    <ul class="marks">
      <li class="mark-hospital">"Hospital access"</li>
      <li class="mark-unreachable">"Unreachable"</li>
      <li class="mark-rushed">
        <svg viewBox="-11 -11 22 22" aria-hidden="true"><RushSign/></svg>"Rushed"
      </li>
      if desk.until == :way_out { <li class="mark-no-way-out">"Cleared, no way out"</li> }
      <li class="mark-drive" class.unused={selection.drive.is_empty()}>"Drive to the door"</li>
      <li class="mark-snow" class.unused={not replay.is_under_way}>"Not yet"</li>
    </ul>
    // It isn't `disabled`, since it would then lose the focus as it's pressed.
    <button
      class="small cancel-rushes"
      aria-disabled={not desk.has_rushes}
      on.click={desk.cancel_all_rushes()}
    >
      "Cancel all rushes"
    </button>
  </div>
}
