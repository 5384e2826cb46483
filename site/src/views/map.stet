// The map, with its figures above it and its legend below.
import extra/zoomable { Zoomable }
import ../drawing/bands { band_count }
import ../state/desk
import ../state/replay
import ./landscape { Land, Names }
import ./roads { Roads }
import ./timeline { Plows, Timeline }
import ./totals { Totals }

pub view CountyMap() {
  <section class="map dark" aria-label="Map">
    <Totals/>
    <Zoomable label="Map of Tamarack County" most={4.0}>
      <svg class="county" viewBox="0 0 1000 660" role="img" aria-label="The county's roads">
        <Land/>
        <Roads/>
        <Names/>
        if replay.is_under_way { <Plows/> }
      </svg>
    </Zoomable>
    <Legend/>
    <Timeline/>
  </section>
}

view Legend() {
  <div class="legend">
    <ol class="ramp" aria-label="Time to clear">
      for band in 0..band_count { <li data-band={band}>{desk.bands.label(band)}</li> }
    </ol>
    <ul class="marks">
      <li class="mark-hospital">"Hospital access"</li>
      <li class="mark-unreachable">"Unreachable"</li>
    </ul>
  </div>
}
