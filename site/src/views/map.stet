// The county's roads, colored by when they're cleared.
import extra/zoomable { Zoomable }
import ../county/county { junctions, sections }
import ../drawing/bands { band_count }
import ../drawing/curve { curves }
import ../drawing/words { minute_of }
import ../state/desk
import ./landscape { Land, Names }
import ./totals { Totals }

pub view CountyMap() {
  <section class="map dark" aria-label="Map">
    <Totals/>
    <Zoomable label="Map of Tamarack County" most={4.0}>
      <svg class="county" viewBox="0 0 1000 660" role="img" aria-label="The county's roads">
        <Land/>
        for id, section in sections key id {
          if section.is_hospital_access() { <path class="hospital-access" d={curves[id].path()}/> }
        }
        for id in 0..sections.size { <RoadLine id={id}/> }
        for id, point in junctions key id {
          <circle class="junction" cx={point.x} cy={point.y} r="1.6"/>
        }
        <Names/>
      </svg>
    </Zoomable>
    <Legend/>
  </section>
}

view RoadLine(id: Size) {
  live band = desk.outcome.cleared_at[id].map(time => desk.bands.band_of(minute_of(time)))

  section = sections[id]

  <g class="stretch" data-name={section.name} data-band={@band} class.unreachable={@band is none}>
    <path class="road" class.highway={section.road.vehicles >= 5000} d={curves[id].path()}/>
  </g>
}

view Legend() {
  <div class="legend">
    <ol class="ramp" aria-label="Time to clear">
      for band in 0..band_count { <li data-band={band}>{desk.bands.label(band)}</li> }
    </ol>
    <ul class="marks">
      <li class="mark-hospital">"Hospital access"</li>
      <li class="mark-unreachable">"Unreachable"</li>
    </ul>
  </div>
}
