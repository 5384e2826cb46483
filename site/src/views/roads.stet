// The roads on the map, colored by when the chosen wait ends or by how the policy changes that.
import ../county/county { junctions, sections }
import ../drawing/bands { Swing }
import ../drawing/curve { curves }
import ../drawing/words { moment }
import ../rules/wait { minute_of }
import ../state/desk
import ../state/policies
import ../state/replay
import ../state/selection

pub view Roads(shows_change: Bool) {
  <g>
    for id in selection.drive {
      <path class="drive" data-name={sections[id].name} d={curves[id].path()}/>
    }
    for id in selection.drive { <path class="drive-gap" d={curves[id].path()}/> }
    for id in desk.hospital_access { <path class="hospital-access" d={curves[id].path()}/> }
    for id in desk.hospital_access { <path class="hospital-gap" d={curves[id].path()}/> }
    if selection.stretch is some(id) {
      <path class="halo" d={curves[id].path()}/>
      <path class="halo inner" d={curves[id].path()}/>
    }
    for id in 0..sections.size { <RoadLine id={id} shows_change={shows_change}/> }
    for id, point in junctions key id {
      <circle class="junction" cx={point.x} cy={point.y} r="1.6"/>
    }
    for id in desk.closed { <ClosedSign id={id}/> }
    for id, rush in desk.rushes key id {
      if rush is not none { <RushMark id={id}/> }
    }
  </g>
}

fn swing_of(id: Size) -> Swing? {
  (ours, theirs) =
    (try desk.outcome.wait_ends_at(id), try policies.baseline_outcome.wait_ends_at(id))
  Swing.of(minute_of(ours) - minute_of(theirs))
}

fn tip_for(id: Size) -> Text {
  cleared_at = desk.outcome.cleared_at[id] else return "unreachable"
  match desk.until {
    :cleared => moment(cleared_at)
    :way_out => desk.outcome.wait_ends_at(id).map(time => "way out after {moment(time)}")
      else "never has a way out"
  }
}

// The map is one picture to a screen reader, and 141 tab stops would be no help. From the keyboard,
// a stretch is chosen in the plowing order or the list of those that are unreachable.
view RoadLine(id: Size, shows_change: Bool) {
  live cleared_at = desk.outcome.cleared_at[id]
  live is_snowed_in = @cleared_at is some(time) and time > replay.now
  live wait_ends_at = desk.outcome.wait_ends_at(id)
  live is_waiting = @wait_ends_at.map(time => time > replay.now) else true
  live has_no_way_out = @cleared_at is not none and not @is_snowed_in and @is_waiting

  section = sections[id]

  <g
    class="stretch"
    role="presentation"
    class.unreachable={@cleared_at is none}
    class.snowed-in={@is_snowed_in}
    class.no-way-out={@has_no_way_out}
    data-name={section.name}
    data-band={@wait_ends_at.map(time => desk.bands.band_of(minute_of(time)))}
    data-swing={if shows_change { swing_of(id)?.name } else { none }}
    data-tip="{section.name}: {tip_for(id)}"
    on.click={selection.select(id)}
  >
    <path class="target" d={curves[id].path()}/>
    <path class="road" class.highway={section.is_highway()} d={curves[id].path()}/>
    if @has_no_way_out { <path class="stripes" d={curves[id].path()}/> }
  </g>
}

view ClosedSign(id: Size) {
  <g class="closed-sign" transform="translate({curves[id].middle().written()})">
    <circle r="10"/>
    <rect x="-6" y="-2" width="12" height="4"/>
  </g>
}

// It steps to the side of the road for a closed road's sign.
view RushMark(id: Size) {
  spot = if desk.closed.has(id) { curves[id].beside(0.5, 19.0) } else { curves[id].middle() }

  <g class="rushed" data-name={sections[id].name} transform="translate({spot.written()})">
    <RushSign/>
  </g>
}

pub view RushSign() {
  <circle class="rush-sign" r="10"/>
  <path class="bolt" d="M2.5 -7.5L-5 1.5H-0.8L-2.5 7.5L5 -1.5H0.8Z"/>
}
