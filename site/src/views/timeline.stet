// Replaying the shift: the controls under the map, and the plows on it.
import icons { Icon }
import ../county/county { sections }
import ../drawing/sighting { sighting_of }
import ../drawing/words { moment }
import ../rules/wait { minute_of }
import ../state/desk
import ../state/replay

pub view Timeline() {
  live cleared = desk.outcome.plan.order.count(job => job.cleared_at <= replay.now)
  live last_minute = minute_of(desk.outcome.finish)

  <div class="timeline">
    <button class="play" disabled={@last_minute == 0} on.click={replay.play_or_pause()}>
      <Icon name={if replay.is_playing { icons.pause } else { icons.play }}/>
      if replay.is_playing { "Pause" } else { "Watch the plows" }
    </button>
    <input
      type="range"
      aria-label="Time into the shift"
      aria-valuetext={moment(replay.now)}
      min="0"
      max={@last_minute}
      value={minute_of(replay.now)}
      on.input={replay.go_to(value)}
    />
    <span class="clock"><b>{moment(replay.now)}</b>" · {@cleared} of {sections.size} clear"</span>
  </div>
}

pub view Plows() {
  for number, plow in desk.outcome.plan.plows key number {
    seen = sighting_of(plow, desk.atlas.network, replay.now)
    if seen.trail is some(trail) { <path class="trail" d={trail.path()}/> }
    <g class="plow" transform="translate({seen.spot.written()})">
      <circle class="rim" r="19"/>
      <circle
        class="salt"
        r="15.5"
        pathLength="100"
        stroke-dasharray="{100 * seen.salt / plow.hopper} 100"
      />
      <circle class="cab" r="12"/>
      <text y="6">"{number + 1}"</text>
    </g>
  }
}
