// Each plow's shift as a strip of time: what it's doing, and how much salt it has aboard.
import ../drawing/words { moment }
import ../rules/plow { Leg, Plow }
import ../state/desk
import ../state/replay

// A strip is drawn with a unit across for each second, and this many down for a full load.
const salt_height = 100

pub view Shifts() {
  <ul class="key note">
    <li class="salt">"Salt aboard"</li>
    <li class="clearing">"Plowing"</li>
    <li class="driving">"Driving, blade up"</li>
    <li class="reloading">"Reloading at the yard"</li>
  </ul>
  for number, plow in desk.outcome.plan.plows key number {
    <Shift number={number + 1} plow={plow}/>
  }
  <Hours/>
}

view Shift(number: Int, plow: Plow) {
  live passes = plow.legs.filter(leg => leg.work is :clear(_))
  live reloads = plow.legs.filter(leg => leg.work is :reload)
  live pounds = @passes.sum(leg => leg.start.salt - leg.end.salt)

  <div class="shift">
    <p>
      <b>"Plow {number} "</b>
      <span class="note">
        "{@passes.size.with_noun("stretch", "stretches")} · {@pounds.with_commas()} lb of salt · "
        "{@reloads.size.with_noun("reload", "reloads")} · done at {moment(plow.now.time)}"
      </span>
    </p>
    <svg
      viewBox="0 0 {max(desk.outcome.finish, 1)} 140"
      preserveAspectRatio="none"
      aria-hidden="true"
    >
      <path class="salt" d={salt_outline(plow)}/>
      <path class="driving" d={blocks(plow.legs.filter(leg => leg.work is :drive(_)))}/>
      <path class="clearing" d={blocks(@passes)}/>
      <path class="reloading" d={blocks(@reloads)}/>
      if replay.is_under_way { <path class="now" d="M{replay.now} 0v140"/> }
    </svg>
  </div>
}

view Hours() {
  finish = desk.outcome.finish
  step = finish / (8 * 3600) + 1

  <div class="hours note" aria-hidden="true">
    for mark in 0..finish.ceil_div(step * 3600) {
      <span style.left="{100.0 * F64(mark * step * 3600) / F64(finish)}%">"{mark * step}h"</span>
    }
  </div>
}

fn salt_outline(plow: Plow) -> Text {
  corners =
    plow.legs.map(leg => "L{leg.end.time} {salt_height - salt_height * leg.end.salt / plow.hopper}")
  "M0 {salt_height}V0{corners.join("")}V{salt_height}Z"
}

fn blocks(legs: [Leg]) -> Text {
  legs.map(leg => "M{leg.start.time} 110V140H{leg.end.time}V110Z").join("")
}
