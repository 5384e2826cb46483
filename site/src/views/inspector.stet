// The answer to a complaint: when one stretch is cleared, and why then.
import icons { Icon }
import ../county/county { sections }
import ../county/fate { Fate, fate_of }
import ../county/hospital { is_on_detour }
import ../county/weights { Factor }
import ../county/without_rush { times_without_rush }
import ../drawing/card_words { fact, reason }
import ../drawing/words { moment, span }
import ../rules/wait { minutes_later }
import ../state/desk
import ../state/policies
import ../state/selection
import ./controls { icon_of }
import ./rush_form { RushForm }

pub view Inspector(id: Size) {
  live fate = fate_of(desk.outcome.plan, desk.ways_out, id)

  section = sections[id]

  <section class="panel inspector" id="inspector" tabindex="-1" aria-label="About this stretch">
    <header>
      <h2>{section.name}</h2>
      <button
        class="ghost icon small"
        aria-label="Back to the villages"
        on.click={selection.clear()}
      >
        <Icon name={icons.x}/>
      </button>
    </header>
    <p class="note">
      "{section.road.village.label} · {(F64(section.length) / 100.0).to_fixed(2)} miles · "
      "{desk.atlas.network.stretches[id].salt.with_commas()} lb of salt"
    </p>
    if @fate is some(fate) { <Cleared id={id} fate={fate}/> } else { <NotCleared id={id}/> }
    if is_on_detour(desk.atlas, id) { <p class="detour">"It's on a detour to the hospital."</p> }
    <RushForm key={id} id={id} fate={@fate}/>
    <ul class="worth">
      for factor in Factor.all {
        <li data-factor={factor.name}>
          <Icon name={icon_of(factor)}/>
          <span>{fact(section.road, factor)}</span>
          <b>{desk.weights.points_from(factor, id).with_commas()}</b>
        </li>
      }
      <li class="sum">
        <span>"Points in all"</span><b>{desk.weights.points()[id].with_commas()}</b>
      </li>
    </ul>
    <button on.click={desk.toggle_closure(id)}>
      <Icon name={icons.construction}/>
      if desk.closed.has(id) { "Reopen this stretch" } else { "Mark as closed" }
    </button>
  </section>
}

view Cleared(id: Size, fate: Fate) {
  <p class="fate">"Cleared after {moment(fate.job.cleared_at)}"</p>
  if policies.baseline_outcome.cleared_at[id] is some(time) {
    <p class="note otherwise">"With “{policies.baseline.name}” it takes {moment(time)}."</p>
  }
  <WayOut fate={fate}/>
  if fate.job.offer.is_rushed { <WithoutRush id={id} fate={fate}/> }
  <p class="reason">{reason(fate)}</p>
}

view NotCleared(id: Size) {
  <p class="fate danger">"Unreachable"</p>
  <p class="reason">
    if desk.closed.has(id) {
      "This stretch is closed."
    } else {
      "Closed roads cut it off from the salt yard."
    }
  </p>
}

view WayOut(fate: Fate) {
  if fate.way_out_at is some(time) {
    <p class="way-out">"Way out after {moment(time)}"</p>
    if fate.held_up_by is some(other) {
      <p class="held-up">
        "Held up by "
        <button class="link" on.click={selection.follow(other)}>{sections[other].name}</button>
      </p>
    }
  } else {
    <p class="way-out danger">"It never has a way out."</p>
  }
}

// A rush can backfire, since the first plow to come free takes it, however far off that is.
view WithoutRush(id: Size, fate: Fate) {
  live without = times_without_rush(desk.conditions, desk.weights, id)

  cleared_at = @without.cleared_at else return

  <div class="without-rush" role="status">
    <p>
      "Without this rush, it's cleared after {moment(cleared_at)}"
      if @without.way_out_at is some(time) { ", with a way out after {moment(time)}" }
      "."
    </p>
    if minutes_later(fate.job.cleared_at, cleared_at) is some(minutes) {
      <p class="longer">"The rush makes the clearing {span(minutes)} later."</p>
    }
    if minutes_later(fate.way_out_at, @without.way_out_at) is some(minutes) {
      <p class="longer">"The rush makes the way out {span(minutes)} later."</p>
    }
  </div>
}
