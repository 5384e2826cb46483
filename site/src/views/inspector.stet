// The answer to a complaint: when one stretch is cleared, and why then.
import icons { Icon }
import ../county/county { sections }
import ../county/hold_up { delay_of }
import ../county/hospital { is_on_detour }
import ../county/roads { Road }
import ../county/weights { Factor }
import ../county/without_rush { times_without_rush }
import ../drawing/words { exact_span, moment, span }
import ../rules/dispatch { Job }
import ../rules/wait { minutes_later }
import ../state/desk
import ../state/policies
import ../state/selection
import ./controls { icon_of }
import ./rush_form { RushForm }

pub view Inspector(id: Size) {
  section = sections[id]

  <section class="panel inspector" id="inspector" tabindex="-1" aria-label="About this stretch">
    <header>
      <h2>{section.name}</h2>
      <button
        class="ghost icon small"
        aria-label="Back to the villages"
        on.click={selection.clear()}
      >
        <Icon name={icons.x}/>
      </button>
    </header>
    <p class="note">
      "{section.road.village.label} · {(F64(section.length) / 100.0).to_fixed(2)} miles · "
      "{desk.atlas.network.stretches[id].salt.with_commas()} lb of salt"
    </p>
    <Fate id={id}/>
    if is_on_detour(desk.atlas, id) { <p class="detour">"It's on a detour to the hospital."</p> }
    <RushForm key={id} id={id}/>
    <ul class="worth">
      for factor in Factor.all {
        <li data-factor={factor.name}>
          <Icon name={icon_of(factor)}/>
          <span>{fact(section.road, factor)}</span>
          <b>{desk.weights.points_from(factor, id).with_commas()}</b>
        </li>
      }
      <li class="sum">
        <span>"Points in all"</span><b>{desk.weights.points()[id].with_commas()}</b>
      </li>
    </ul>
    <button on.click={desk.toggle_closure(id)}>
      <Icon name={icons.construction}/>
      if desk.closed.has(id) { "Reopen this stretch" } else { "Mark as closed" }
    </button>
  </section>
}

view Fate(id: Size) {
  order = desk.outcome.plan.order

  if order.find_where(job => job.offer.stretch == id) is some(at) {
    <p class="fate">"Cleared after {moment(order[at].cleared_at)}"</p>
    if policies.baseline_outcome.cleared_at[id] is some(time) {
      <p class="note otherwise">"With “{policies.baseline.name}” it takes {moment(time)}."</p>
    }
    <WayOut id={id}/>
    if order[at].offer.is_rushed { <WithoutRush id={id}/> }
    <p class="reason">"It's number {at + 1} of {order.size}. {reason(order[at])}"</p>
  } else {
    <p class="fate danger">"Unreachable"</p>
    <p class="reason">
      if desk.closed.has(id) {
        "This stretch is closed."
      } else {
        "Closed roads cut it off from the salt yard."
      }
    </p>
  }
}

view WayOut(id: Size) {
  own = desk.ways_out.clearings.first_where(clearing => clearing.stretch == id) else return

  if desk.ways_out.time(id) is some(time) {
    <p class="way-out">"Way out after {moment(time)}"</p>
    if delay_of(desk.ways_out, own) is some(delay) {
      <p class="held-up">
        "Held up by "
        <button class="link" on.click={selection.follow(delay.by)}>
          {sections[delay.by].name}
        </button>
      </p>
    }
  } else {
    <p class="way-out danger">"It never has a way out."</p>
  }
}

// A rush can backfire, since the first plow to come free takes it, however far off that is.
view WithoutRush(id: Size) {
  live without = times_without_rush(desk.conditions, desk.weights, id)

  cleared_at = @without.cleared_at else return

  <div class="without-rush" role="status">
    <p>
      "Without this rush, it's cleared after {moment(cleared_at)}"
      if @without.way_out_at is some(time) { ", with a way out after {moment(time)}" }
      "."
    </p>
    if minutes_later(desk.outcome.cleared_at[id], cleared_at) is some(minutes) {
      <p class="longer">"The rush makes the clearing {span(minutes)} later."</p>
    }
    if minutes_later(desk.ways_out.time(id), @without.way_out_at) is some(minutes) {
      <p class="longer">"The rush makes the way out {span(minutes)} later."</p>
    }
  </div>
}

fn reason(job: Job) -> Text {
  offer = job.offer
  why = if offer.is_rushed and offer.is_hospital_access {
    "because it's rushed, and hospital access goes first"
  } else if offer.is_rushed {
    "because it's rushed"
  } else if offer.is_hospital_access {
    "because hospital access goes first"
  } else if offer.points == 0 {
    "when nothing of value was left"
  } else {
    "when its {offer.points_a_minute().to_fixed(1)} points a minute were the best on offer"
  }

  counting = if offer.needs_salt { "a trip for salt" } else { "any drive there" }
  "Plow {job.plow + 1} claims it at {moment(job.start.time)}, {why}. "
    + "The job takes {exact_span(offer.seconds)}, counting {counting}."
}

fn fact(road: Road, factor: Factor) -> Text {
  match factor {
    :traffic => "{road.vehicles.with_commas()} vehicles a day"
    :buses => road.buses.with_noun("bus route", "bus routes")
    :homes => road.homes.with_noun("home", "homes")
    :hills => "{road.grade}% grade"
  }
}
