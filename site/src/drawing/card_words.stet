// The sentences on a stretch's card that depend on its case.
import ../county/fate { Fate }
import ../county/roads { Road }
import ../county/weights { Factor }
import ./words { exact_span, moment }

// Why the stretch is cleared when it is.
pub fn reason(fate: Fate) -> Text {
  (job, offer) = (fate.job, fate.job.offer)
  why = if offer.is_rushed and offer.is_hospital_access {
    "because it's rushed, and hospital access goes first"
  } else if offer.is_rushed {
    "because it's rushed"
  } else if offer.is_hospital_access {
    "because hospital access goes first"
  } else if offer.points == 0 {
    "when nothing of value was left"
  } else {
    "when its {offer.points_a_minute().to_fixed(1)} points a minute were the best on offer"
  }

  counting = if offer.needs_salt { "a trip for salt" } else { "any drive there" }
  "It's number {fate.place} of {fate.job_count}. "
    + "Plow {job.plow + 1} claims it at {moment(job.start.time)}, {why}. "
    + "The job takes {exact_span(offer.seconds)}, counting {counting}."
}

// What the road has, of the thing that this factor weights.
pub fn fact(road: Road, factor: Factor) -> Text {
  match factor {
    :traffic => "{road.vehicles.with_commas()} vehicles a day"
    :buses => road.buses.with_noun("bus route", "bus routes")
    :homes => road.homes.with_noun("home", "homes")
    :hills => "{road.grade}% grade"
  }
}

// Why a rush has no effect on this plan, if it hasn't. It may still change another policy's.
pub fn caveat(fate: Fate?) -> Str {
  offer = fate?.job.offer else return " That's kept in case roads reopen."
  if offer.is_rushed { "" } else { " With these weights, it's claimed before then." }
}
