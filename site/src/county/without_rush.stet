// What a stretch's times would be without its own rush.
import ../rules/way_out { WaysOut }
import ./conditions { Conditions }
import ./county { door, sections }
import ./outcome { Outcome }
import ./rushes { canceling }
import ./until { Until }
import ./weights { Weights }

// The seconds at which a stretch is cleared and has a way out, if it ever does.
pub data Times { cleared_at: Int?, way_out_at: Int? }

pub fn times_without_rush(conditions: Conditions, weights: Weights, id: Size) -> Times {
  require id < sections.size

  // They're the times of the storm that follows a cancellation, whichever wait is chosen.
  claim every until: Until {
    rushes = canceling(conditions.rushes, id)
    canceled = Outcome(Conditions { ..conditions, rushes, until }, weights)
    result.cleared_at == canceled.cleared_at[id]
      and result.way_out_at == WaysOut(conditions.atlas.network, door, canceled.plan.order).time(id)
  }

  claim never panics

  rushes = canceling(conditions.rushes, id)
  outcome = Outcome(Conditions { ..conditions, rushes }, weights)
  Times {
    cleared_at: outcome.cleared_at[id],
    way_out_at: outcome.ways_out(conditions.atlas).time(id),
  }
}
