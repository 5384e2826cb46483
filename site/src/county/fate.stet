// What becomes of one stretch in a storm, as its card tells it.
import ../rules/dispatch { Job, Plan }
import ../rules/way_out { WaysOut }
import ./hold_up { delay_of }

// `place` is the job's in the plowing order, counting from 1, and `job_count` is how long that is.
pub data Fate { job: Job, place: Int, job_count: Int, way_out_at: Int?, held_up_by: Size? }

// It's none if the stretch is unreachable. The ways out are the plan's own.
pub fn fate_of(plan: Plan, ways: WaysOut, id: Size) -> Fate? {
  own = try ways.clearings.first_where(clearing => clearing.stretch == id)
  Fate {
    job: plan.order[own.number],
    place: own.number + 1,
    job_count: plan.order.size,
    way_out_at: ways.time(id),
    held_up_by: delay_of(ways, own)?.by,
  }
}
