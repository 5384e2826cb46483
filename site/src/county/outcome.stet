// What a policy comes to in Tamarack County: the plan, and each stretch's times.
import ../rules/dispatch { Job, Plan, credits, dispatch }
import ../rules/way_out { WaysOut }
import ./conditions { Conditions }
import ./county { CountyAtlas, door, sections }
import ./weights { Weights }

// `cleared_at` has the second at which each stretch is cleared, and `finish` is the last of those.
// `awaited` has the ways out if they're what the homes wait for. Otherwise they aren't worked out,
// which spares a search by own roads from doing so for every setting.
pub type Outcome {
  pub readonly plan: Plan,
  pub readonly cleared_at: List<Int?>,
  pub readonly finish: Int,
  awaited: WaysOut?,
}
  claim @cleared_at.size == sections.size
  claim if @awaited is some(ways) { ways.network.stretches.size == sections.size }
  // The times are the plan's, and a stretch has none just when the plan lists it as unreachable.
  claim every job in @plan.order {
    job.offer.stretch < @cleared_at.size and @cleared_at[job.offer.stretch] == job.cleared_at
  }
  claim every id, time in @cleared_at { (time is none) == @plan.unreachable.has(id) }
  claim every id, time in @cleared_at { time is none or credits(@plan.order, id) == 1 }
  claim every time in @cleared_at { (time else @finish) <= @finish }
  claim if @plan.order.is_empty() { @finish == 0 } else { @cleared_at.has(@finish) }
  claim @plan.plows.sum(plow => plow.reloads()) == @plan.order.count(job => job.offer.needs_salt)

pub fn Outcome.new(conditions: Conditions, weights: Weights) -> Outcome {
  spec atlas = conditions.atlas

  // So all that's proved of `dispatch` holds of what the page shows, whichever wait is chosen.
  claim result.plan == dispatch(atlas, weights.points(), conditions.rushes, conditions.fleet)

  // No road that a plow could get to is shown as unreachable, and no other is shown as cleared.
  claim every id, time in result.cleared_at { (time is not none) == atlas.can_clear(id) }
  claim every id in 0..sections.size {
    result.wait_ends_at(id) == match conditions.until {
      :cleared => result.cleared_at[id]
      :way_out => WaysOut(atlas.network, door, result.plan.order).time(id)
    }
  }

  // The ways out are the plan's, whether they're kept or worked out when they're asked for.
  claim result.ways_out(atlas) == WaysOut(atlas.network, door, result.plan.order)
  claim never panics
  claim terminates

  plan = dispatch(conditions.atlas, weights.points(), conditions.rushes, conditions.fleet)
  finish = plan.order.map(job => job.cleared_at).max() else 0
  cleared_at = clearing_times(plan.order, sections.size)
  awaited = match conditions.until {
    :cleared => none
    :way_out => some(WaysOut(conditions.atlas.network, door, plan.order))
  }

  Outcome { plan, cleared_at, finish, awaited }
}

fn clearing_times(order: [Job], stretch_count: Size) -> List<Int?> {
  proved require every job in order { job.offer.stretch < stretch_count }
  proved require every id in 0..stretch_count { credits(order, id) <= 1 }
  claim result.size == stretch_count
  claim every job in order { result[job.offer.stretch] == job.cleared_at }
  claim every id, time in result { (time is none) == (credits(order, id) == 0) }

  var times = List<Int?>.filled(stretch_count, none)
  for at, job in order {
    // Each job so far still has its time.
    invariant every done in order[..at] { times[done.offer.stretch] == done.cleared_at }

    // No earlier job had this stretch, so no time is overwritten.
    prove credits(order[..at + 1], job.offer.stretch) <= credits(order, job.offer.stretch)
    times[job.offer.stretch] = job.cleared_at
  }

  times
}

// The second at which the chosen wait ends for the homes on stretch `id`, if it ever does.
pub fn Outcome.wait_ends_at(self, id: Size) -> Int? {
  require id < sections.size
  claim never panics

  if @awaited is some(ways) { ways.time(id) } else { @cleared_at[id] }
}

// The ways out, whichever wait is chosen. The atlas is the one that the storm was played out on.
pub fn Outcome.ways_out(self, atlas: CountyAtlas) -> WaysOut {
  @awaited else WaysOut(atlas.network, door, @plan.order)
}
