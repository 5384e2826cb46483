// Plays out a whole storm: whichever plow is free first claims the best stretch that's left.
import ./atlas { Atlas }
import ./call_minute { CallMinute, is_due }
import ./offer { Offer, Points, best_offer, carry_out, is_ascending, max_job_seconds }
import ./plow { Hopper, Plow, Stop }

pub type PlowCount = Size where it >= 1
pub data Fleet { plows: PlowCount, hopper: Hopper }

// A stretch that a plow has claimed. `start` is where and when it did so. The job is the plow's
// legs from `first_leg` to `last_leg`, which is the one that cleared the stretch.
pub data Job {
  plow: Size,
  start: Stop,
  offer: Offer,
  first_leg: Size,
  last_leg: Size,
  cleared_at: Int,
}

// `order` has the jobs in the order that they were claimed.
pub type Plan {
  pub readonly plows: List<Plow>,
  pub readonly order: List<Job>,
  pub readonly unreachable: List<Size>,
}

pub fn dispatch(atlas: Atlas, points: [Points], rushes: [CallMinute?], fleet: Fleet) -> Plan {
  require points.size == atlas.network.stretches.size and rushes.size == points.size
  spec stretches = atlas.network.stretches
  claim never panics
  claim terminates

  // No plow jumps, or spreads more salt than it carries.
  claim result.plows.size == fleet.plows
  claim every plow in result.plows { plow.keeps_to(atlas.network) and plow.hopper == fleet.hopper }

  // Every stretch is credited once or listed as unreachable, and it's only listed if no plow can
  // get to it. A credit is for a pass that the plow really made, and no pass goes without one.
  claim every id in 0..stretches.size {
    credits(result.order, id) + mentions(result.unreachable, id) == 1
  }

  claim every id in 0..stretches.size { result.unreachable.has(id) == not atlas.can_clear(id) }
  claim every job in result.order { job.was_done_by(result.plows) }
  claim every id: Size { passes(result.plows, id) == credits(result.order, id) }

  // A plow's shift is its jobs, end to end, and it reloads once for each that it's short of salt
  // for.
  claim every number, plow in result.plows { is_shift_of(plow, jobs_of(result.order, number)) }
  claim result.plows.sum(plow => plow.reloads()) == result.order.count(job => job.offer.needs_salt)

  // The order is by the time of the claim, and hospital access roads come first in it.
  claim every i in 1..result.order.size {
    result.order[i - 1].start.time <= result.order[i].start.time
  }

  claim every later in 0..result.order.size {
    every earlier in 0..later {
      stretches[result.order[earlier].offer.stretch].is_hospital_access
        or not stretches[result.order[later].offer.stretch].is_hospital_access
    }
  }

  // Each job was the best that its plow could have taken, of all that hadn't been claimed.
  claim each_was_best(result.order, atlas, points, rushes)

  // Each was claimed by the plow that came free first.
  claim each_was_first_free(result.order, atlas, fleet)

  // No plow ends its shift while a stretch is still unclaimed.
  claim every job in result.order {
    every plow in result.plows { job.start.time <= plow.now.time }
  }

  (reachable, unreachable) = sort_out(atlas)
  var waiting = reachable
  var plows = List.filled(fleet.plows, Plow(atlas.network, fleet.hopper))
  var order = List<Job>()
  while not waiting.is_empty() {
    // Every plow has kept the rules so far, and can still get back to the yard.
    invariant plows.size == fleet.plows and are_sound(plows, atlas, fleet.hopper)

    // The order is a true record of what the plows have done.
    invariant are_in_step(plows, order) and have_done_nothing_else(plows, order)
    invariant every id: Size {
      credits(order, id) + mentions(waiting, id) == if atlas.can_clear(id) { 1 } else { 0 }
    }

    invariant each_was_first_free(order, atlas, fleet)
    invariant every number, plow in plows {
      plow.now.parts() == standing(order, number, atlas, fleet.hopper)
    }

    invariant is_ascending(waiting) and every id in waiting { atlas.can_clear(id) }
    invariant each_was_best(order, atlas, points, rushes)
    invariant every job in order {
      every id in waiting {
        job.offer.is_as_good_as(id, atlas, points, rushes, job.start)
      }
    }

    // There are too few jobs for a clock to overflow.
    invariant order.size + waiting.size <= stretches.size
    invariant every plow in plows { plow.now.time <= order.size * max_job_seconds }

    free = first_free(plows)
    offer = best_offer(atlas, points, rushes, plows[free].now, waiting)
    strike_off(edit waiting, offer.stretch)
    assign(edit plows, edit order, atlas, free, offer)
  }

  Plan { plows, order, unreachable }
}

// The stretches that a plow can get to, and those that it can't.
fn sort_out(atlas: Atlas) -> (List<Size>, List<Size>) {
  claim result.0.size + result.1.size == atlas.network.stretches.size and is_ascending(result.0)
  claim every id: Size {
    mentions(result.0, id) == if atlas.can_clear(id) { 1 } else { 0 }
  }

  claim every id: Size {
    mentions(result.1, id)
      == if id < atlas.network.stretches.size and not atlas.can_clear(id) { 1 } else { 0 }
  }

  var reachable = List<Size>(), unreachable = List<Size>()
  for id in 0..atlas.network.stretches.size {
    invariant every seen: Size {
      mentions(reachable, seen) == if seen < id and atlas.can_clear(seen) { 1 } else { 0 }
    }

    if atlas.can_clear(id) { reachable.push(id) } else { unreachable.push(id) }
  }

  (reachable, unreachable)
}

// Of plows that are free at the same moment, the one with the lowest number chooses first.
fn first_free(plows: [Plow]) -> Size {
  require not plows.is_empty()
  claim result < plows.size and every plow in plows { plows[result].now.time <= plow.now.time }
  claim every number in 0..result { plows[result].now.time < plows[number].now.time }

  var first: Size = 0
  for number, plow in plows {
    if plow.now.time < plows[first].now.time { first = number }
  }

  first
}

fn strike_off(edit waiting: List<Size>, claimed: Size) {
  proved require waiting.has(claimed) and is_ascending(waiting)
  claim is_ascending(waiting)
  claim every id: Size {
    mentions(waiting, id) == mentions(old waiting, id) - if id == claimed { 1 } else { 0 }
  }

  claim every id in waiting { (old waiting).has(id) }

  _ = waiting.remove(waiting.find(claimed) else panic("only a waiting stretch can be claimed"))
}

// Sends the free plow to do the job, and writes that down.
fn assign(edit plows: List<Plow>, edit order: List<Job>, atlas: Atlas, free: Size, offer: Offer) {
  proved require free < plows.size and every plow in plows { plows[free].now.time <= plow.now.time }
  proved require are_sound(plows, atlas, plows[free].hopper) and are_in_step(plows, order)
  proved require have_done_nothing_else(plows, order)
  proved require atlas.can_clear(offer.stretch) and offer.is_accurate(atlas, plows[free].now)
  proved require plows[free].has_time_for(offer.seconds)
  claim plows.size == old plows.size
  claim are_sound(plows, atlas, old plows[free].hopper)
  claim are_in_step(plows, order) and have_done_nothing_else(plows, order)
  claim order.last() is some(job)
    and order == old order + [job]
    and job.plow == free
    and job.offer == offer
    and job.start == old plows[free].now
  claim every number, plow in plows {
    plow.now.time == (old plows)[number].now.time + if number == free { offer.seconds } else { 0 }
  }

  claim plows[free].now.parts() == offer.ending(atlas, old plows[free].now, plows[free].hopper)
  claim every number, plow in plows { number == free or plow.now == (old plows)[number].now }

  (start, first_leg) = (plows[free].now, plows[free].legs.size)
  carry_out(edit plows[free], atlas, offer)
  plow = plows[free]
  order.push(Job {
    plow: free,
    start,
    offer,
    first_leg,
    last_leg: plow.legs.size - 1,
    cleared_at: plow.now.time,
  })
}

spec fn mentions(ids: [Size], id: Size) -> Int { ids.count(it => it == id) }

pub spec fn credits(order: [Job], id: Size) -> Int { order.count(job => job.offer.stretch == id) }

spec fn passes(plows: [Plow], id: Size) -> Int { plows.sum(plow => plow.passes(id)) }

spec fn Job.was_done_by(self, plows: [Plow]) -> Bool {
  plow = plows.get(@plow) else return false
  @first_leg <= @last_leg < plow.legs.size
    and plow.legs[@first_leg].start == @start
    and plow.legs[@last_leg].work == :clear(@offer.stretch)
    and plow.legs[@last_leg].end.time == @cleared_at
    and @cleared_at == @start.time + @offer.seconds
}

spec fn jobs_of(order: [Job], number: Int) -> List<Job> { order.filter(job => job.plow == number) }

// Each of the plow's legs is in exactly one of these jobs. It claims the first at time 0, and each
// of the others just where, when and with what salt the one before it ended.
spec fn is_shift_of(plow: Plow, jobs: [Job]) -> Bool {
  last = jobs.last() else return plow.legs.is_empty()
  jobs[0].first_leg == 0
    and jobs[0].start.time == 0
    and last.last_leg == plow.legs.size - 1
    and every i in 1..jobs.size {
      jobs[i].first_leg == jobs[i - 1].last_leg + 1
        and plow.legs.get(jobs[i - 1].last_leg)?.end == jobs[i].start
    }
}

// The junction, the time and the salt that these jobs leave a plow with.
pub spec fn standing(order: [Job], number: Int, atlas: Atlas, hopper: Int) -> (Int, Int, Int) {
  last = order.last() else return (atlas.network.yard, 0, hopper)
  if last.plow == number { return last.offer.ending(atlas, last.start, hopper) }
  standing(order[..order.size - 1], number, atlas, hopper)
}

// After the `earlier` jobs, no plow was free before this job's, and none with a lower number was
// free as soon.
pub spec fn Job.was_first_free(self, earlier: [Job], atlas: Atlas, fleet: Fleet) -> Bool {
  @plow < fleet.plows
    and @start.parts() == standing(earlier, @plow, atlas, fleet.hopper)
    and every number in 0..fleet.plows {
      (@start.time, Int(@plow)) <= (standing(earlier, number, atlas, fleet.hopper).1, number)
    }
}

pub spec fn each_was_first_free(order: [Job], atlas: Atlas, fleet: Fleet) -> Bool {
  every i in 0..order.size { order[i].was_first_free(order[..i], atlas, fleet) }
}

pub spec fn each_was_best(
  order: [Job],
  atlas: Atlas,
  points: [Points],
  rushes: [CallMinute?],
) -> Bool {
  every i in 0..order.size {
    order[i].offer.is_accurate(atlas, order[i].start)
      and order[i].offer.points == points[order[i].offer.stretch]
      and order[i].offer.is_rushed == is_due(rushes[order[i].offer.stretch], order[i].start.time)
      and every later in i + 1..order.size {
        order[i].offer.is_as_good_as(
          order[later].offer.stretch,
          atlas,
          points,
          rushes,
          order[i].start,
        )
      }
  }
}

spec fn are_sound(plows: [Plow], atlas: Atlas, hopper: Hopper) -> Bool {
  every plow in plows {
    plow.keeps_to(atlas.network) and plow.hopper == hopper and atlas.reaches(plow.now.junction)
  }
}

// The order says just what the plows have done, and no plow's clock is behind a claim.
spec fn are_in_step(plows: [Plow], order: [Job]) -> Bool {
  (every job in order { job.was_done_by(plows) })
    and (every id: Size { passes(plows, id) == credits(order, id) })
    and (every i in 1..order.size { order[i - 1].start.time <= order[i].start.time })
    and every job in order {
      every plow in plows { job.start.time <= plow.now.time }
    }
}

spec fn have_done_nothing_else(plows: [Plow], order: [Job]) -> Bool {
  plows.sum(plow => plow.reloads()) == order.count(job => job.offer.needs_salt)
    and every number, plow in plows { is_shift_of(plow, jobs_of(order, number)) }
}
