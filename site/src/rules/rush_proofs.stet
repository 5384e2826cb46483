// What a rush can and can't do to a plan. These are only proofs.
import ./atlas { Atlas }
import ./call_minute { CallMinute }
import ./dispatch { Fleet, Job, credits, dispatch, each_was_best, each_was_first_free, standing }
import ./offer { Points }

// Once its call has come, a stretch is only passed over for another that has called, or for
// hospital access if it isn't that itself. Points have no say in it.
pub proof fn a_due_rush_never_loses(
  atlas: Atlas,
  points: [Points],
  rushes: [CallMinute?],
  fleet: Fleet,
) {
  require points.size == atlas.network.stretches.size and rushes.size == points.size

  spec order = dispatch(atlas, points, rushes, fleet).order
  spec stretches = atlas.network.stretches
  claim every later in 0..order.size {
    every earlier in 0..later {
      (taken, passed) = (order[earlier].offer.stretch, order[later].offer.stretch)
      if has_called(rushes[passed], order[earlier]) {
        has_called(rushes[taken], order[earlier])
          or (stretches[taken].is_hospital_access and not stretches[passed].is_hospital_access)
      }
    }
  }

  // This is what a card goes by, when it gives the rush as the reason.
  claim every job in order {
    job.offer.is_rushed == has_called(rushes[job.offer.stretch], job)
  }
}

// This doesn't use `is_due`, so that a slip there can't hide.
spec fn has_called(rush: CallMinute?, job: Job) -> Bool {
  rush is some(minute) and job.start.time >= 60 * minute
}

// Adding, moving or canceling any calls from `minute` on changes no claim made before then.
pub proof fn earlier_claims_stand(
  atlas: Atlas,
  points: [Points],
  rushes: [CallMinute?],
  changed: [CallMinute?],
  fleet: Fleet,
  minute: Int,
) {
  require points.size == atlas.network.stretches.size
  require rushes.size == points.size and differ_only_from(minute, rushes, changed)

  spec before = dispatch(atlas, points, rushes, fleet).order
  spec after = dispatch(atlas, points, changed, fleet).order
  claim every i, job in before {
    if job.start.time < 60 * minute {
      i < after.size and are_alike(job, after[i]) and job.cleared_at == after[i].cleared_at
    }
  }

  prove follows_the_rules(before, atlas, points, rushes, fleet)
  prove follows_the_rules(after, atlas, points, changed, fleet)
  prove every i, job in before {
    if job.start.time < 60 * minute { i < after.size and are_alike(job, after[i]) }
  } by {
    if job.start.time < 60 * minute {
      orders_agree(atlas, points, rushes, changed, fleet, minute, before, after, i + 1)
    }
  }
}

spec fn differ_only_from(minute: Int, ours: [CallMinute?], theirs: [CallMinute?]) -> Bool {
  ours.size == theirs.size and every id in 0..ours.size {
    ours[id] == theirs[id]
      or ((ours[id] else minute) >= minute and (theirs[id] else minute) >= minute)
  }
}

// The same plow claims the same stretch, at the same place and time, and goes the same way about
// it.
spec fn are_alike(job: Job, other: Job) -> Bool {
  job.plow == other.plow and job.start == other.start and job.offer == other.offer
}

spec fn start_alike(ours: [Job], theirs: [Job], count: Int) -> Bool {
  0 <= count <= ours.size
    and count <= theirs.size
    and every i in 0..count { are_alike(ours[i], theirs[i]) }
}

// The part of what `dispatch` claims that leaves it no freedom.
spec fn follows_the_rules(
  order: [Job],
  atlas: Atlas,
  points: [Points],
  rushes: [CallMinute?],
  fleet: Fleet,
) -> Bool {
  each_was_best(order, atlas, points, rushes)
    and each_was_first_free(order, atlas, fleet)
    and (every i in 1..order.size { order[i - 1].start.time <= order[i].start.time })
    and every id in 0..points.size {
      credits(order, id) == if atlas.can_clear(id) { 1 } else { 0 }
    }
}

// By induction: orders that start alike leave each plow standing alike, with the same stretches to
// choose from, so they go on alike for as long as the same rushes are due.
proof fn orders_agree(
  atlas: Atlas,
  points: [Points],
  rushes: [CallMinute?],
  changed: [CallMinute?],
  fleet: Fleet,
  minute: Int,
  ours: [Job],
  theirs: [Job],
  count: Int,
) {
  require points.size == atlas.network.stretches.size
  require rushes.size == points.size and differ_only_from(minute, rushes, changed)
  require follows_the_rules(ours, atlas, points, rushes, fleet)
  require follows_the_rules(theirs, atlas, points, changed, fleet)
  require 0 <= count <= ours.size and (count == 0 or ours[count - 1].start.time < 60 * minute)
  claim start_alike(ours, theirs, count)
  decreases count

  if count > 0 {
    at = count - 1
    orders_agree(atlas, points, rushes, changed, fleet, minute, ours, theirs, at)
    is_still_to_come(ours, theirs, at)
    is_still_to_come(theirs, ours, at)
    stand_alike(ours[..at], theirs[..at], ours[at].plow, atlas, fleet.hopper)
    stand_alike(ours[..at], theirs[..at], theirs[at].plow, atlas, fleet.hopper)
    prove ours[at].plow == theirs[at].plow and ours[at].start == theirs[at].start
    prove ours[at].offer.stretch == theirs[at].offer.stretch
  }
}

// The stretch that one order claims next is still unclaimed in the other.
proof fn is_still_to_come(ours: [Job], theirs: [Job], at: Int) {
  require start_alike(ours, theirs, at) and at < ours.size
  require credits(ours, ours[at].offer.stretch) == 1
    and credits(theirs, ours[at].offer.stretch) == 1
  claim any later in at..theirs.size { theirs[later].offer.stretch == ours[at].offer.stretch }
}

proof fn stand_alike(ours: [Job], theirs: [Job], number: Int, atlas: Atlas, hopper: Int) {
  require ours.size == theirs.size and start_alike(ours, theirs, ours.size)
  claim standing(ours, number, atlas, hopper) == standing(theirs, number, atlas, hopper)

  if not ours.is_empty() {
    stand_alike(ours[..ours.size - 1], theirs[..theirs.size - 1], number, atlas, hopper)
  }
}
