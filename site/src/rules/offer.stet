// How a free plow chooses its next stretch, and then goes and clears it.
import ./atlas { Atlas, are_connected, max_drive_seconds }
import ./call_minute { CallMinute, is_due }
import ./network { Seconds, max_stretch_seconds }
import ./plow { Plow, Stop, reload_seconds }

// What a stretch is worth under some policy. The limit lets it be multiplied by a job's seconds.
pub type Points = Int where 0 <= it <= 1_000_000_000

pub const max_job_seconds = 2 * max_drive_seconds + reload_seconds + max_stretch_seconds

pub type JobSeconds = Seconds where it <= max_job_seconds

// What one stretch would earn a plow, and cost it. `entry` is the end that it would start from, and
// `seconds` counts any trip for salt, the drive there and the plowing. It's only `is_rushed` if the
// stretch's rush is due.
pub data Offer {
  stretch: Size,
  is_hospital_access: Bool,
  is_rushed: Bool,
  points: Points,
  entry: Size,
  needs_salt: Bool,
  seconds: JobSeconds,
}

// This is for showing. The choice itself uses whole numbers.
pub fn Offer.points_a_minute(self) -> F64 { F64(@points) * 60.0 / F64(@seconds) }

// How long a plow would take from `now` to finish stretch `id`, if it came in at `entry`.
pub spec fn job_seconds(atlas: Atlas, now: Stop, id: Size, entry: Size) -> Int {
  (stretch, yard) = (atlas.network.stretches[id], atlas.network.yard)
  getting_there = if stretch.salt <= now.salt {
    atlas.seconds(now.junction, entry) else 0
  } else {
    (atlas.seconds(now.junction, yard) else 0)
      + reload_seconds
      + (atlas.seconds(yard, entry) else 0)
  }

  getting_there + stretch.plow_seconds
}

pub spec fn least_job_seconds(atlas: Atlas, now: Stop, id: Size) -> Int {
  stretch = atlas.network.stretches[id]
  min(job_seconds(atlas, now, id, stretch.from), job_seconds(atlas, now, id, stretch.to))
}

// The offer describes its stretch truly, and comes in at whichever end is quicker, or else `from`.
pub spec fn Offer.is_accurate(self, atlas: Atlas, now: Stop) -> Bool {
  stretch = atlas.network.stretches.get(@stretch) else return false
  now.junction < atlas.network.junction_count
    and @is_hospital_access == stretch.is_hospital_access
    and @needs_salt == (stretch.salt > now.salt)
    and stretch.touches(@entry)
    and @seconds == job_seconds(atlas, now, @stretch, @entry)
    and @seconds == least_job_seconds(atlas, now, @stretch)
    and (@entry == stretch.from or @seconds < job_seconds(atlas, now, @stretch, stretch.from))
}

pub fn offer_for(atlas: Atlas, now: Stop, id: Size, points: Points, rush: CallMinute?) -> Offer {
  proved require atlas.reaches(now.junction) and atlas.can_clear(id)
  claim result.stretch == id and result.points == points and result.is_accurate(atlas, now)
  claim result.is_rushed == is_due(rush, now.time)
  claim never panics

  stretch = atlas.network.stretches[id]
  yard = atlas.network.yard
  needs_salt = stretch.salt > now.salt
  fetching = if needs_salt { drive(atlas, now.junction, yard) + reload_seconds } else { 0 }
  origin = if needs_salt { yard } else { now.junction }
  (one_way, other_way) = (drive(atlas, origin, stretch.from), drive(atlas, origin, stretch.to))

  Offer {
    stretch: id,
    is_hospital_access: stretch.is_hospital_access,
    is_rushed: is_due(rush, now.time),
    points,
    entry: if one_way <= other_way { stretch.from } else { stretch.to },
    needs_salt,
    seconds: fetching + min(one_way, other_way) + stretch.plow_seconds,
  }
}

fn drive(atlas: Atlas, start: Size, goal: Size) -> Int {
  proved require atlas.reaches(start) and atlas.reaches(goal)
  claim atlas.seconds(start, goal) == result and 0 <= result <= max_drive_seconds
  claim never panics

  proof are_connected(atlas, start, goal)
  atlas.seconds(start, goal) else panic("plows are only offered stretches that they can reach")
}

// Hospital access comes first, then a rush, and then the most points a minute. The rates are
// cross-multiplied, so nothing is rounded. Of two equal rates the quicker job wins, so that a plow
// with nothing of value left works on what's near it.
fn Offer.beats(self, other: Offer) -> Bool {
  if @is_hospital_access != other.is_hospital_access { return @is_hospital_access }
  if @is_rushed != other.is_rushed { return @is_rushed }
  (mine, theirs) = (@points * other.seconds, other.points * @seconds)
  mine > theirs or (mine == theirs and @seconds < other.seconds)
}

// Stretch `id` has no better right to be next. Hospital access goes before any other road, then a
// rush that's due, and between two of the same kind, `id` has no more points a minute. If it has
// just as many, the quicker job goes first, and then the lower number.
pub spec fn Offer.is_as_good_as(
  self,
  id: Size,
  atlas: Atlas,
  points: [Points],
  rushes: [CallMinute?],
  now: Stop,
) -> Bool {
  other = atlas.network.stretches[id]
  if @is_hospital_access != other.is_hospital_access { return @is_hospital_access }
  if @is_rushed != is_due(rushes[id], now.time) { return @is_rushed }
  seconds = least_job_seconds(atlas, now, id)
  if @points * seconds != points[id] * @seconds { return @points * seconds > points[id] * @seconds }
  @seconds < seconds or (@seconds == seconds and @stretch <= id)
}

pub spec fn is_ascending(ids: [Size]) -> Bool {
  every later in 0..ids.size {
    every earlier in 0..later { ids[earlier] < ids[later] }
  }
}

// The best offer among the stretches that are waiting. In a dead heat, it's the first of them.
pub fn best_offer(
  atlas: Atlas,
  points: [Points],
  rushes: [CallMinute?],
  now: Stop,
  waiting: [Size],
) -> Offer {
  require not waiting.is_empty()
  proved require points.size == atlas.network.stretches.size and rushes.size == points.size
  proved require atlas.reaches(now.junction) and every id in waiting { atlas.can_clear(id) }
  proved require is_ascending(waiting)
  claim waiting.has(result.stretch)
  claim result.is_accurate(atlas, now) and result.points == points[result.stretch]
  claim result.is_rushed == is_due(rushes[result.stretch], now.time)
  claim every id in waiting { result.is_as_good_as(id, atlas, points, rushes, now) }
  claim never panics

  var best = offer_for(atlas, now, waiting[0], points[waiting[0]], rushes[waiting[0]])
  for at, id in waiting {
    invariant best.stretch <= waiting[max(at, 1) - 1]
    invariant every seen in waiting[..at] { best.is_as_good_as(seen, atlas, points, rushes, now) }

    offer = offer_for(atlas, now, id, points[id], rushes[id])
    if offer.beats(best) { best = offer }
  }

  best
}

// The junction, the time and the salt with which a plow that takes this offer at `start` ends up.
pub spec fn Offer.ending(self, atlas: Atlas, start: Stop, hopper: Int) -> (Int, Int, Int) {
  stretch = atlas.network.stretches.get(@stretch) else return start.parts()
  load = if @needs_salt { hopper } else { start.salt }
  (stretch.other_end(@entry), start.time + @seconds, load - stretch.salt)
}

// The plow does the job, and it takes exactly as long as the offer said.
pub fn carry_out(edit plow: Plow, atlas: Atlas, offer: Offer) {
  proved require plow.keeps_to(atlas.network) and atlas.reaches(plow.now.junction)
  proved require atlas.can_clear(offer.stretch)
  proved require offer.is_accurate(atlas, plow.now) and plow.has_time_for(offer.seconds)
  claim plow.keeps_to(atlas.network) and atlas.reaches(plow.now.junction)
  claim plow.goes_on_from(old plow)
  claim plow.now.time == old plow.now.time + offer.seconds
  claim plow.now.parts() == offer.ending(atlas, old plow.now, plow.hopper)
  claim plow.legs.last()?.work == :clear(offer.stretch)
  claim plow.reloads() == (old plow).reloads() + if offer.needs_salt { 1 } else { 0 }
  claim every id: Size {
    plow.passes(id) == (old plow).passes(id) + if id == offer.stretch { 1 } else { 0 }
  }

  claim never panics

  if offer.needs_salt {
    plow.drive_to(atlas, atlas.network.yard)
    plow.reload(atlas.network)
  }

  proof are_connected(atlas, plow.now.junction, offer.entry)
  plow.drive_to(atlas, offer.entry)
  plow.clear(atlas.network, offer.stretch)
}
