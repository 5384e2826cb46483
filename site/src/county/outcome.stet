// What a policy comes to in Tamarack County: the plan, and who waits how long.
import ../rules/atlas { can_clear_route, no_route_is_quicker }
import ../rules/dispatch { Job, Plan, credits, dispatch }
import ../rules/quickest { all_of_a_drive_counts, signposted, signs_are_quickest }
import ../rules/wait { Frontage, Wait, wait_of }
import ../rules/way_out { WaysOut, no_route_is_clear_sooner, the_drive_is_clear }
import ./conditions { Conditions }
import ./county { CountyAtlas, atlas_without, door, end_of, sections }
import ./courses { Approach }
import ./hospital { has_way_in, hospital_stretches }
import ./roads { Village }
import ./weights { Weights }

// `cleared_at` has the second at which each stretch is cleared, and `finish` is the last of those.
// `wait_ends_at` has the second at which the chosen wait ends for the homes on each stretch.
pub type Outcome {
  pub readonly plan: Plan,
  pub readonly cleared_at: List<Int?>,
  pub readonly finish: Int,
  pub readonly wait_ends_at: List<Int?>,
}
  claim @cleared_at.size == sections.size and @wait_ends_at.size == sections.size
  // The times are the plan's, and a stretch has none just when the plan lists it as unreachable.
  claim every job in @plan.order {
    job.offer.stretch < @cleared_at.size and @cleared_at[job.offer.stretch] == job.cleared_at
  }
  claim every id, time in @cleared_at { (time is none) == @plan.unreachable.has(id) }
  claim every id, time in @cleared_at { time is none or credits(@plan.order, id) == 1 }
  claim every time in @cleared_at { (time else @finish) <= @finish }
  claim if @plan.order.is_empty() { @finish == 0 } else { @cleared_at.has(@finish) }
  claim @plan.plows.sum(plow => plow.reloads()) == @plan.order.count(job => job.offer.needs_salt)

pub fn Outcome.new(conditions: Conditions, weights: Weights) -> Outcome {
  spec atlas = conditions.atlas

  // So all that's proved of `dispatch` holds of what the page shows, whichever wait is chosen.
  claim result.plan == dispatch(atlas, weights.points(), conditions.rushes, conditions.fleet)

  // No road that a plow could get to is shown as unreachable, and no other is shown as cleared.
  claim every id, time in result.cleared_at { (time is not none) == atlas.can_clear(id) }
  claim every id, time in result.wait_ends_at {
    time == match conditions.until {
      :cleared => result.cleared_at[id]
      :way_out => WaysOut(atlas.network, door, result.plan.order).time(id)
    }
  }

  claim never panics
  claim terminates

  plan = dispatch(conditions.atlas, weights.points(), conditions.rushes, conditions.fleet)
  finish = plan.order.map(job => job.cleared_at).max() else 0
  cleared_at = clearing_times(plan.order, sections.size)
  wait_ends_at = match conditions.until {
    :cleared => cleared_at
    :way_out => {
      ways = WaysOut(conditions.atlas.network, door, plan.order)
      List.filled_by(sections.size, id => ways.time(id))
    }
  }

  Outcome { plan, cleared_at, finish, wait_ends_at }
}

// Whatever the dispatcher sets, no road is claimed ahead of one that the map marks as hospital
// access.
pub proof fn hospital_roads_go_first(conditions: Conditions, weights: Weights) {
  spec marked = hospital_stretches(conditions.atlas)
  spec order = Outcome(conditions, weights).plan.order
  claim every later in 0..order.size {
    every earlier in 0..later {
      marked.has(order[earlier].offer.stretch) or not marked.has(order[later].offer.stretch)
    }
  }
}

// By the time that's given for hospital access, cleared roads join the door to each end that has
// any open drive to it.
pub proof fn the_way_in_is_clear(
  closed: [Size],
  conditions: Conditions,
  weights: Weights,
  approach: Approach,
  open_drive: [Size],
) {
  spec atlas = atlas_without(closed)
  spec outcome = Outcome(Conditions { ..conditions, atlas }, weights)
  spec route = signposted(atlas, end_of(approach), door)

  require atlas.network.is_route(end_of(approach), door, open_drive)

  claim atlas.network.is_route(end_of(approach), door, route)
  claim if outcome.hospital_cleared_at(atlas) is some(given) {
    every id in route { outcome.cleared_at[id] is some(time) and time <= given }
  }

  no_route_is_quicker(atlas, end_of(approach), door, open_drive)
  signs_are_quickest(atlas, end_of(approach), door)
  all_of_a_drive_counts(atlas, end_of(approach), door, route)
  if atlas.reaches(door) { can_clear_route(atlas, end_of(approach), door, route) }
}

// By this second, stretch `id` is cleared, and so is all of an unbroken route from one of its ends
// to the hospital's door.
spec fn Outcome.gets_out_by(self, atlas: CountyAtlas, time: Int, id: Size, route: [Size]) -> Bool {
  stretch = atlas.network.stretches.get(id) else return false
  (atlas.network.is_route(stretch.from, door, route)
      or atlas.network.is_route(stretch.to, door, route))
    and @is_cleared_by(time, id)
    and every step in route { @is_cleared_by(time, step) }
}

spec fn Outcome.is_cleared_by(self, time: Int, id: Size) -> Bool {
  @cleared_at.get(id) is some(some(cleared_at)) and cleared_at <= time
}

// A way-out time is exact, and the drive that's traced is clear by then.
pub proof fn the_way_out_is_exact(
  conditions: Conditions,
  weights: Weights,
  id: Size,
  any_time: Int,
  any_route: [Size],
) {
  require id < sections.size

  spec atlas = conditions.atlas
  spec outcome = Outcome(conditions, weights)
  spec ways = WaysOut(atlas.network, door, outcome.plan.order)
  claim (ways.time(id) is none) == (ways.drive(id) is none)
  claim if ways.time(id) is some(time) and ways.drive(id) is some(drive) {
    outcome.gets_out_by(atlas, time, id, drive)
  }

  // Nobody could have got out sooner, or at all if no time is given.
  claim if outcome.gets_out_by(atlas, any_time, id, any_route) {
    ways.time(id) is some(time) and time <= any_time
  }

  prove every time: Int {
    every step: Size {
      ways.is_cleared_by(time, step) == outcome.is_cleared_by(time, step)
    }
  }

  the_drive_is_clear(ways, id)
  if outcome.gets_out_by(atlas, any_time, id, any_route) {
    no_route_is_clear_sooner(ways, any_time, id, any_route)
  }
}

fn clearing_times(order: [Job], stretch_count: Size) -> List<Int?> {
  proved require every job in order { job.offer.stretch < stretch_count }
  proved require every id in 0..stretch_count { credits(order, id) <= 1 }
  claim result.size == stretch_count
  claim every job in order { result[job.offer.stretch] == job.cleared_at }
  claim every id, time in result { (time is none) == (credits(order, id) == 0) }

  var times = List<Int?>.filled(stretch_count, none)
  for at, job in order {
    // Each job so far still has its time.
    invariant every done in order[..at] { times[done.offer.stretch] == done.cleared_at }

    // No earlier job had this stretch, so no time is overwritten.
    prove credits(order[..at + 1], job.offer.stretch) <= credits(order, job.offer.stretch)
    times[job.offer.stretch] = job.cleared_at
  }

  times
}

// Each home counts once, in its own village's wait, with the time at which the chosen wait ends on
// its own stretch.
pub fn Outcome.wait_in(self, village: Village) -> Wait {
  claim result.served == village_total(village, id => @served_on(id))
  claim result.served + result.cut_off == village_total(village, id => homes_on(id))
  claim result.is_average_of(village_total(village, id => @waited_on(id)))

  wait_of(@frontages([village]))
}

pub fn Outcome.county_wait(self) -> Wait {
  claim result.served == county_total(id => @served_on(id))
  claim result.served + result.cut_off == county_total(id => homes_on(id))
  claim result.is_average_of(county_total(id => @waited_on(id)))

  wait_of(@frontages(Village.all))
}

// Whatever is counted, the villages add up to the county, so no home is lost or counted twice.
pub proof fn villages_add_up(amount: fn(Int) -> Int) {
  claim Village.all.sum(village => village_total(village, amount)) == county_total(amount)

  sum_by_rows_or_columns(
    Village.all,
    range_list(0, sections.size),
    (village, id) => if sections.get(id)?.road.village == village { amount(id) } else { 0 },
    village => village_total(village, amount),
    amount,
  )
}

spec fn homes_on(id: Int) -> Int { sections.get(id)?.road.homes else 0 }

spec fn Outcome.time_of(self, id: Int) -> Int? { try @wait_ends_at.get(id) }

spec fn Outcome.served_on(self, id: Int) -> Int {
  if @time_of(id) is none { 0 } else { homes_on(id) }
}

// The seconds that the homes on a stretch wait, all told.
spec fn Outcome.waited_on(self, id: Int) -> Int { homes_on(id) * (@time_of(id) else 0) }

spec fn county_total(amount: fn(Int) -> Int) -> Int { range_list(0, sections.size).sum(amount) }

spec fn village_total(village: Village, amount: fn(Int) -> Int) -> Int {
  county_total(id => if sections.get(id)?.road.village == village { amount(id) } else { 0 })
}

spec fn total_before(end: Int, villages: [Village], amount: fn(Int) -> Int) -> Int {
  range_list(0, end).sum(id => if sections.get(id) is some(it) and villages.has(it.road.village) {
    amount(id)
  } else {
    0
  })
}

// The frontages stand for just the homes that these villages have on the stretches before `end`.
spec fn Outcome.are_gathered(self, found: [Frontage], villages: [Village], end: Int) -> Bool {
  found.sum(it => it.homes) == total_before(end, villages, id => homes_on(id))
    and found.sum(it => if it.wait_ends_at is none { 0 } else { it.homes })
      == total_before(end, villages, id => @served_on(id))
    and found.sum(it => it.homes * (it.wait_ends_at else 0))
      == total_before(end, villages, id => @waited_on(id))
}

fn Outcome.frontages(self, villages: [Village]) -> List<Frontage> {
  claim @are_gathered(result, villages, sections.size)

  var found = List<Frontage>()
  for id, section in sections {
    invariant @are_gathered(found, villages, id)

    if villages.has(section.road.village) {
      found.push(Frontage { homes: section.road.homes, wait_ends_at: @wait_ends_at[id] })
    }
  }

  found
}

// The second at which the wait of a village's last home ends, leaving out those that are cut off.
pub fn Outcome.last_home_in(self, village: Village) -> Int? {
  claim every id, section in sections {
    if section.has_homes_in(village) and @wait_ends_at[id] is some(time) {
      result is some(last) and time <= last
    }
  }

  claim result is none or any id, section in sections {
    section.has_homes_in(village) and @wait_ends_at[id] == result
  }

  var last: Int? = none
  for id, section in sections {
    if section.has_homes_in(village) and @wait_ends_at[id] is some(time) {
      last = max(time, last else time)
    }
  }

  last
}

// The village that waits longest, of those that aren't cut off, and its wait in minutes.
pub fn Outcome.longest_wait(self) -> (Village, Int)? {
  claim if result is some((village, longest)) { @wait_in(village).minutes == longest }
  claim every village in Village.all {
    if @wait_in(village).minutes is some(minutes) {
      result is some((_, longest)) and minutes <= longest
    }
  }

  Village.all
    .filter_map(village => some((village, try @wait_in(village).minutes)))
    .max_by(it => it.1)
}

// The second at which the last hospital access stretch that a plow can reach is cleared. It's none
// if the hospital is blocked.
pub fn Outcome.hospital_cleared_at(self, atlas: CountyAtlas) -> Int? {
  claim (result is none)
    == (not atlas.reaches(door) or every approach: Approach { not has_way_in(atlas, approach) })
  claim if result is some(last) {
    every id in hospital_stretches(atlas) { (@cleared_at[id] else last) <= last }
  }

  claim if result is some(last) and last != 0 {
    any id in hospital_stretches(atlas) { @cleared_at[id] == last }
  }

  if not atlas.reaches(door) or not Approach.all.any(it => has_way_in(atlas, it)) { return none }
  var last = 0
  for id in hospital_stretches(atlas) {
    if @cleared_at[id] is some(time) { last = max(last, time) }
  }

  last
}

pub fn Outcome.salt_trips(self) -> Int {
  claim result == @plan.plows.sum(plow => plow.reloads())

  @plan.order.count(job => job.offer.needs_salt)
}
