// Adds up the homes' waits, for each village and for the county.
import ../rules/wait { Frontage, Wait, wait_of }
import ./county { sections }
import ./outcome { Outcome }
import ./roads { Village }

// Each home counts once, in its own village's wait, with the time at which the chosen wait ends on
// its own stretch.
pub fn wait_in(outcome: Outcome, village: Village) -> Wait {
  claim result.served == village_total(village, id => served_on(outcome, id))
  claim result.served + result.cut_off == village_total(village, id => homes_on(id))
  claim result.is_average_of(village_total(village, id => waited_on(outcome, id)))

  wait_of(frontages(outcome, [village]))
}

pub fn county_wait(outcome: Outcome) -> Wait {
  claim result.served == county_total(id => served_on(outcome, id))
  claim result.served + result.cut_off == county_total(id => homes_on(id))
  claim result.is_average_of(county_total(id => waited_on(outcome, id)))

  wait_of(frontages(outcome, Village.all))
}

// Whatever is counted, the villages add up to the county, so no home is lost or counted twice.
pub proof fn villages_add_up(amount: fn(Int) -> Int) {
  claim Village.all.sum(village => village_total(village, amount)) == county_total(amount)

  sum_by_rows_or_columns(
    Village.all,
    range_list(0, sections.size),
    (village, id) => if sections.get(id)?.road.village == village { amount(id) } else { 0 },
    village => village_total(village, amount),
    amount,
  )
}

spec fn homes_on(id: Int) -> Int { sections.get(id)?.road.homes else 0 }

spec fn time_of(outcome: Outcome, id: Int) -> Int? {
  if 0 <= id < sections.size { outcome.wait_ends_at(id) } else { none }
}

spec fn served_on(outcome: Outcome, id: Int) -> Int {
  if time_of(outcome, id) is none { 0 } else { homes_on(id) }
}

// The seconds that the homes on a stretch wait, all told.
spec fn waited_on(outcome: Outcome, id: Int) -> Int { homes_on(id) * (time_of(outcome, id) else 0) }

spec fn county_total(amount: fn(Int) -> Int) -> Int { range_list(0, sections.size).sum(amount) }

spec fn village_total(village: Village, amount: fn(Int) -> Int) -> Int {
  county_total(id => if sections.get(id)?.road.village == village { amount(id) } else { 0 })
}

spec fn total_before(end: Int, villages: [Village], amount: fn(Int) -> Int) -> Int {
  range_list(0, end).sum(id => if sections.get(id) is some(it) and villages.has(it.road.village) {
    amount(id)
  } else {
    0
  })
}

// The frontages stand for just the homes that these villages have on the stretches before `end`.
spec fn are_gathered(outcome: Outcome, found: [Frontage], villages: [Village], end: Int) -> Bool {
  found.sum(it => it.homes) == total_before(end, villages, id => homes_on(id))
    and found.sum(it => if it.wait_ends_at is none { 0 } else { it.homes })
      == total_before(end, villages, id => served_on(outcome, id))
    and found.sum(it => it.homes * (it.wait_ends_at else 0))
      == total_before(end, villages, id => waited_on(outcome, id))
}

fn frontages(outcome: Outcome, villages: [Village]) -> List<Frontage> {
  claim are_gathered(outcome, result, villages, sections.size)

  var found = List<Frontage>()
  for id, section in sections {
    invariant are_gathered(outcome, found, villages, id)

    if villages.has(section.road.village) {
      found.push(Frontage { homes: section.road.homes, wait_ends_at: outcome.wait_ends_at(id) })
    }
  }

  found
}

// The second at which the wait of a village's last home ends, leaving out those that are cut off.
pub fn last_home_in(outcome: Outcome, village: Village) -> Int? {
  claim every id, section in sections {
    if section.has_homes_in(village) and outcome.wait_ends_at(id) is some(time) {
      result is some(last) and time <= last
    }
  }

  claim result is none or any id, section in sections {
    section.has_homes_in(village) and outcome.wait_ends_at(id) == result
  }

  var last: Int? = none
  for id, section in sections {
    if section.has_homes_in(village) and outcome.wait_ends_at(id) is some(time) {
      last = max(time, last else time)
    }
  }

  last
}

// The village that waits longest, of those that aren't cut off, and its wait in minutes.
pub fn longest_wait(outcome: Outcome) -> (Village, Int)? {
  claim if result is some((village, longest)) { wait_in(outcome, village).minutes == longest }
  claim every village in Village.all {
    if wait_in(outcome, village).minutes is some(minutes) {
      result is some((_, longest)) and minutes <= longest
    }
  }

  Village.all
    .filter_map(village => some((village, try wait_in(outcome, village).minutes)))
    .max_by(it => it.1)
}
