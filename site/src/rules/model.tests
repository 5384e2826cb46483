// A slow dispatcher that follows the brief word for word, with none of the real code, and a slow
// search for the ways out.
import ./network { Network }

// `drives[start][goal]` is the quickest drive, if there is one.
pub type Drives = List<List<Int?>>

// This is Floyd and Warshall's method, so it shares nothing with the atlas.
pub fn slow_drives(network: Network) -> Drives {
  count = network.junction_count
  var drives = List.filled(count, List<Int?>.filled(count, none))
  for junction in 0..count { drives[junction][junction] = 0 }
  for stretch in network.stretches.filter(it => it.is_open) {
    keep_least(edit drives[stretch.from][stretch.to], stretch.drive_seconds)
    keep_least(edit drives[stretch.to][stretch.from], stretch.drive_seconds)
  }

  for via in 0..count {
    for start in 0..count {
      first = drives[start][via] else continue
      for goal in 0..count {
        second = drives[via][goal] else continue
        keep_least(edit drives[start][goal], first + second)
      }
    }
  }

  drives
}

fn keep_least(edit least: Int?, seconds: Int) { least = min(seconds, least else seconds) }

pub data Truck { number: Int, at: Int, time: Int, salt: Int }

// One way to do one stretch, with the truck as it claims it and once it has cleared it.
pub data Way { id: Int, before: Truck, after: Truck, reloads: Bool }

// `calls` has the minute of the call for each stretch that's rushed.
pub fn slow_order(
  network: Network,
  drives: Drives,
  points: [Int],
  calls: [Int?],
  plows: Int,
  hopper: Int,
) -> List<Way> {
  var trucks =
    List.filled_by(plows, number => Truck { number, at: network.yard, time: 0, salt: hopper })
  var is_claimed = List.filled(network.stretches.size, false)
  var done = List<Way>()
  loop {
    truck = trucks.sorted_by(it => it.time)[0]
    ways = slow_ways(network, drives, is_claimed, truck, hopper)
    best = ways.min_by(way => rank(way, network, points, calls[way.id])) else return done
    trucks[truck.number] = best.after
    is_claimed[best.id] = true
    done.push(best)
  }
}

// The least goes first.
fn rank(way: Way, network: Network, points: [Int], call: Int?) -> (Bool, Bool, Int, Int) {
  seconds = way.after.time - way.before.time
  has_called = call.map(minute => way.before.time / 60 >= minute) else false

  // The scale is large enough that no two different rates round to the same number.
  rate = points[way.id] * 1_000_000_000_000 / seconds
  (not network.stretches[way.id].is_hospital_access, not has_called, -rate, seconds)
}

fn slow_ways(
  network: Network,
  drives: Drives,
  is_claimed: [Bool],
  truck: Truck,
  hopper: Int,
) -> List<Way> {
  var ways = List<Way>()
  for id, stretch in network.stretches {
    if is_claimed[id] or not stretch.is_open { continue }
    reloads = truck.salt < stretch.salt
    var ready = truck
    if reloads {
      back = drives[truck.at][network.yard] else continue
      ready = Truck { ..truck, at: network.yard, time: truck.time + back + 600, salt: hopper }
    }

    for (entry, exit) in [(stretch.from, stretch.to), (stretch.to, stretch.from)] {
      drive = drives[ready.at][entry] else continue
      time = ready.time + drive + stretch.plow_seconds
      after = Truck { ..truck, at: exit, time, salt: ready.salt - stretch.salt }
      ways.push(Way { id, before: truck, after, reloads })
    }
  }

  ways
}

// The jobs in the order that they finish. Of those in the same second, the first claimed is first.
pub fn slow_finishes(order: [Way]) -> List<Way> {
  var left: List<Way> = order, finished = List<Way>()
  while left.map(way => way.after.time).min() is some(second) {
    finished += left.filter(way => way.after.time == second)
    left.retain(way => way.after.time != second)
  }

  finished
}

// For each stretch, the job that gives it a way out. After each job, this walks out from the door
// afresh.
pub fn slow_ways_out(network: Network, door: Int, order: [Way]) -> List<Way?> {
  var given_by = List<Way?>.filled(network.stretches.size, none)
  var roads_at = List.filled(network.junction_count, List<Int>())
  for way in slow_finishes(order) {
    roads_at[network.stretches[way.id].from].push(way.id)
    roads_at[network.stretches[way.id].to].push(way.id)

    var is_visited = List.filled(network.junction_count, false), to_visit: List<Int> = [door]
    while to_visit.pop() is some(junction) {
      if is_visited[junction] { continue }
      is_visited[junction] = true
      for id in roads_at[junction] {
        if given_by[id] is none { given_by[id] = way }
        to_visit.push(network.stretches[id].from + network.stretches[id].to - junction)
      }
    }
  }

  given_by
}
