// Small networks for the tests of the rules, and a slow way to find the drives in one.
import ./network { Network, Stretch }

type Junction = Size where it < 6
type Minutes = Int where 1 <= it <= 5
type Quarters = Int where 0 <= it <= 4

// A stretch for Stet to generate. With so few values, ties, loops and twin roads come up often.
pub data Sketch {
  from: Junction,
  to: Junction,
  drive: Minutes,
  plow: Minutes,
  quarter_tons: Quarters,
  points: u8,
  hospital_draw: Quarters,
  closure_draw: Quarters,
}

pub fn network_of(sketches: [Sketch]) -> Network {
  stretches = sketches.map(sketch => Stretch {
    from: sketch.from,
    to: sketch.to,
    drive_seconds: sketch.drive * 60,
    plow_seconds: sketch.plow * 60,
    salt: sketch.quarter_tons * 500,
    is_hospital_access: sketch.hospital_draw == 4,
    is_open: sketch.closure_draw != 4,
  })

  Network { junction_count: 6, yard: 1, stretches }
}

// A stretch that takes twice as long to plow as to drive.
pub fn road(from: Size, to: Size, seconds: Int = 60, salt: Int = 100) -> Stretch {
  Stretch { from, to, drive_seconds: seconds, plow_seconds: 2 * seconds, salt }
}

// These stretches, with the yard at junction 0.
pub fn around_yard(stretches: [Stretch]) -> Network {
  Network { junction_count: 6, yard: 0, stretches }
}

// This is Floyd and Warshall's method, so it shares nothing with the atlas.
pub fn slow_drives(network: Network) -> Map<(Int, Int), Int> {
  count = network.junction_count
  var drives = Map<(Int, Int), Int>()
  for junction in 0..count { drives[(junction, junction)] = 0 }
  for stretch in network.stretches.filter(it => it.is_open) {
    keep_least(edit drives, (stretch.from, stretch.to), stretch.drive_seconds)
    keep_least(edit drives, (stretch.to, stretch.from), stretch.drive_seconds)
  }

  for via in 0..count {
    for start in 0..count {
      for goal in 0..count {
        first = drives.get((start, via)) else continue
        second = drives.get((via, goal)) else continue
        keep_least(edit drives, (start, goal), first + second)
      }
    }
  }

  drives
}

fn keep_least(edit drives: Map<(Int, Int), Int>, ends: (Int, Int), seconds: Int) {
  drives[ends] = min(seconds, drives.get(ends) else seconds)
}
