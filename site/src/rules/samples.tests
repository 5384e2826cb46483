// Small networks and fleets for the tests of the rules.
import ./call_minute { CallMinute }
import ./network { Network, Stretch }

// The fleets that the page allows.
pub type Plows = Size where 1 <= it <= 8
pub type Tons = Int where 1 <= it <= 10

type Junction = Size where it < 6
type Minutes = Int where 1 <= it <= 5
type Quarters = Int where 0 <= it <= 4
type EarlyCall = Int where 0 <= it <= 20

// A stretch for Stet to generate. With so few values, ties, loops and twin roads come up often.
pub data Sketch {
  from: Junction,
  to: Junction,
  drive: Minutes,
  plow: Minutes,
  quarter_tons: Quarters,
  points: u8,
  hospital_draw: Quarters,
  closure_draw: Quarters,
  call: EarlyCall?,
}

pub fn network_of(sketches: [Sketch]) -> Network {
  stretches = sketches.map(sketch => Stretch {
    from: sketch.from,
    to: sketch.to,
    drive_seconds: sketch.drive * 60,
    plow_seconds: sketch.plow * 60,
    salt: sketch.quarter_tons * 500,
    is_hospital_access: sketch.hospital_draw == 4,
    is_open: sketch.closure_draw != 4,
  })

  Network { junction_count: 6, yard: 1, stretches }
}

pub fn rushes_of(sketches: [Sketch]) -> List<CallMinute?> {
  sketches.map(sketch => sketch.call.map(minute => CallMinute(minute)))
}

pub fn unrushed(stretches: Size) -> List<CallMinute?> { List.filled(stretches, none) }

// A stretch that takes twice as long to plow as to drive.
pub fn road(from: Size, to: Size, seconds: Int = 60, salt: Int = 100) -> Stretch {
  Stretch { from, to, drive_seconds: seconds, plow_seconds: 2 * seconds, salt }
}

// These stretches, with the yard at junction 0.
pub fn around_yard(stretches: [Stretch]) -> Network {
  Network { junction_count: 6, yard: 0, stretches }
}
