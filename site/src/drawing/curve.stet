// The smooth line that each stretch is drawn as.
import ../county/county { Section, sections }
import ../county/courses { Point, course }

pub data Spot { x: F64, y: F64 }

pub fn Spot.of(point: Point) -> Spot { Spot { x: F64(point.x), y: F64(point.y) } }

pub fn Spot.written(self) -> Text { "{@x.to_fixed(1)} {@y.to_fixed(1)}" }

pub fn Spot.distance_to(self, other: Spot) -> F64 { (other.x - @x).hypot(other.y - @y) }

fn Spot.toward(self, other: Spot, part: F64) -> Spot {
  Spot { x: @x + (other.x - @x) * part, y: @y + (other.y - @y) * part }
}

// A cubic Bézier curve.
pub data Curve { start: Spot, leaving: Spot, arriving: Spot, end: Spot }

// Each runs from its stretch's `from` end to its `to` end.
pub const curves: List<Curve> = sections.map(section => curve_of(section))

// At each junction, a road heads from the junction before it toward the one after, as in a
// Catmull-Rom spline. That way its stretches meet without a kink.
fn curve_of(section: Section) -> Curve {
  points = course(section.road)
  before = points.get(section.part - 2) else section.from
  after = points.get(section.part + 1) else section.to
  Curve {
    start: Spot.of(section.from),
    leaving: handle(section.from, before, section.to),
    arriving: handle(section.to, after, section.from),
    end: Spot.of(section.to),
  }
}

fn handle(at: Point, behind: Point, ahead: Point) -> Spot {
  Spot {
    x: F64(at.x) + F64(ahead.x - behind.x) / 6.0,
    y: F64(at.y) + F64(ahead.y - behind.y) / 6.0,
  }
}

pub fn Curve.reversed(self) -> Curve {
  Curve { start: @end, leaving: @arriving, arriving: @leaving, end: @start }
}

// The beginning of the curve, up to `part` of the way along.
pub fn Curve.up_to(self, part: F64) -> Curve {
  leaving = @start.toward(@leaving, part)
  middle = @leaving.toward(@arriving, part)
  arriving = leaving.toward(middle, part)
  beyond = middle.toward(@arriving.toward(@end, part), part)
  Curve { start: @start, leaving, arriving, end: arriving.toward(beyond, part) }
}

pub fn Curve.middle(self) -> Spot { @up_to(0.5).end }

// The spot that's `distance` to the right of the curve, `part` of the way along.
pub fn Curve.beside(self, part: F64, distance: F64) -> Spot {
  (behind, here) = (@up_to(part).arriving, @up_to(part).end)
  scale = distance / behind.distance_to(here)
  Spot { x: here.x - (here.y - behind.y) * scale, y: here.y + (here.x - behind.x) * scale }
}

pub fn Curve.path(self) -> Text {
  "M{@start.written()}C{@leaving.written()} {@arriving.written()} {@end.written()}"
}
