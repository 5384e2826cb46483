// The outlines of the land around the roads. They're all worked out when the page is built.
import random
import ../county/county { sections }
import ./curve { Spot, curves }

const full_turn = 6.283185307179586
const homes_a_roof = 4

pub const contours: List<Text> = hill(170.0, 120.0, 9) + hill(480.0, 590.0, 4)
pub const roofs: Text = draw_roofs()
pub const pines: Text = draw_pines()

// A hill's contour lines, from its foot to its top.
fn hill(x: F64, y: F64, height: Size) -> List<Text> {
  List.filled_by(height, level => contour(Spot { x, y }, F64(height - level)))
}

fn contour(center: Spot, ring: F64) -> Text {
  spots = List.filled_by(72, step => {
    angle = F64(step) / 72.0 * full_turn
    wobble = 0.1 * (3.0 * angle + 0.3 * ring).sin() + 0.05 * (5.0 * angle - 0.4 * ring).sin()
    radius = 22.0 * ring * (1.0 + wobble)
    Spot { x: center.x + 1.45 * radius * angle.cos(), y: center.y + radius * angle.sin() }.written()
  })

  "M{spots.join("L")}Z"
}

// Roofs line both sides of each stretch, so the map shows where people live.
fn draw_roofs() -> Text {
  var path = ""
  for id, section in sections {
    count = section.road.homes.ceil_div(homes_a_roof)
    for roof in 0..count {
      along = 0.2 + 0.6 * (F64(roof) + 0.5) / F64(count)
      spot = curves[id].beside(along, if roof % 2 == 0 { 9.5 } else { -9.5 })
      path.add("M{spot.written()}h0.1")
    }
  }

  path
}

// Pines grow in a few woods, wherever they're clear of the roads.
fn draw_pines() -> Text {
  woods = [
    (505.0, 60.0), (625.0, 90.0), (660.0, 240.0), (50.0, 600.0), (945.0, 480.0), (610.0, 615.0),
    (320.0, 615.0), (590.0, 480.0),
  ]
  var rng = random.new(9), path = "", planted = List<Spot>()
  for (x, y) in woods {
    for _ in 0..16 {
      spot = Spot { x: x + 84.0 * (rng.float() - 0.5), y: y + 72.0 * (rng.float() - 0.5) }
      if is_near_a_road(spot) or planted.any(other => other.distance_to(spot) < 14.0) { continue }
      planted.push(spot)
      path.add("M{spot.written()}m0-7l4 7h-2l3 6h-10l3-6h-2Z")
    }
  }

  path
}

fn is_near_a_road(spot: Spot) -> Bool {
  curves.any(
    curve => [0.0, 0.25, 0.5, 0.75, 1.0].any(part => curve.up_to(part).end.distance_to(spot) < 20.0)
  )
}

// That's a quarter of the county's 2,578 homes, rounded up on each stretch.
expect roofs.bytes.count(byte => byte == 'M') == 692
