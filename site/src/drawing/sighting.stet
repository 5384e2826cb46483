// Where to draw a plow at some moment of its shift.
import ../county/county { junctions }
import ../rules/network { Network }
import ../rules/plow { Plow }
import ./curve { Curve, Spot, curves }

// While the plow is clearing a stretch, `trail` is the part that it has done.
pub data Sighting { spot: Spot, salt: Int, trail: Curve? = none }

pub fn sighting_of(plow: Plow, network: Network, time: Int) -> Sighting {
  leg = plow.legs.first_where(it => time < it.end.time)
    else return Sighting { spot: Spot.of(junctions[plow.now.junction]), salt: plow.now.salt }

  (done, whole) = (time - leg.start.time, leg.end.time - leg.start.time)
  salt = leg.start.salt + (leg.end.salt - leg.start.salt) * done / whole
  match leg.work {
    :reload => Sighting { spot: Spot.of(junctions[leg.start.junction]), salt }
    :drive(id) | :clear(id) => {
      is_forward = network.stretches[id].from == leg.start.junction
      curve = if is_forward { curves[id] } else { curves[id].reversed() }
      behind = curve.up_to(F64(done) / F64(whole))
      Sighting { spot: behind.end, salt, trail: if leg.work is :clear(_) { behind } else { none } }
    }
  }
}
