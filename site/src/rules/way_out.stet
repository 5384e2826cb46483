// When cleared roads first join each stretch to a door.
import ./atlas { Atlas }
import ./dispatch { Job }
import ./network { Network, Stretch }
import ./quickest { quickest_route }

// A stretch is finished at this second. `number` is its place in the plowing order.
pub data Clearing { stretch: Size, time: Int, number: Size }

// `clearings` are in the order that they're finished, and a *turn* is a place in that list. `turns`
// has the one in which each stretch gets its way out, if it ever does.
pub type WaysOut {
  pub readonly network: Network,
  pub readonly door: Size,
  pub readonly clearings: List<Clearing>,
  turns: List<Size?>,
}

pub fn WaysOut.new(network: Network, door: Size, order: [Job]) -> WaysOut {
  clearings = as_finished(order)
  turns = turns_out(network, door, clearings.map(clearing => clearing.stretch))
  WaysOut { network, door, clearings, turns }
}

// The clearing that gives stretch `id` its way out. It may be the stretch's own.
pub fn WaysOut.given_by(self, id: Size) -> Clearing? { @clearings[try @turns[id]] }

// The second at which stretch `id` gets its way out.
pub fn WaysOut.time(self, id: Size) -> Int? { @given_by(id)?.time }

// The quickest drive to the door from whichever end of stretch `id` is quicker, over just the roads
// that are cleared when it gets its way out.
pub fn WaysOut.drive(self, id: Size) -> List<Size>? {
  turn = try @turns[id]
  atlas = Atlas(only(@network, @clearings[..turn + 1].map(clearing => clearing.stretch)))
  stretch = @network.stretches[id]
  [some(by_from), some(by_to)] = [stretch.from, stretch.to].map(end => atlas.seconds(end, @door))
    else panic("cleared roads join both ends to the door")
  quickest_route(atlas, if by_from <= by_to { stretch.from } else { stretch.to }, @door)
}

// The network with every other stretch closed.
fn only(network: Network, kept: [Size]) -> Network {
  stretches = List.filled_by(network.stretches.size, id => Stretch {
    ..network.stretches[id],
    is_open: network.stretches[id].is_open and kept.has(id),
  })

  Network { ..network, stretches }
}

// Stretches that are finished in the same second count one by one, in plowing order.
fn as_finished(order: [Job]) -> List<Clearing> {
  clearings = List.filled_by(order.size, number => Clearing {
    stretch: order[number].offer.stretch,
    time: order[number].cleared_at,
    number,
  })

  clearings.sorted_by(clearing => (clearing.time, clearing.number))
}

// A cleared stretch waits until one of its ends is joined to the door. Then both are, which may let
// out others that were waiting.
fn turns_out(network: Network, door: Size, finished: [Size]) -> List<Size?> {
  stretches = network.stretches
  var turns = List<Size?>.filled(stretches.size, none)
  var is_joined = List.filled(network.junction_count, false)
  is_joined[door] = true
  var waiting = List<Size>()
  for turn, cleared in finished {
    waiting.push(cleared)
    while waiting.find_where(id => is_joined[stretches[id].from] or is_joined[stretches[id].to])
        is some(at) {
      id = waiting.remove(at)
      turns[id] = turn
      is_joined[stretches[id].from] = true
      is_joined[stretches[id].to] = true
    }
  }

  turns
}
