// One plow's shift, as a list of legs. `keeps_to` states two of the brief's rules: a plow
// never jumps, and it never spreads more salt than it carries.
import ./atlas { Atlas }
import ./network { Network, pounds_per_ton }

pub const reload_seconds = 10 * 60

// How many pounds of salt a truck holds.
pub type Hopper = Int where it >= pounds_per_ton

// Where a plow is, in seconds since the shift began, and with how many pounds of salt aboard.
pub data Stop { junction: Size, time: Int, salt: Int }

pub spec fn Stop.parts(self) -> (Int, Int, Int) { (@junction, @time, @salt) }

// A plow drives a stretch with its blade up, clears one, or takes on salt.
pub type Work = drive(Size) | clear(Size) | reload

pub data Leg { work: Work, start: Stop, end: Stop }

pub type Plow { pub readonly hopper: Hopper, pub readonly legs: List<Leg>, pub readonly now: Stop }

// The plow left the yard full at time 0, each leg began just where, when and with what salt the
// one before it ended, and each was possible on this network.
pub spec fn Plow.keeps_to(self, network: Network) -> Bool {
  outset = Stop { junction: network.yard, time: 0, salt: @hopper }
  @now == (@legs.last()?.end else outset)
    and @now.junction < network.junction_count
    and every i in 0..@legs.size {
      @legs[i].start == (if i == 0 { outset } else { @legs[i - 1].end })
        and is_possible(@legs[i], network, @hopper)
    }
}

pub spec fn is_possible(leg: Leg, network: Network, hopper: Hopper) -> Bool {
  (start, end) = (leg.start, leg.end)
  match leg.work {
    :drive(id) => network.joins(id, start.junction, end.junction)
      and end.time == start.time + network.stretches[id].drive_seconds
      and end.salt == start.salt
    :clear(id) => network.joins(id, start.junction, end.junction)
      and end.time == start.time + network.stretches[id].plow_seconds
      and network.stretches[id].salt <= start.salt
      and end.salt == start.salt - network.stretches[id].salt
    :reload => start.junction == network.yard
      and end.junction == network.yard
      and end.time == start.time + reload_seconds
      and end.salt == hopper
  }
}

// How many times this plow has cleared stretch `id`.
pub spec fn Plow.passes(self, id: Size) -> Int { @legs.count(leg => leg.work == :clear(id)) }

pub spec fn Plow.reloads(self) -> Int { @legs.count(leg => leg.work == :reload) }

// The plow has only added to the legs that it had.
pub spec fn Plow.goes_on_from(self, earlier: Plow) -> Bool {
  @hopper == earlier.hopper
    and @now.time >= earlier.now.time
    and @legs.size >= earlier.legs.size
    and every i in 0..earlier.legs.size { @legs[i] == earlier.legs[i] }
}

// The plow's clock can go on for this long without overflowing.
pub spec fn Plow.has_time_for(self, seconds: Int) -> Bool { @now.time + seconds <= Int.max_value() }

pub fn Plow.new(network: Network, hopper: Hopper) -> Plow {
  claim result.keeps_to(network) and result.legs.is_empty() and result.hopper == hopper

  Plow { hopper, legs: [], now: Stop { junction: network.yard, time: 0, salt: hopper } }
}

pub fn Plow.drive_to(edit self, atlas: Atlas, goal: Size) {
  proved require @keeps_to(atlas.network) and goal < atlas.network.junction_count
  proved require atlas.seconds(@now.junction, goal) is some(seconds) and @has_time_for(seconds)
  claim @keeps_to(atlas.network) and @goes_on_from(old self)
  claim @now.junction == goal and @now.salt == old @now.salt
  claim atlas.seconds(old @now.junction, goal) == @now.time - old @now.time
  claim every id: Size { @passes(id) == (old self).passes(id) }
  claim @reloads() == (old self).reloads()
  claim never panics

  while @now.junction != goal {
    invariant atlas.seconds(@now.junction, goal) is some(rest)
      and atlas.seconds(old @now.junction, goal) == @now.time - old @now.time + rest
    decreases atlas.seconds(@now.junction, goal) else 0

    id = atlas.next_stretch(@now.junction, goal)
    stretch = atlas.network.stretches[id]
    junction = stretch.other_end(@now.junction)
    @log(:drive(id), Stop { ..@now, junction, time: @now.time + stretch.drive_seconds })
  }
}

// Clears a stretch, from the end that the plow is at.
pub fn Plow.clear(edit self, network: Network, id: Size) {
  proved require @keeps_to(network) and id < network.stretches.size
  proved require network.stretches[id].is_open and network.stretches[id].touches(@now.junction)
  proved require network.stretches[id].salt <= @now.salt
  proved require @has_time_for(network.stretches[id].plow_seconds)
  claim @keeps_to(network) and @goes_on_from(old self)
  claim @legs == old @legs + [Leg { work: :clear(id), start: old @now, end: @now }]
  claim never panics

  stretch = network.stretches[id]
  end = Stop {
    junction: stretch.other_end(@now.junction),
    time: @now.time + stretch.plow_seconds,
    salt: @now.salt - stretch.salt,
  }

  @log(:clear(id), end)
}

pub fn Plow.reload(edit self, network: Network) {
  proved require @keeps_to(network) and @now.junction == network.yard
  proved require @has_time_for(reload_seconds)
  claim @keeps_to(network) and @goes_on_from(old self)
  claim @legs == old @legs + [Leg { work: :reload, start: old @now, end: @now }]
  claim @now.junction == network.yard
  claim never panics

  @log(:reload, Stop { junction: network.yard, time: @now.time + reload_seconds, salt: @hopper })
}

fn Plow.log(edit self, work: Work, end: Stop) {
  @legs.push(Leg { work, start: @now, end })
  @now = end
}

// Whatever a plow has done, its load has never been less than nothing or more than fits.
pub proof fn salt_stays_in_the_hopper(plow: Plow, network: Network) {
  require plow.keeps_to(network)
  claim every i in 0..plow.legs.size { 0 <= plow.legs[i].end.salt <= plow.hopper }
}
