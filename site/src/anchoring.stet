// Whether a boat can lie at one anchorage all night. Lengths here are in centimetres.
import ./allowances { Allowances, Blow }
import ./clock { Hour, hour_count }
import ./night { Night }
import ./tide { Height }
import ./wind { Fetch, Fetches, Point, Speed }

pub const min_draft = 30
pub const max_draft = 400
pub type Draft = Int where min_draft <= it <= max_draft

// A type's message can't name a constant, so these two have to be changed with their ranges.
pub const min_chain = 5
pub const max_chain = 150

pub type ChainMetres = Int
  where min_chain <= it <= max_chain, "The chain has to be from 5 to 150 m."

pub const min_length = 5
pub const max_length = 20

pub type LengthMetres = Int
  where min_length <= it <= max_length, "The length has to be from 5 to 20 m."

pub data Boat { draft: Draft, chain: ChainMetres, length: LengthMetres }

// The chain leaves the boat this far above the water.
pub const bow_height = 100

// Even with no safety margin, the keel has to clear the bottom by this much.
pub const least_clearance = 30

pub const max_margin = 100
pub type Percent = Int where 0 <= it <= max_margin

pub const min_wave_limit = 10
pub const max_wave_limit = 100
pub type WaveLimit = Int where min_wave_limit <= it <= max_wave_limit

// How careful the crew want to be.
pub data Caution { margin: Percent, wave_limit: WaveLimit, allowances: Allowances = Allowances {} }

pub type Depth = Int where 10 <= it <= 3000
pub type Distance = Int where 0 <= it <= 100_000

// The place where the anchor goes down. The seabed is level at `depth` below chart datum for half
// of the way to the nearest shore, and then rises evenly to datum.
pub data Site { depth: Depth, shore: Distance, fetches: Fetches }

pub fn Site.fetch(self, from: Point) -> Fetch { @fetches[Int(from)] }

// How far from the anchor the water stays as deep as `needed`.
pub fn Site.room(self, tide_height: Height, needed: Amount) -> Int {
  claim 0 <= result <= @shore

  spare = @depth + tide_height - needed
  if spare < 0 { return 0 }
  @shore * (@depth + min(spare, @depth)) / (2 * @depth)
}

pub type Amount = Int where 0 <= it <= 100_000

// A length of chain that a boat can lie to. It's in centimetres too, but is always whole metres.
pub type ChainOut = Amount where 100 <= it <= max_chain * 100 and it % 100 == 0

// An amount with the safety margin added, rounded up.
pub fn padded(amount: Int, margin: Percent) -> Amount {
  require 0 <= amount <= 50_000
  claim amount * (100 + margin) <= result * 100 < amount * (100 + margin) + 100

  (amount * (100 + margin)).ceil_div(100)
}

// How far over the ground a taut chain reaches from a bow that's `drop` above it, rounded up.
pub fn reach(chain: Amount, drop: Amount) -> Int {
  claim 0 <= result <= chain + 1
  claim result * result + drop * drop > chain * chain
  claim if drop <= chain { (result - 1) * (result - 1) + drop * drop <= chain * chain }

  max(chain * chain - drop * drop, 0).isqrt() + 1
}

// The checks, in the order that they're made in each hour.
pub type Check = depth | chain | swing | shelter

// What a check compares.
pub data Measure { need: Int, have: Int }

pub fn Measure.is_met(self) -> Bool { @need <= @have }

// Everything that bears on whether a boat can lie at a site. Its checks are made on the least
// chain.
pub type Berth {
  pub readonly site: Site,
  pub readonly boat: Boat,
  pub readonly night: Night,
  pub readonly caution: Caution,

  // The wind that each hour is judged on here.
  pub readonly judged_winds: List<Blow>,

  // The strongest wind that's possible in the stay, which may be none of those.
  pub readonly strongest_possible: Speed,
} where judged_winds.size == hour_count
  claim every hour in 0..hour_count {
    @judged_winds[hour] == @caution.allowances.judge(@night.forecast, @site.fetches, hour)
  }
  claim @strongest_possible == @caution.allowances.strongest_possible(@night.forecast, @night.stay)

pub fn Berth.new(site: Site, boat: Boat, night: Night, caution: Caution) -> Berth {
  claim result.site == site and result.boat == boat
  claim result.night == night and result.caution == caution

  judged_winds =
    List.filled_by(hour_count, hour => caution.allowances.judge(night.forecast, site.fetches, hour))
  strongest_possible = caution.allowances.strongest_possible(night.forecast, night.stay)
  Berth { site, boat, night, caution, judged_winds, strongest_possible }
}

// How far the boat drops in the trough of this hour's waves, which is half of them, rounded up.
pub fn Berth.trough(self, hour: Hour) -> Int { @waves(hour).ceil_div(2) }

pub fn Berth.depth_needed(self, hour: Hour) -> Amount {
  padded(@boat.draft + least_clearance + @trough(hour), @caution.margin)
}

// The chain is set once, on arrival, so its scope has to suit the strongest possible wind.
pub fn Berth.scope(self) -> wind.Scope { wind.scope_for(@strongest_possible) }

pub fn Berth.chain_needed(self, tide_height: Height) -> Amount {
  padded(@scope() * (@site.depth + tide_height + bow_height), @caution.margin)
}

// The chain that a cove is judged on: what the highest water calls for, or all that's aboard if
// that's less. The boat swings on all of it, so it's rounded up here and not on the page.
pub fn Berth.least_chain(self) -> ChainOut {
  min(@chain_needed(@night.highest()).ceil_div(100), @boat.chain) * 100
}

// The radius of the circle that the stern can sweep on this chain, which grows as the tide falls.
pub fn Berth.swing(self, chain: ChainOut, tide_height: Height) -> Int {
  reach(chain, @site.depth + tide_height + bow_height) + @boat.length * 100
}

// Whether the tide lifts the anchor off the bottom in this hour.
pub fn Berth.is_adrift(self, chain: ChainOut, hour: Hour) -> Bool {
  chain < @site.depth + @night.waters[hour].high + bow_height
}

pub fn Berth.measure_swing(self, chain: ChainOut, hour: Hour) -> Measure {
  low = @night.waters[hour].low
  Measure { need: @swing(chain, low), have: @site.room(low, @depth_needed(hour)) }
}

// No amount of room is enough for a boat that nothing holds.
pub fn Berth.swings_clear(self, chain: ChainOut, hour: Hour) -> Bool {
  not @is_adrift(chain, hour) and @measure_swing(chain, hour).is_met()
}

pub fn Berth.waves(self, hour: Hour) -> wind.Centimetres { @judged_winds[hour].waves }

pub fn Berth.measure(self, check: Check, hour: Hour) -> Measure {
  water = @night.waters[hour]
  match check {
    :depth => Measure { need: @depth_needed(hour), have: @site.depth + water.low }
    :chain => Measure { need: @chain_needed(water.high), have: @boat.chain * 100 }
    :swing => @measure_swing(@least_chain(), hour)
    :shelter => Measure { need: padded(@waves(hour), @caution.margin), have: @caution.wave_limit }
  }
}

pub fn Berth.passes(self, check: Check, hour: Hour) -> Bool {
  if check == :swing { @swings_clear(@least_chain(), hour) } else { @measure(check, hour).is_met() }
}

// The first check that fails in this hour.
pub fn Berth.failure_in(self, hour: Hour) -> Check? {
  claim (result is none) == every check: Check { @passes(check, hour) }
  claim if result is some(check) {
    not @passes(check, hour)
      and every earlier: Check { Int(earlier) >= Int(check) or @passes(earlier, hour) }
  }

  Check.all.first_where(check => not @passes(check, hour))
}

pub spec fn Berth.holds(self) -> Bool {
  every hour in @night.stay.arrive..@night.stay.leave {
    every check: Check { @passes(check, hour) }
  }
}

pub data Fault { hour: Hour, check: Check }

// The first thing that goes wrong, or none if the boat can stay all night.
pub fn Berth.first_fault(self) -> Fault? {
  claim (result is none) == @holds()
  claim if result is some(fault) {
    @night.stay.has(fault.hour) and @failure_in(fault.hour) == fault.check
  }

  claim if result is some(fault) {
    every hour in @night.stay.arrive..fault.hour {
      every check: Check { @passes(check, hour) }
    }
  }

  for hour in @night.stay.arrive..@night.stay.leave {
    if @failure_in(hour) is some(check) { return Fault { hour, check } }
  }

  none
}

// The most uncomfortable hour has the highest waves. Of several such hours it has the strongest
// wind, and of several of those it's the first.
pub fn Berth.worst_hour(self) -> Hour {
  claim @night.stay.has(result)
  claim every hour in @night.stay.arrive..@night.stay.leave { @waves(hour) <= @waves(result) }
  claim every hour in @night.stay.arrive..@night.stay.leave {
    if @waves(hour) == @waves(result) {
      (knots, worst) = (@judged_winds[hour].knots, @judged_winds[result].knots)
      knots < worst or knots == worst and hour >= result
    }
  }

  // A centimetre of waves outweighs the strongest wind, so the knots only settle ties.
  weight = wind.max_speed + 1
  discomfort = List.filled_by(hour_count, hour => @waves(hour) * weight + @judged_winds[hour].knots)
  night.peak_hour(@night.stay, discomfort)
}
