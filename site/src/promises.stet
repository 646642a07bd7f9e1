// What someone asleep on the boat is relying on. Each promise is stated in terms of the tide and
// the boat, and not of the checks, and is proved for every cove and every night.
// The 30 cm under the keel and the 100 cm up to the bow are written out, so that a slip in either
// constant breaks a proof.
import ./anchoring { Amount, Berth, Caution, Check, Percent, Site, padded, reach }
import ./clock { Hour, Minute }
import ./coves { Cove }
import ./plan { Plan }
import ./shortlist { narrow }
import ./tide { Height }
import ./wind

spec fn is_at_anchor(berth: Berth, minute: Minute) -> Bool {
  berth.night.stay.arrive * 60 <= minute <= berth.night.stay.leave * 60
}

spec fn water_at(berth: Berth, minute: Minute) -> Int {
  berth.site.depth + berth.night.tide.height(minute)
}

// In a cove that passes, the keel clears the bottom at every minute, with the margin to spare.
pub proof fn keel_stays_clear(berth: Berth, minute: Minute) {
  require berth.first_fault() is none and is_at_anchor(berth, minute)
  claim water_at(berth, minute) * 100 >= (berth.boat.draft + 30) * (100 + berth.caution.margin)

  prove berth.passes(:depth, berth.night.stay.nearest(minute / 60))
}

// The chain that's let out is aboard, and at every minute it gives the scope for any hour's wind.
pub proof fn chain_is_long_enough(berth: Berth, minute: Minute, hour: Hour) {
  require berth.first_fault() is none and is_at_anchor(berth, minute) and berth.night.stay.has(hour)

  spec scope = wind.scope_for(berth.night.winds[hour].knots)
  claim berth.chain_out() <= berth.boat.chain * 100
  claim berth.chain_out() * 100
    >= scope * (water_at(berth, minute) + 100) * (100 + berth.caution.margin)

  prove berth.passes(:chain, berth.night.high_hour)
  prove berth.night.tide.height(minute)
    <= berth.night.waters[berth.night.stay.nearest(minute / 60)].high
}

// Wherever the chain lets the bow go, at any minute, the stern stays off the shore, and over water
// that's deeper than the keel.
pub proof fn boat_swings_clear(berth: Berth, minute: Minute, bow_distance: Int) {
  require berth.first_fault() is none and is_at_anchor(berth, minute)

  spec drop = water_at(berth, minute) + 100

  require bow_distance >= 0
  require bow_distance * bow_distance + drop * drop <= berth.chain_out() * berth.chain_out()

  spec to_shore = berth.site.shore - bow_distance - berth.boat.length * 100
  claim to_shore > 0

  // On the slope, the charted depth is the site's depth × to_shore / (shore / 2).
  spec lacking = berth.boat.draft + 30 - berth.night.tide.height(minute)
  claim 2 * berth.site.depth * to_shore >= lacking * berth.site.shore

  hour = berth.night.stay.nearest(minute / 60)
  low = berth.night.waters[hour].low
  prove berth.passes(:swing, hour) and berth.passes(:depth, hour)
  reach_covers(berth.chain_out(), berth.site.depth + low + 100, drop, bow_distance)
  room_is_deep(berth.site, low, berth.depth_needed(), to_shore, lacking)
}

// A cove is only called too shallow if the water really is too shallow at some minute of that hour.
pub proof fn shallow_is_no_false_alarm(berth: Berth, hour: Hour) {
  require not berth.passes(:depth, hour)
  claim any minute in hour * 60..=hour * 60 + 60 {
    water_at(berth, minute) * 100 < (berth.boat.draft + 30) * (100 + berth.caution.margin)
  }
}

// The same goes for the chain.
pub proof fn short_chain_is_no_false_alarm(berth: Berth, hour: Hour) {
  require not berth.passes(:chain, hour)
  claim any minute in hour * 60..=hour * 60 + 60 {
    berth.boat.chain * 100 * 100
      < berth.scope() * (water_at(berth, minute) + 100) * (100 + berth.caution.margin)
  }
}

// In every hour, the waves from that hour's wind stay within the limit, with the margin to spare.
pub proof fn waves_stay_low(berth: Berth, hour: Hour) {
  require berth.first_fault() is none and berth.night.stay.has(hour)

  spec blowing = berth.night.winds[hour]
  spec waves = wind.wave_height(blowing.knots, berth.site.fetches[Int(blowing.from)])
  claim waves * (100 + berth.caution.margin) <= berth.caution.wave_limit * 100
}

// Asking for a larger safety margin never adds a cove to the list.
pub proof fn larger_margin_adds_no_cove(plan: Plan, larger: Percent, cove: Cove) {
  require larger >= plan.caution.margin

  spec cautious = Plan { ..plan, caution: Caution { ..plan.caution, margin: larger } }
  claim if narrow(cautious).kept.has(cove) { narrow(plan).kept.has(cove) }

  if narrow(cautious).kept.has(cove) {
    prove every hour in plan.stay.arrive..plan.stay.leave {
      every check: Check { plan.berth(cove).passes(check, hour) }
    } by {
      smaller_margin_passes(cautious.berth(cove), plan.caution.margin, check, hour)
    }
  }
}

spec fn with_margin(berth: Berth, margin: Percent) -> Berth {
  Berth { ..berth, caution: Caution { ..berth.caution, margin } }
}

// A check that passes with some margin also passes with any smaller one.
proof fn smaller_margin_passes(berth: Berth, smaller: Percent, check: Check, hour: Hour) {
  require smaller <= berth.caution.margin and berth.passes(check, hour)
  claim with_margin(berth, smaller).passes(check, hour)

  eased = with_margin(berth, smaller)
  water = berth.night.waters[hour]
  to_bow = berth.site.depth + anchoring.bow_height

  // The smaller margin needs no more depth, chain or shelter. So it swings no wider, in no less
  // room.
  padding_grows(berth.boat.draft + anchoring.least_clearance, smaller, berth.caution.margin)
  padding_grows(berth.scope() * (to_bow + water.high), smaller, berth.caution.margin)
  padding_grows(berth.scope() * (to_bow + berth.night.highest()), smaller, berth.caution.margin)
  padding_grows(berth.waves(hour), smaller, berth.caution.margin)
  reach_grows(eased.chain_out(), berth.chain_out(), to_bow + water.low)
  room_shrinks(berth.site, water.low, eased.depth_needed(), berth.depth_needed())
}

proof fn padding_grows(amount: Int, smaller: Percent, larger: Percent) {
  require 0 <= amount <= 50_000 and smaller <= larger
  claim padded(amount, smaller) <= padded(amount, larger)
}

proof fn reach_grows(shorter: Amount, longer: Amount, drop: Amount) {
  require shorter <= longer
  claim reach(shorter, drop) <= reach(longer, drop)
}

proof fn reach_covers(chain: Amount, least_drop: Amount, drop: Int, distance: Int) {
  require least_drop <= drop and distance >= 0
  require distance * distance + drop * drop <= chain * chain
  claim distance < reach(chain, least_drop)
}

proof fn room_shrinks(site: Site, tide_height: Height, less: Amount, more: Amount) {
  require less <= more
  claim site.room(tide_height, more) <= site.room(tide_height, less)
}

proof fn room_is_deep(
  site: Site,
  tide_height: Height,
  needed: Amount,
  to_shore: Int,
  lacking: Int,
) {
  require needed <= site.depth + tide_height and lacking <= needed - tide_height
  require to_shore >= site.shore - site.room(tide_height, needed)
  claim 2 * site.depth * to_shore >= lacking * site.shore
}
