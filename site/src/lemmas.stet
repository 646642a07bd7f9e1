// Steps that the proofs in other files share. Nothing here is promised to the crew.
import ./anchoring { Amount, Berth, ChainOut, Percent, Site, padded, reach }
import ./clock { Hour, Minute }
import ./coves { Cove }
import ./judging
import ./plan { Plan }
import ./rules {
  can_reach, floats_at, floats_in, gives_scope, is_at_anchor, is_in_hour, water_at, water_out_at,
}
import ./tide { Height }
import ./wind { Fetch, Speed, wave_height }

// From a check that passes to the rule that it stands for.

internal proof fn enough_chain_gives_scope(
  plan: Plan,
  cove: Cove,
  minute: Minute,
  chain: ChainOut,
) {
  spec berth = plan.berth(cove)

  require is_at_anchor(plan, minute) and berth.holds() and chain >= berth.least_chain()

  claim gives_scope(plan, cove, minute, chain)

  prove berth.passes(:chain, berth.night.high_hour)
  prove plan.tide.height(minute) <= berth.night.waters[plan.stay.nearest(minute / 60)].high
  prove chain >= berth.chain_needed(berth.night.highest())
  chain_covers(berth, berth.scope(), plan.tide.height(minute), berth.night.highest())

  // That's the scope for the strongest possible wind, so it does for every other.
  judging.strongest_sets_the_scope(plan, cove, minute, chain)
}

internal proof fn clear_swing_floats(
  plan: Plan,
  cove: Cove,
  hour: Hour,
  minute: Minute,
  chain: ChainOut,
  bow: Int,
) {
  spec berth = plan.berth(cove)

  require berth.swings_clear(chain, hour) and berth.passes(:depth, hour)
  require is_in_hour(hour, minute) and can_reach(plan, cove, minute, chain, bow)

  spec stern = bow + plan.boat.length * 100
  claim stern < cove.site().shore and floats_at(plan, cove, hour, minute, stern)

  low = berth.night.waters[hour].low
  reach_covers(chain, cove.depth + low + 100, water_at(plan, cove, minute) + 100, bow)
  room_is_deep(
    berth.site,
    low,
    berth.depth_needed(hour),
    berth.site.shore - stern,
    berth.depth_needed(hour) - plan.tide.height(minute),
  )

  prove water_out_at(plan, cove, minute, stern) >= berth.depth_needed(hour)
  needed_depth_floats(plan, cove, hour, water_out_at(plan, cove, minute, stern))
}

proof fn needed_depth_floats(plan: Plan, cove: Cove, hour: Hour, water: Int) {
  require water >= plan.berth(cove).depth_needed(hour)
  claim floats_in(plan, cove, hour, water)
}

// The checks' arithmetic.

internal proof fn waves_grow(lighter: Speed, stronger: Speed, fetch: Fetch) {
  require lighter <= stronger
  claim wave_height(lighter, fetch) <= wave_height(stronger, fetch)
}

internal proof fn padding_grows(less: Int, more: Int, smaller: Percent, larger: Percent) {
  require 0 <= less <= more <= 50_000 and smaller <= larger
  claim padded(less, smaller) <= padded(more, larger)
}

proof fn chain_covers(berth: Berth, scope: wind.Scope, lower: Height, higher: Height) {
  require scope <= berth.scope() and lower <= higher
  claim berth.chain_needed(higher) * 100
    >= scope * (berth.site.depth + lower + 100) * (100 + berth.caution.margin)
}

internal proof fn reach_grows(shorter: Amount, longer: Amount, drop: Amount) {
  require shorter <= longer
  claim reach(shorter, drop) <= reach(longer, drop)
}

internal proof fn reach_covers(chain: Amount, least_drop: Amount, drop: Int, distance: Int) {
  require least_drop <= drop and distance >= 0
  require distance * distance + drop * drop <= chain * chain
  claim distance < reach(chain, least_drop)
}

internal proof fn room_grows(site: Site, lower: Height, higher: Height, needed: Amount) {
  require lower <= higher
  claim site.room(lower, needed) <= site.room(higher, needed)
}

internal proof fn room_shrinks(site: Site, tide_height: Height, less: Amount, more: Amount) {
  require less <= more
  claim site.room(tide_height, more) <= site.room(tide_height, less)
}

proof fn room_is_deep(
  site: Site,
  tide_height: Height,
  needed: Amount,
  to_shore: Int,
  lacking: Int,
) {
  require needed <= site.depth + tide_height and lacking <= needed - tide_height
  require to_shore >= site.shore - site.room(tide_height, needed)
  claim 2 * site.depth * to_shore >= lacking * site.shore
}

internal proof fn slope_is_exact(site: Site, height: Height, needed: Amount, distance: Int) {
  require distance > 0
  claim (distance <= site.room(height, needed))
    == (distance <= site.shore
      and min(site.depth, 2 * site.depth * (site.shore - distance) / site.shore) + height >= needed)
}
