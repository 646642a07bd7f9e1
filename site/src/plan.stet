// Everything that the crew enter.
import codec
import json { Json }
import ./allowances { Allowances }
import ./anchoring { Berth, Boat, Caution, Percent }
import ./clock { Hour, Stay }
import ./coves { Cove }
import ./crew { Crew, Friend }
import ./judging
import ./night { Night }
import ./rules
import ./tide { Tide }
import ./weather
import ./wind { Forecast }

pub data Plan {
  boat: Boat,
  caution: Caution,
  stay: Stay,
  tide: Tide,
  forecast: Forecast,
  crew: Crew,
}

pub Plan is Json

// What the page opens with: a ten-metre sloop, a big tide, and a front on its way.
pub const example = Plan {
  boat: Boat { draft: 170, chain: 55, length: 10 },
  caution: Caution { margin: 20, wave_limit: 35 },
  stay: Stay { arrive: 2, leave: 16 },
  tide: Tide { high_at: 30, low: 50, high: 380 },
  forecast: weather.Sample.cold_front.forecast(),
  crew: [
    Friend { name: "Ines", furthest: 30 },
    Friend { name: "Theo", furthest: 30 },
    Friend { name: "Maya", furthest: 30, wants: [:walk] },
    Friend { name: "Joss", furthest: 30 },
  ],
}

pub fn Plan.with_margin(self, margin: Percent) -> Plan {
  Plan { ..self, caution: Caution { ..@caution, margin } }
}

pub fn Plan.with_allowances(self, allowances: Allowances) -> Plan {
  Plan { ..self, caution: Caution { ..@caution, allowances } }
}

pub fn Plan.night(self) -> Night { Night(@stay, @tide, @forecast) }

pub fn Plan.berth(self, cove: Cove) -> Berth {
  claim result.site == cove.site() and result.boat == @boat and result.caution == @caution
  claim result.night.stay == @stay and result.night.tide == @tide
  claim result.night.forecast == @forecast
  claim every hour: Hour { result.waves(hour) == rules.waves_at(self, cove, hour) }

  berth = Berth(cove.site(), @boat, @night(), @caution)
  prove every hour: Hour { berth.waves(hour) == rules.waves_at(self, cove, hour) } by {
    judging.waves_are_the_highest(self, cove, hour)
  }

  berth
}

// The plan as text that's safe in a link.
pub fn Plan.to_code(self) -> Text { codec.base64_url(json.encode(self)) }

// This is none if the code was cut short, or has a figure that's out of range.
pub fn from_code(code: Str) -> Plan? {
  bytes = try codec.from_base64_exact(code, codec.base64_url_safe)
  json.try_decode<Plan>(try bytes.utf8())
}

test "any plan comes back from its code" (given: Plan) {
  expect from_code(given.to_code()) == given
}

// The proofs are about plans that keep to their types, so a link mustn't bring in any other.
test "a code is refused if any part of its plan is out of range" {
  (good, bad) = each(
    (`"draft":170`, `"draft":29`),
    (`"chain":55`, `"chain":151`),
    (`"length":10`, `"length":0`),
    (`"margin":20`, `"margin":-5`),
    (`"wave_limit":35`, `"wave_limit":0`),
    (`"direction":0`, `"direction":-1`),
    (`"direction":0`, `"direction":5`),
    (`"strength":0`, `"strength":-1`),
    (`"strength":0`, `"strength":16`),
    (`"strength":0`, `"strength":1.5`),
    (`"timing":0`, `"timing":-1`),
    (`"timing":0`, `"timing":4`),
    (`"leave":16`, `"leave":2`),
    (`"low":50`, `"low":381`),
    (`"knots":24`, `"knots":51`),
    (`"forecast":[`, `"forecast":[{"from":"n","knots":5},`),
    (`"crew":[`, `"crew":[{"name":"Stowaway","furthest":30},`),
  )
  text = json.encode(example)
  expect from_code(codec.base64_url(text)) == example
  expect from_code(codec.base64_url(text.replace(good, bad))) is none
}
