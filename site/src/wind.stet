// The wind, the waves that it raises, and the chain that it calls for.
import ./clock { hour_count }

// The point of the compass that a wind blows from.
pub table Point | label: Str {
  n             | "N"
  nne           | "NNE"
  ne            | "NE"
  ene           | "ENE"
  e             | "E"
  ese           | "ESE"
  se            | "SE"
  sse           | "SSE"
  s             | "S"
  ssw           | "SSW"
  sw            | "SW"
  wsw           | "WSW"
  w             | "W"
  wnw           | "WNW"
  nw            | "NW"
  nnw           | "NNW"
}

pub const point_count = 16

// Clockwise from north.
pub fn Point.degrees(self) -> F64 { F64(Int(self)) * 22.5 }

// The point that's this many further clockwise.
pub fn Point.turned(self, points: Int) -> Point {
  claim Int(result) == (Int(self) + points).floor_mod(point_count)

  Point.all[(Int(self) + points.floor_mod(point_count)) % point_count]
}

pub const max_knots = 50
pub type Knots = Int where 0 <= it <= max_knots, "The wind has to be from 0 to 50 knots."

// With the largest allowance for strength, a wind may be this much over any that can be forecast.
pub const max_strength = 15
pub const max_speed = max_knots + max_strength
pub type Speed = Int where 0 <= it <= max_speed

pub data Wind { from: Point, knots: Knots }

pub fn Wind.text(self) -> Text { "{@from.label} {@knots} kn" }

// A wind for each hour of the night.
pub type Forecast = List<Wind> where it.size == hour_count

// Metres of open water upwind. The open sea counts as the most that there can be.
pub const open_sea = 20_000
pub type Fetch = Int where 0 <= it <= open_sea

// A cove's fetch from each point.
pub type Fetches = List<Fetch> where it.size == point_count

// The highest waves are 242 cm, from the strongest possible wind over the open sea.
pub type Centimetres = Int where 0 <= it <= 250

// The height of the waves that build up over a fetch. This is the JONSWAP formula,
// 0.0016 × speed × √(fetch / g), which is knots × √fetch / 38 in centimetres.
pub fn wave_height(knots: Speed, fetch: Fetch) -> Centimetres {
  // It's the least whole number that's not under the formula. Squaring gets rid of the root.
  claim knots * knots * fetch <= (result * 38) * (result * 38)
  claim result == 0 or ((result - 1) * 38) * ((result - 1) * 38) < knots * knots * fetch

  squared = knots * knots * fetch
  root = squared.isqrt()
  (if root * root == squared { root } else { root + 1 }).ceil_div(38)
}

pub type Scope = Int where 3 <= it <= 8

// How many metres of chain to let out for each metre from the bow down to the seabed.
pub table scope_for(knots: Speed) -> Scope {
  0..=10  => 3
  11..=20 => 4
  21..=30 => 5
  31..=40 => 7
  else    => 8
}

// The 38 is really 38.05, which adds to the centimetre of rounding: up to 0.3 cm at 50 kn, and
// 0.35 cm at 65 kn.
test "waves are never under the formula in its own units" (knots: Speed, fetch: Fetch) {
  metres = 0.0016 * F64(knots) * 0.5144 * (F64(fetch) / 9.81).sqrt()
  most = if knots <= max_knots { 1.3 } else { 1.35 }
  expect 0.0 <= F64(wave_height(knots, fetch)) - metres * 100.0 < most
}

test "a stronger wind never calls for less chain" {
  knots = each(0..max_speed)
  expect scope_for(knots) <= scope_for(knots + 1)
}

expect wave_height(20, 10_000) == 53
expect wave_height(65, open_sea) == 242
expect wave_height(0, open_sea) == 0
expect [10, 11, 20, 21, 30, 31, 40, 41].map(knots => scope_for(knots)) == [3, 4, 4, 5, 5, 7, 7, 8]
