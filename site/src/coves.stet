// The twelve coves, as a pilot book would list them, and as they measure on the chart.
import ./anchoring { Depth, Site }
import ./geometry { Place }
import ./islands
import ./survey { Ray }
import ./wind

pub table Comfort | label: Str | phrase: Str {
  inn             | "pub"      | "a pub"
  shop            | "shop"     | "a shop"
  showers         | "showers"  | "showers"
  beach           | "beach"    | "a beach"
  walk            | "walk"     | "a walk"
}

// The depth is in centimetres below chart datum. The course ends where the anchor goes down.
pub table Cove   | title: Str        | depth: Depth | course: Str {
  kettle_pool    | "Kettle Pool"     | 340          | "300,300"
  seal_haven     | "Seal Haven"      | 380          | "310,196 274,184 154,202 120,242 92,312 134,330 146,330"
  monks_bay      | "Monk's Bay"      | 330          | "330,486 304,508 270,498 249,446"
  curlew_bight   | "Curlew Bight"    | 290          | "310,196 274,184 236,198 242,238"
  port_ellery    | "Port Ellery"     | 310          | "298,76"
  heron_creek    | "Heron Creek"     | 60           | "306,192 136,156 118,96"
  smugglers_hole | "Smuggler's Hole" | 260          | "558,210 588,196"
  north_wick     | "North Wick"      | 360          | "512,202 534,130 648,58 690,78 688,113"
  priests_deep   | "Priest's Deep"   | 460          | "716,332 690,268"
  lantern_bay    | "Lantern Bay"     | 280          | "724,332 786,296 810,238 802,208 763,200"
  oyster_lagoon  | "Oyster Lagoon"   | 170          | "574,394 600,452"
  far_sands      | "Far Sands"       | 250          | "760,408 804,482 798,508 745,494"
}

pub fn Cove.comforts(self) -> List<Comfort> {
  match self {
    :kettle_pool => [:walk]
    :seal_haven => [:beach, :walk]
    :monks_bay => [:inn, :beach, :walk]
    :curlew_bight => [:shop, :walk]
    :port_ellery => [:inn, :shop, :showers, :walk]
    :heron_creek => [:inn, :walk]
    :smugglers_hole => [:inn, :beach, :walk]
    :north_wick => [:inn, :shop, :showers, :walk]
    :priests_deep => [:showers, :walk]
    :lantern_bay => [:inn, :showers, :beach, :walk]
    :oyster_lagoon => [:inn, :shop, :beach, :walk]
    :far_sands => [:shop, :beach]
  }
}

// Tenths of a nautical mile.
pub type Tenths = Int where 0 <= it <= 100
const metres_per_tenth = 185.2

data Measured { route: List<Place>, distance: Tenths, rays: List<Ray>, site: Site }

const measured: List<Measured> = Cove.all.map(cove => measure(cove))

fn measure(cove: Cove) -> Measured {
  route: List<Place> = [islands.start] + geometry.places(cove.course)
  anchor = route[route.size - 1]
  metres = geometry.path_length(route) * islands.metres_per_unit
  Measured {
    route,
    distance: (metres / metres_per_tenth).round().to_int_clamped(0, 100),
    rays: survey.rays_from(anchor, islands.coastline()),
    site: survey.site_at(anchor, cove.depth, islands.coastline()),
  }
}

// The way there by sea, from where the boat is now.
pub fn Cove.route(self) -> List<Place> { measured[Int(self)].route }

pub fn Cove.anchor(self) -> Place { @route().last() else panic("a route has no end") }
pub fn Cove.distance(self) -> Tenths { measured[Int(self)].distance }

pub fn Cove.site(self) -> Site {
  claim result.depth == @depth

  measured[Int(self)].site
}

pub fn Cove.fan(self, from: wind.Point) -> List<Ray> { survey.fan(measured[Int(self)].rays, from) }
