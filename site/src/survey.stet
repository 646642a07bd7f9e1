// Measures the water round an anchorage, from the coastline.
import ./anchoring { Depth, Site }
import ./geometry { Edge, Place }
import ./islands { metres_per_unit }
import ./wind { Fetch, Point, open_sea }

const rays_per_point = 4
const ray_count = wind.point_count * rays_per_point

// A line from the anchor to the first land on its bearing.
pub data Ray { bearing: F64, metres: Fetch }

pub fn rays_from(anchor: Place, coastline: [Edge]) -> List<Ray> {
  List.filled_by(ray_count, index => {
    bearing = 360.0 * F64(index) / F64(ray_count)
    metres = match geometry.cast(anchor, bearing, coastline) {
      some(distance) => (distance * metres_per_unit).round().to_int_clamped(0, open_sea)
      none => open_sea
    }

    Ray { bearing, metres }
  })
}

// Wind wanders and waves spread, so open water counts for one point of the compass on each side.
pub fn fan(rays: [Ray], from: Point) -> List<Ray> {
  first = (Int(from) - 1) * rays_per_point
  List.filled_by(2 * rays_per_point + 1, step => rays[(first + step).floor_mod(ray_count)])
}

pub fn site_at(anchor: Place, depth: Depth, coastline: [Edge]) -> Site {
  rays = rays_from(anchor, coastline)
  nearest = coastline.map(edge => edge.distance_to(anchor)).min() else panic("there's no coast")
  Site {
    depth,
    shore: (nearest * metres_per_unit * 100.0).floor().to_int_clamped(0, 100_000),
    fetches: Point.all.map(from => open_water(fan(rays, from))),
  }
}

// A fan's fetch is its average length, or its middle ray if that's longer, since land on each side
// doesn't stop a wind that blows straight in.
fn open_water(rays: [Ray]) -> Fetch {
  average = rays.sum(ray => Int(ray.metres)) / rays.size
  max(average, rays[rays.size / 2].metres)
}

test "a straight shore shelters from its own side only" {
  // The shore runs east and west, 100 m to the north.
  shore = geometry.edges(geometry.places("-9000,-10 9000,-10 0,-500"))
  site = site_at(Place { x: 0.0, y: 0.0 }, 300, shore)
  expect site.shore == 10_000

  // The rays are 100 m / cos(angle): 108, 104, 102, 100, 100, 100, 102, 104 and 108 m.
  expect site.fetch(:n) == 103
  expect site.fetch(:s) == open_sea

  // Along the shore, five rays reach the open sea, and four meet land at 1020, 513, 344 and 261 m.
  // They average 11,348 m, but the middle one is among the five.
  expect site.fetch(:e) == open_sea and site.fetch(:w) == open_sea
}
