import ./wind { Point }

// A slow way to find land, which shares nothing with the survey: a place is inside an outline if an
// odd number of its sides pass to the east of it.
fn is_land(place: Place) -> Bool {
  var is_inside = false
  for outline in islands.outlines {
    for i, a in outline {
      b = outline[(i + 1) % outline.size]
      if (a.y > place.y) == (b.y > place.y) { continue }
      if place.x < a.x + (place.y - a.y) * (b.x - a.x) / (b.y - a.y) { is_inside = not is_inside }
    }
  }

  is_inside
}

test "every route stays on the water" {
  route = each(Cove.all).route()
  for leg in 1..route.size {
    (from, to) = (route[leg - 1], route[leg])
    for step in 0..=40 { expect not is_land(from + (to - from) * (F64(step) / 40.0)) }
  }
}

test "every ray crosses only water, and ends at land or the open sea" {
  cove = each(Cove.all)
  for ray in measured[Int(cove)].rays {
    length = F64(ray.metres) / islands.metres_per_unit
    for step in 1..8 {
      expect not is_land(cove.anchor().toward(ray.bearing, length * F64(step) / 8.0))
    }

    // A ray is rounded to the metre, so land begins within half a metre of its end.
    expect ray.metres == wind.open_sea or is_land(cove.anchor().toward(ray.bearing, length + 0.06))
  }
}

test "there's water all round as far as the nearest shore, and land just beyond it" {
  cove = each(Cove.all)
  radius = F64(cove.site().shore) / 100.0 / islands.metres_per_unit
  bearings = List.filled_by(120, i => F64(i) * 3.0)

  // The radius itself can end exactly on the coastline, so this looks one centimetre short of it.
  expect not bearings.any(bearing => is_land(cove.anchor().toward(bearing, radius - 0.001)))
  expect bearings.any(bearing => is_land(cove.anchor().toward(bearing, radius + 0.2)))
}

// This goes by the land itself, and not by the rays.
test "no wind crosses more water on its way to the anchor than its fetch" {
  cove = each(Cove.all)
  for from in Point.all {
    fetch = cove.site().fetch(from)
    length = F64(fetch) / islands.metres_per_unit + 0.06
    upwind = List.filled_by(200, step => {
      cove.anchor().toward(from.degrees(), length * F64(200 - step) / 200.0)
    })

    expect fetch == wind.open_sea or upwind.any(place => is_land(place))
  }
}

test "each fetch is the average of the nine rays round the wind, or the middle one if it's longer" {
  cove = each(Cove.all)
  for index, from in Point.all {
    upwind = measured[Int(cove)].rays.filter(ray => {
      off = (ray.bearing - F64(index) * 22.5).abs()
      min(off, 360.0 - off) <= 22.5
    })

    expect upwind.size == 9
    [middle] = upwind.filter(ray => ray.bearing == from.degrees()) else panic("none is dead upwind")
    expect cove.site().fetch(from) == max(upwind.sum(ray => Int(ray.metres)) / 9, middle.metres)
    expect cove.fan(from).sorted_by(ray => ray.bearing) == upwind
  }
}

test "each distance is the route's length from the boat, to the nearest tenth of a mile" {
  cove = each(Cove.all)
  var at = islands.start, metres = 0.0
  for next in geometry.places(cove.course) {
    metres += 10.0 * ((next.x - at.x).powi(2) + (next.y - at.y).powi(2)).sqrt()
    at = next
  }

  expect at == cove.anchor()
  expect (F64(cove.distance()) / 10.0).is_near(metres / 1852.0, 0.05)
}

test "a cove is open on the side that its mouth faces" {
  (cove, mouth, land) = each(
    (Cove.seal_haven, Point.w, Point.e),
    (Cove.north_wick, Point.n, Point.s),
    (Cove.lantern_bay, Point.e, Point.w),
    (Cove.monks_bay, Point.s, Point.n),
  )
  expect cove.site().fetch(mouth) > 10_000 and cove.site().fetch(land) < 300
}

// Kettle Pool is √(1500² + 300²) = 1530 m away.
expect Cove.kettle_pool.distance() == 8

// Seal Haven is 3 km as the gull flies, but its legs are 1938 + 379 + 1213 + 525 + 754 + 457 + 120
// m.
expect Cove.seal_haven.distance() == 29
