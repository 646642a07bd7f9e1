const origin = Place { x: 0.0, y: 0.0 }

fn box() -> List<Edge> { edges(places("-40,-10 20,-10 20,30 -40,30")) }

fn is_about(found: F64?, expected: F64) -> Bool {
  found is some(distance) and distance.is_near(expected, 0.001)
}

test "bearings run clockwise from north, which is up" {
  (bearing, distance) = each((0.0, 10.0), (90.0, 20.0), (180.0, 30.0), (270.0, 40.0))
  expect is_about(cast(origin, bearing, box()), distance)
}

test "a ray stops at the nearest edge ahead, and ignores those behind" {
  outside = Place { x: 50.0, y: 0.0 }
  expect is_about(cast(outside, 270.0, box()), 30.0)
  expect cast(outside, 90.0, box()) is none
  expect cast(outside, 0.0, box()) is none
}

test "a ray that's aimed at a corner doesn't slip through it" {
  diamond = edges(places("0,-10 10,0 0,10 -10,0"))
  expect is_about(cast(origin, each(0.0, 90.0, 180.0, 270.0), diamond), 10.0)
}

test "the nearest part of an edge may be in its middle or at an end" {
  edge = Edge { from: origin, to: Place { x: 10.0, y: 0.0 } }
  expect edge.distance_to(Place { x: 5.0, y: 2.0 }) == 2.0
  expect edge.distance_to(Place { x: 13.0, y: 4.0 }) == 5.0
}

expect path_length(places("0,0 3,4 3,10")) == 11.0
expect points_text(rounded(places("0,0 8,0 0,8"))) == "2,0 6,0 6,2 2,6 0,6 0,2"
