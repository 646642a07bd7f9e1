// Measuring on a flat chart, where x runs east and y runs south.

pub data Place { x: F64, y: F64 }
pub Place is vector

pub fn Place.distance_to(self, other: Place) -> F64 { (other.x - @x).hypot(other.y - @y) }

// The place that's `distance` away on a bearing, in degrees clockwise from north.
pub fn Place.toward(self, bearing: F64, distance: F64) -> Place {
  angle = bearing.to_radians()
  Place { x: @x + distance * angle.sin(), y: @y - distance * angle.cos() }
}

fn dot(a: Place, b: Place) -> F64 { a.x * b.x + a.y * b.y }
fn cross(a: Place, b: Place) -> F64 { a.x * b.y - a.y * b.x }

// The corners of a closed shape.
pub type Outline = List<Place>

pub data Edge { from: Place, to: Place }

pub fn edges(outline: [Place]) -> List<Edge> {
  List.filled_by(outline.size, i => Edge { from: outline[i], to: outline[(i + 1) % outline.size] })
}

fn Edge.at(self, share: F64) -> Place { @from + (@to - @from) * share }

// Cuts off every corner, which is Chaikin's way of smoothing a shape.
pub fn rounded(outline: [Place]) -> Outline {
  var corners = List<Place>()
  for edge in edges(outline) { corners.extend([edge.at(0.25), edge.at(0.75)]) }
  corners
}

// How far a ray goes before it meets one of the edges, or none if it never does.
pub fn cast(origin: Place, bearing: F64, walls: [Edge]) -> F64? {
  direction = Place { x: 0.0, y: 0.0 }.toward(bearing, 1.0)
  walls.filter_map(edge => edge.met_by(origin, direction)).min()
}

// Two edges work out the same side for the corner that they share, so no rounding lets a ray slip
// between them.
fn Edge.met_by(self, origin: Place, direction: Place) -> F64? {
  from_side = cross(direction, @from - origin)
  to_side = cross(direction, @to - origin)
  if (from_side > 0.0) == (to_side > 0.0) { return none }

  distance = dot(direction, @at(from_side / (from_side - to_side)) - origin)
  if distance >= 0.0 { distance } else { none }
}

// The distance to the nearest part of the edge.
pub fn Edge.distance_to(self, place: Place) -> F64 {
  along = @to - @from
  if dot(along, along) == 0.0 { return place.distance_to(@from) }
  place.distance_to(@at((dot(place - @from, along) / dot(along, along)).clamp(0.0, 1.0)))
}

pub fn path_length(path: [Place]) -> F64 {
  var length = 0.0
  for i in 1..path.size { length += path[i - 1].distance_to(path[i]) }
  length
}

// Reads places as SVG writes them, such as "10,20 30,40". It's only for text in the source.
pub fn places(text: Str) -> List<Place> {
  text.words().list().map(word => {
    (x, some(y)) = word.cut(',') else panic("a place has no comma")
    Place { x: coordinate(x), y: coordinate(y) }
  })
}

fn coordinate(text: Str) -> F64 { text.to_float() else panic("a coordinate isn't a number") }

// The reverse of `places`, for drawing.
pub fn points_text(path: [Place]) -> Text {
  path.map(place => "{place.x.round_to(2)},{place.y.round_to(2)}").join(" ")
}
