// The made-up islands. The chart draws the very outlines that are measured.
import ./geometry { Edge, Outline, Place, places, rounded }

// The chart's size, in units of ten metres.
pub const width = 900.0
pub const height = 600.0
pub const metres_per_unit = 10.0

// Where the boat is when the crew make up their minds.
pub const start = Place { x: 450.0, y: 330.0 }

// The file has the corners of the mainland and of each island, with a blank line after each.
const sketch: [u8] = embed "coast.txt"

pub const outlines: List<Outline> =
  sketch.utf8_lossy().split_text("\n\n").list().map(corners => rounded(rounded(places(corners))))

pub fn coastline() -> List<Edge> { outlines.flat_map(outline => geometry.edges(outline)) }
