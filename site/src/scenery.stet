// The parts that the chart and the close-up both draw, in the chart's units.
import ./coves { Cove }
import ./geometry { points_text }
import ./islands
import ./wind { Point }

const land_path: Text = islands.outlines.map(outline => "M{points_text(outline)}Z").join("")

// The blue bands along the coast are only for looks.
pub view Land(shading: F64) {
  <path class="shallows" d={land_path} stroke-width={shading * 2.0}/>
  <path class="shallows" d={land_path} stroke-width={shading}/>
  <path class="land" d={land_path}/>
}

// The lines along which the open water upwind of a cove is measured.
pub view Fan(cove: Cove, from: Point, is_rough: Bool, is_faint: Bool = false) {
  live anchor = cove.anchor()
  live ends = cove.fan(from).map(ray => {
    @anchor.toward(ray.bearing, F64(ray.metres) / islands.metres_per_unit)
  })

  <g class="fan" class.rough={is_rough} class.faint={is_faint} data-fan={cove}>
    <polygon points={points_text([@anchor] + @ends)}/>
    for i, end in @ends key i { <polyline points={points_text([@anchor, end])}/> }
  </g>
}

// An arrow at the origin, which flies with the wind.
pub view WindArrow(from: Point) {
  <path class="wind-arrow" d="M0 10 L-6.5 -9 L0 -5 L6.5 -9 Z" transform="rotate({from.degrees()})"/>
}
