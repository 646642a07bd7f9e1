// One cove in one hour: from above, from the side, and against each of the four checks.
import icons { Icon }
import ./advice { Anchored }
import ./anchoring { Check }
import ./clock { Hour, hour_text }
import ./comforts { AshoreInWords }
import ./coves { Cove }
import ./islands
import ./planner
import ./scenery { Fan, Land }
import ./side_view { SideView }
import ./spotlight
import ./wording

pub view CloseUp() {
  live rejection = planner.list.rejection(spotlight.cove)

  <div class="close-up">
    <header>
      <h2>"{spotlight.cove.title} at {hour_text(spotlight.hour)}"</h2>
      <AshoreInWords cove={spotlight.cove}/>
      <span>{wording.miles(spotlight.cove.distance())}</span>
      <strong class="outcome" class.out={@rejection is not none}>
        {wording.outcome(@rejection)}
      </strong>
    </header>
    <div class="pictures">
      <FromAbove cove={spotlight.cove} anchored={spotlight.anchored} hour={spotlight.hour}/>
      <SideView anchored={spotlight.anchored} hour={spotlight.hour}/>
    </div>
    <dl class="checks">
      for check in Check.all {
        is_met = spotlight.anchored.passes(check, spotlight.hour)
        <div class.out={not is_met}>
          <dt>
            <Icon name={if is_met { icons.circle_check } else { icons.circle_x }}/>
            if is_met { {wording.praise(check)} } else { {wording.headline(:unsafe(check))} }
          </dt>
          <dd>{wording.finding(spotlight.anchored, check, spotlight.hour)}</dd>
        </div>
      }
    </dl>
  </div>
}

fn in_chart_units(centimetres: Int) -> F64 { F64(centimetres) / 100.0 / islands.metres_per_unit }

view FromAbove(cove: Cove, anchored: Anchored, hour: Hour) {
  live anchor = cove.anchor()
  live circles = anchored.measure(:swing, hour)
  live has_room = anchored.passes(:swing, hour)
  live from = anchored.berth.judged_winds[hour].from
  live span = in_chart_units(max(anchored.berth.site.shore, @circles.need)) * 1.45

  <figure>
    <svg
      viewBox="{@anchor.x - @span * 1.25} {@anchor.y - @span} {@span * 2.5} {@span * 2.0}"
      role="img"
      aria-label="The boat's swinging circle, from above"
    >
      <Land shading={@span / 6.0}/>
      <Fan cove={cove} from={@from} is_rough={not anchored.passes(:shelter, hour)}/>
      <g transform="translate({@anchor.x} {@anchor.y})">
        <circle class="room" r={in_chart_units(@circles.have)}/>
        <circle class="swing" class.out={not @has_room} r={in_chart_units(@circles.need)}/>
        <g class="lying" transform="rotate({@from.degrees()})">
          <Hull
            stern={in_chart_units(@circles.need)}
            length={in_chart_units(anchored.berth.boat.length * 100)}
          />
        </g>
        <circle class="anchor" r={@span / 90.0}/>
      </g>
    </svg>
    <figcaption>
      <span><i class="key swing" class.out={not @has_room}></i>"Swinging circle"</span>
      <span><i class="key room"></i>"Deep enough"</span>
    </figcaption>
  </figure>
}

// The boat lies downwind of its anchor, with its stern on the swinging circle.
view Hull(stern: F64, length: F64) {
  <path class="chain" d="M0 0 V{stern - length}"/>
  <path
    class="hull"
    d="M0 0 Q0.3 0.4 0.14 1 H-0.14 Q-0.3 0.4 0 0"
    transform="translate(0 {stern - length}) scale({length})"
  />
}
