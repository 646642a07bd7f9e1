// The chart of the islands in one hour of the night.
import extra/zoomable { Zoomable }
import ./clock { hour_text }
import ./coves { Cove }
import ./geometry { points_text }
import ./islands { height, width }
import ./planner
import ./scenery { Fan, Land, WindArrow }
import ./spotlight
import ./wind { Wind }
import ./wording

pub view Chart() {
  <Zoomable class="frame" label="Chart of the islands" most={4.0}>
    <svg class="chart" viewBox="0 0 {width} {height}" role="group" aria-label="The coves">
      <Breeze blowing={spotlight.blowing}/>
      <Land shading={15.0}/>
      <Lettering/>
      for cove in Cove.all {
        berth = planner.current.berth(cove)
        <Fan
          cove={cove}
          from={berth.judged_winds[spotlight.hour].from}
          is_rough={not berth.passes(:shelter, spotlight.hour)}
          is_faint={cove != spotlight.cove}
        />
      }
      <polyline class="route" points={points_text(spotlight.cove.route())}/>
      <Sloop/>
      for cove in Cove.all { <Marker cove={cove}/> }
      <text class="time" x="18" y="38">{hour_text(spotlight.hour)}</text>
      <Rose blowing={spotlight.blowing}/>
    </svg>
  </Zoomable>
  <ul class="legend">
    <li><i class="key good"></i>"Good all night"</li>
    <li><i class="key"></i>"Fails later"</li>
    <li><i class="key out"></i>"Out by {hour_text(spotlight.hour)}"</li>
    <li><i class="key wedge"></i>"Open water upwind"</li>
  </ul>
}

// Where a name goes from its marker. It's set by its nearest edge, so the gap is the same in any
// font.
table Side    | x: Int | y: Int | align: Literal {
  left        | -22    | 6      | "end"
  right       | 22     | 6      | "start"
  above       | 0      | -40    | "middle"
  above_right | 22     | -14    | "start"
  below       | 0      | 41     | "middle"
  below_right | -14    | 41     | "start"
}

// Each name is on a side that's clear of the other coves, so it can't be read with their ticks.
table name_side(cove: Cove) -> Side {
  :kettle_pool    => :above_right
  :seal_haven     => :below
  :monks_bay      => :right
  :curlew_bight   => :left
  :port_ellery    => :right
  :heron_creek    => :below
  :smugglers_hole => :left
  :north_wick     => :left
  :priests_deep   => :below
  :lantern_bay    => :below_right
  :oyster_lagoon  => :left
  :far_sands      => :above
}

view Marker(cove: Cove) {
  live rejection = planner.list.rejection(cove)
  live is_out = @rejection is some(found) and found.hour <= spotlight.hour
  live outcome = wording.outcome(@rejection)
  live side = name_side(cove)

  <g
    class="marker"
    class.good={@rejection is none}
    class.out={@is_out}
    transform="translate({cove.anchor().x} {cove.anchor().y})"
    role="button"
    tabindex="0"
    aria-label="{cove.title}: {@outcome}"
    aria-pressed={cove == spotlight.cove}
    data-tip={@outcome}
    data-marker={cove}
    style.text-anchor={@side.align}
    on.click={spotlight.pick_cove(cove)}
    on.keydown.enter={spotlight.pick_cove(cove)}
    on.keydown.space.prevent={spotlight.pick_cove(cove)}
  >
    <circle class="halo" r="17"/>
    <circle class="dot" r="9"/>
    if @rejection is none { <path d="M-4 0 l3 3.2 l5.2 -6.4"/> }
    if @is_out { <path d="M-3.4 -3.4 l6.8 6.8 m0 -6.8 l-6.8 6.8"/> }
    <text class="name" x={@side.x} y={@side.y}>{cove.title}</text>
    if @is_out and @rejection is some(found) {
      <text class="why" x={@side.x} y={@side.y + 15}>
        "{hour_text(found.hour)} {wording.headline(found.reason).lower_ascii()}"
      </text>
    }
  </g>
}

// Streaks that lie along the wind. They only drift while the night plays, to spare the battery.
view Breeze(blowing: Wind) {
  if blowing.knots > 0 {
    <g
      class="breeze"
      class.drifting={spotlight.is_playing}
      transform="translate({width / 2.0} {height / 2.0}) rotate({blowing.from.degrees()})"
    >
      for lane in -18..=18 {
        <path
          d="M{lane * 44} {-960 + (lane * 67).floor_mod(160)} v1800"
          stroke-dasharray="{8 + blowing.knots} {152 - blowing.knots}"
          style.animation-duration="{60_000 / blowing.knots}ms"
        />
      }
    </g>
  }
}

view Lettering() {
  <g class="lettering" aria-hidden="true">
    <text x="440" y="405">"Orrin Sound"</text>
    <text x="130" y="560">"Open sea"</text>
    <path d="M520 582 v6 h185.2 v-6"/>
    <text class="scale" x="612" y="582">"1 nautical mile"</text>
  </g>
}

view Sloop() {
  <g class="sloop" transform="translate({islands.start.x} {islands.start.y})">
    <path d="M-11 0 h22 l-4 6 h-15 Z M1 -2 v-21 l10 21 Z M-1 -2 v-17 l-9 17 Z"/>
    <text y="22">"You"</text>
  </g>
}

view Rose(blowing: Wind) {
  <g class="rose" transform="translate({width - 58.0} 56)">
    <circle r="32"/>
    <text y="-37">"N"</text>
    <g transform="scale(2.1)"><WindArrow from={blowing.from}/></g>
    <text class="reading" y="52">{blowing.text()}</text>
  </g>
}
