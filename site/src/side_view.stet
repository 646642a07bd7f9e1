// The boat from the side, at an hour's lowest water. Heights are to scale, but lengths aren't.
import ./advice { Anchored }
import ./anchoring
import ./clock { Hour }
import ./wording { metres }

const seabed = 280.0

// How much of the boat shows above the highest water, in centimetres.
const headroom = 260

pub view SideView(anchored: Anchored, hour: Hour) {
  live berth = anchored.berth
  live depth = anchored.measure(:depth, hour).have
  live deepest = @berth.site.depth + @berth.night.highest()
  live shallowest = @berth.site.depth + @berth.night.lowest()
  live scale = seabed / F64(max(@deepest, @berth.depth_needed(hour)) + headroom)

  // A boat that's aground stands on its keel, with its waterline above the water.
  live waterline = level(max(@depth, @berth.boat.draft), @scale)
  live under_keel = @depth - @berth.boat.draft

  <figure>
    <svg viewBox="0 0 400 320" role="img" aria-label="The boat at anchor, from the side">
      <rect class="water" x="-400" y={level(@depth, @scale)} width="1200" height="320"/>
      <rect class="seabed" x="-400" y={seabed} width="1200" height="40"/>
      <TideLine y={level(@deepest, @scale)} text="Highest {metres(@deepest)}" offset={-5.0}/>
      <TideLine y={level(@shallowest, @scale)} text="Lowest {metres(@shallowest)}" offset={14.0}/>
      <path
        class="chain"
        class.out={not anchored.passes(:chain, hour)}
        d="M48 {seabed - 3.0} Q190 {seabed} 232 {@waterline - F64(anchoring.bow_height) * @scale}"
      />
      <path class="anchor" d="M48 {seabed - 3.0} l-22 -3 m5 -9 q-11 10 3 20"/>
      <Boat waterline={@waterline} scale={@scale} draft={F64(@berth.boat.draft)}/>
      <text class="note" class.out={not anchored.passes(:chain, hour)} x="12" y="308">
        "{wording.chain_out(anchored)} of chain out"
      </text>
      <text class="note end" class.out={not anchored.passes(:depth, hour)} x="388" y="308">
        if @under_keel > 0 { "{metres(@under_keel)} under the keel" } else { "Aground" }
      </text>
    </svg>
    <figcaption>
      "The night's wind calls for {@berth.scope()} to 1 of chain, before the margin"
    </figcaption>
  </figure>
}

// Where to draw something that's this many centimetres above the seabed.
fn level(centimetres: Int, scale: F64) -> F64 { (seabed - F64(centimetres) * scale).round_to(1) }

view TideLine(y: F64, text: Str, offset: F64) {
  <path class="tide-line" d="M-400 {y} h1200"/>
  <text class="tide-label" x="12" y={y + offset}>{text}</text>
}

// Here a unit of height is a centimetre below the waterline.
view Boat(waterline: F64, scale: F64, draft: F64) {
  live bilge = min(draft / 2.0, 45.0)

  <g class="boat" transform="translate(230 {waterline}) scale(1 {scale})">
    <path class="rigging" d="M2 -100 L58 -1400 L138 -90 M58 -100 V-1400 M58 -200 H122"/>
    <path class="keel" d="M52 0 L62 {draft} H84 L86 0 Z M120 0 l3 {draft * 0.65} h8 V0 Z"/>
    <path class="hull" d="M44 -95 l10 -45 h42 l4 50 Z"/>
    <path class="hull" d="M0 -{anchoring.bow_height} L140 -88 L134 0 Q70 {@bilge * 2.0} 20 0 Z"/>
  </g>
}
