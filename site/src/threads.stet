// Arrows from causes to what they explain: the chain that the tale's point hangs on, and in a
// preview, the new causes that the cut would bring in.
import ./coat { Spot, spots }
import ./salon
import ./tale { climax_of }
import ./trim { Lean }

pub view Threads() {
  live chain = climax_of(salon.sentences).map(it => salon.trim.chain_behind(it.at)) else []

  <defs>
    <marker id="arrowhead" viewBox="-6 -5 10 10" markerWidth="5" markerHeight="5" orient="auto">
      <path d="M -5 -4 L 3 0 L -5 4 Z" fill="context-stroke"/>
    </marker>
  </defs>
  <g class="chain" class.faint={salon.preview?.shifts.is_empty() == false}>
    for lean in @chain { <Thread lean={lean} key={lean.cause}/> }
  </g>
  if salon.preview is some(preview) {
    <g class="shifts">
      for lean in preview.shifts { <Thread lean={lean}/> }
    </g>
  }
}

view Thread(lean: Lean) {
  live curve = arc(spots[lean.cause], spots[lean.at])

  <g class="thread" data-from={lean.cause + 1} data-to={lean.at + 1}>
    <path class="thread-halo" d={@curve}/>
    <path class="thread-line" d={@curve} marker-end="url(#arrowhead)"/>
  </g>
}

// A falling arc bows upward and a rising one downward, which keeps the long ones clear of the coat.
fn arc(from: Spot, to: Spot) -> Text {
  bend = if to.y < from.y { -0.25 } else { 0.3 }
  bow_x = (from.x + to.x) / 2.0 + (to.y - from.y) * bend
  bow_y = (from.y + to.y) / 2.0 - (to.x - from.x) * bend
  "M {beside_number(from, bow_x, bow_y)} Q {bow_x} {bow_y} {beside_number(to, bow_x, bow_y)}"
}

fn beside_number(spot: Spot, toward_x: F64, toward_y: F64) -> Text {
  angle = (toward_y - spot.y).atan2(toward_x - spot.x)
  "{(spot.x + 23.0 * angle.cos()).to_fixed(1)} {(spot.y + 23.0 * angle.sin()).to_fixed(1)}"
}
