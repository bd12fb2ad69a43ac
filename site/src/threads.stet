// Arrows from causes to what they explain: the chain that the tale's point hangs on, and in a
// preview, the new causes that the cut would bring in.
import ./arcs { arc }
import ./coat { spots }
import ./salon
import ./tale { climax_of }
import ./trim { Lean }

pub view Threads() {
  live chain = climax_of(salon.sentences).map(it => salon.trim.chain_behind(it.at)) else []

  <defs>
    <marker id="arrowhead" viewBox="-6 -5 10 10" markerWidth="5" markerHeight="5" orient="auto">
      <path d="M -5 -4 L 3 0 L -5 4 Z" fill="context-stroke"/>
    </marker>
  </defs>
  <g class="chain" class.faint={salon.preview?.shifts.is_empty() == false}>
    for lean in @chain { <Thread lean={lean} key={lean.cause}/> }
  </g>
  if salon.preview is some(preview) {
    <g class="shifts">
      for lean in preview.shifts { <Thread lean={lean}/> }
    </g>
  }
}

view Thread(lean: Lean) {
  live curve = arc(spots[lean.cause], spots[lean.at])

  <g class="thread" data-from={lean.cause + 1} data-to={lean.at + 1}>
    <path class="thread-halo" d={@curve}/>
    <path class="thread-line" d={@curve} marker-end="url(#arrowhead)"/>
  </g>
}
