// The coat. A tuft that's clipped stays in the picture, so that it can drop to the floor.
import ./coat { Spot, spots }
import ./fluff
import ./salon
import ./scissors
import ./slant { Dye, Slant }
import ./tale { last_slants }
import ./threads { Threads }

pub view Tufts() {
  live slants = last_slants(salon.trim)

  for at, slant in @slants key at { <Tuft at={at} spot={spots[at]} dye={slant.dye}/> }
  if not salon.is_finished { <Markings slants={@slants}/> }
}

view Markings(slants: [Slant]) {
  for at in salon.preview?.falling else [] { <CutLine at={at} spot={spots[at]}/> }
  for at in salon.trim.remaining() {
    <Number at={at} spot={spots[at]} dye={slants[at].dye}/>
  }
  if salon.preview is some(preview) { <Scissors spot={spots[preview.at]}/> }

  // The arrows come last, or one that went under something would read as two.
  <Threads/>
}

view Tuft(at: Int, spot: Spot, dye: Dye) {
  live has_fallen = not salon.trim.has(at)
  live place = if @has_fallen { on_floor(at, spot) } else { spot }

  // The keyboard and screen readers use the tuft's line in the ramble.
  <g
    role="presentation"
    class="tuft dye-{dye.name}"
    class.fallen={@has_fallen}
    class.doomed={salon.is_doomed(at)}
    data-tuft={at + 1}
    style.translate="{@place.x}px {@place.y}px"
    on.pointermove={scissors.point_at(at, event)}
    on.pointerenter={scissors.slide_under_pointer(at, event)}
    on.pointerleave={scissors.point_away(event)}
    on.click={
      event.stop_propagation()
      scissors.press(at, :pointer)
    }
  >
    <g class="fluff">
      <path class="wool" d={fluff.outline(spot.radius, at)}/>
      <path class="curls" d={fluff.curls(spot.radius, at)}/>
    </g>
  </g>
}

view Number(at: Int, spot: Spot, dye: Dye) {
  <g
    class="tuft-label dye-{dye.name}"
    class.doomed={salon.is_doomed(at)}
    transform="translate({spot.x} {spot.y})"
  >
    <circle class="tuft-mark" r="17"/>
    <text class="tuft-number">"{at + 1}"</text>
  </g>
}

// Clippings land roughly under where they grew.
fn on_floor(at: Int, spot: Spot) -> Spot {
  Spot { ..spot, x: F64(270 + at * 30), y: F64(550 + at * 13 % 32) }
}

// The preview is drawn over the whole coat, since a tuft may be half hidden by its neighbors.
view CutLine(at: Int, spot: Spot) {
  <path
    class="cut-line"
    data-tuft={at + 1}
    transform="translate({spot.x} {spot.y})"
    d={fluff.outline(spot.radius, at)}
  />
}

view Scissors(spot: Spot) {
  live reach = spot.radius * 0.85

  <g class="scissors" transform="translate({spot.x + @reach} {spot.y - @reach}) rotate(-45)">
    for flip in [1, -1] {
      <g transform="scale(1 {flip})">
        <g class="scissor-half">
          <path class="blade" d="M -40 0 Q -14 -11 8 -4 L 20 -2 V 3 L 0 4 Z"/>
          <ellipse class="handle" cx="31" rx="12" ry="8"/>
        </g>
      </g>
    }
    <circle class="pupil" r="2.5"/>
  </g>
}
