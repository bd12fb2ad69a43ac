// The panel under the dog, which says what a cut would do, or what the last one did.
import icons { Icon }
import ./causes { possible_causes }
import ./customer { tail }
import ./forecast { Forecast }
import ./ramble { Words }
import ./salon
import ./scissors
import ./tale { sentence_at }

pub view Tray() {
  <div class="tray" role="status">
    if salon.is_finished {
      <p class="muted">"{salon.customer.dog} is wearing"</p>
      <p class="tray-title haircut">{salon.haircut.title}</p>
      <p class="words">"“{salon.haircut.remark}”"</p>
    } else if salon.preview is some(preview) {
      <Preview preview={preview}/>
    } else if salon.last_cut is some(cut) {
      <Report cut={cut}/>
    } else {
      <Instructions/>
    }
  </div>
}

view Instructions() {
  <p class="tray-title">"Every tuft is one incident in her story."</p>
  <p class="muted">
    <span class="for-mouse">
      "Point at one to see what would fall with it, and click to clip it. "
    </span>
    <span class="for-touch">"Tap one to see what would fall with it, and again to clip it. "</span>
    "Later incidents find another cause or fall away. Follow the arrows to see what the ending hangs on."
  </p>
}

view Preview(preview: Forecast) {
  sentence = sentence_at(salon.sentences, preview.at) else return
  dragged = preview.dragged_down()

  <p class="quoted dye-{sentence.wording.slant.dye.name}">
    <span class="puff">"{preview.at + 1}"</span>
    <Words sentence={sentence}/>
  </p>
  <Causes at={preview.at}/>
  <div class="forecast">
    <ul class="effects">
      if dragged.is_empty() {
        <li>"Falls alone"</li>
      } else {
        <li class="loss">"Takes {numbers(dragged)} with it"</li>
      }
      if preview.falling.has(tail) { <li class="loss">"Loses the punchline"</li> }
      for shift in preview.shifts { <li>"{shift.at + 1} will lean on {shift.cause + 1}"</li> }
      if preview.new_point is some(point) {
        <li class="turn dye-{point.dye.name}">"Turns it into {point.label}"</li>
      }
    </ul>
    <button class="primary small for-touch" on.click={scissors.press(preview.at, :pointer)}>
      <Icon name={icons.scissors}/>"Snip"
    </button>
  </div>
}

view Causes(at: Int) {
  causes = possible_causes(salon.trim, at)

  <div class="causes">
    if causes.is_empty() {
      <p>"An opening, which needs no cause"</p>
    } else {
      <p>"Causes"</p>
      <ol>
        for rank, cause in causes key rank {
          <li data-role={cause.role.name}><b>"{cause.at + 1}"</b>" {cause.role.label}"</li>
        }
      </ol>
    }
  </div>
}

view Report(cut: Forecast) {
  <p class="tray-title">"Snip! Down went {numbers(cut.falling)}."</p>
  <ul class="effects">
    for shift in cut.shifts { <li>"{shift.at + 1} now leans on {shift.cause + 1}"</li> }
    if cut.new_point is some(point) {
      <li class="turn dye-{point.dye.name}">"It has turned into {point.label}"</li>
    } else {
      <li>"It's still {salon.point.label}"</li>
    }
  </ul>
}

// The numbers that these tufts wear, as in "2, 5 and 9".
fn numbers(tufts: [Int]) -> Text {
  names = tufts.map(at => "{at + 1}")
  if names.size < 2 { return names.join("") }
  "{names[..names.size - 1].join(", ")} and {names[names.size - 1]}"
}
