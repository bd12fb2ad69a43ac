// The story as it stands, with a line for each tuft. A line can be clipped just as its tuft can.
import ./grooming { Hand }
import ./salon
import ./scissors
import ./tale { Sentence }

pub view Ramble() {
  <ol class="ramble" tabindex="-1">
    for sentence in salon.sentences { <li><Line sentence={sentence}/></li> }
    if salon.sentences.is_empty() {
      <li class="empty">"Not a word is left. You could undo, or show her."</li>
    }
  </ol>
}

view Line(sentence: Sentence) {
  live at = sentence.at
  live has_new_cause = salon.last_cut?.shifts.any(it => it.at == @at) else false

  // A press gives no focus, or a finger's first tap would both aim and cut.
  <button
    id="line-{@at}"
    class="plain line-of-story dye-{sentence.wording.slant.dye.name}"
    class.doomed={salon.is_doomed(@at)}
    class.shifted={@has_new_cause}
    data-line={@at + 1}
    on.pointermove={scissors.point_at(@at, event)}
    on.pointerenter={scissors.slide_under_pointer(@at, event)}
    on.pointerleave={scissors.point_away(event)}
    on.mousedown={event.prevent_default()}
    on.focus={scissors.focus_on(@at)}
    on.blur={scissors.focus_away()}
    on.click={press(@at, if event.click_count == 0 { :keyboard } else { :pointer })}
  >
    <span class="puff">"{@at + 1}"</span>
    <span>
      <Words sentence={sentence}/>
      if @has_new_cause { <small class="new-cause">"new cause"</small> }
    </span>
  </button>
}

// When a key has clipped a line, the focus goes on to the nearest one that's left.
fn press(at: Int, hand: Hand) {
  scissors.press(at, hand)
  if hand != :keyboard or salon.trim.has(at) { return }
  left = salon.trim.remaining()
  next = left.first_where(other => other > at) else left.last() else return
  Window.focus("line-{next}")
}

pub view Words(sentence: Sentence) {
  <span class="words"><span class="lead">{sentence.lead()}</span>"{sentence.wording.words}."</span>
}
