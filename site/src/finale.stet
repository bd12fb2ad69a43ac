// The sheet beside the dog once it's finished: the short tale, and the owner's opinion of it.
import icons { Icon }
import ./salon
import ./shelf { Shelf }
import ./verdict { Verdict }

pub view Finale(verdict: Verdict) {
  <article class="finale dye-{verdict.point.dye.name}">
    <p class="point">"It was {verdict.point.label}"</p>
    <h2 id="tale-title" tabindex="-1">{verdict.title}</h2>
    <p class="byline">"Told by {salon.customer.owner}, and clipped by hand"</p>
    if not salon.sentences.is_empty() { <p class="tale">{salon.tale_text}</p> }
    <figure class="opinion">
      <figcaption>"What she apparently meant"</figcaption>
      <blockquote>"“{verdict.opinion.join(" ")}”"</blockquote>
    </figure>
  </article>
  <Shelf/>
  <footer>
    <button class="ghost" on.click={keep_clipping()}>
      <Icon name={icons.scissors}/>"Keep clipping"
    </button>
    <button class="ghost" on.click={salon.start_over()}>
      <Icon name={icons.rotate_ccw}/>"Start over"
    </button>
  </footer>
}

fn keep_clipping() {
  salon.keep_clipping()
  Window.focus("finish")
}
