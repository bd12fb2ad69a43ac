// The sheet beside the dog once it's finished: the short tale, to read and to pass on.
import browser
import icons { Icon }
import widgets/toasts
import ./order_pad { Reply }
import ./retitle { Retitle }
import ./salon
import ./shelf { Shelf }
import ./verdict { Verdict }

pub view Finale(verdict: Verdict) {
  live title: Text = salon.readers_title else verdict.title

  if salon.order is some(order) { <Reply order={order}/> }
  <article class="finale dye-{verdict.point.dye.name}">
    <p class="point">"It was {verdict.point.label}"</p>
    <h2 id="tale-title" tabindex="-1" dir="auto">{@title}</h2>
    <p class="byline">"Told by {salon.customer.owner}, and clipped by hand"</p>
    <Retitle owners_title={verdict.title}/>
    if not salon.sentences.is_empty() { <p class="tale">{salon.tale_text}</p> }
  </article>
  <Shelf/>
  <footer>
    <button class="ghost" on.click={keep_clipping()}>
      <Icon name={icons.scissors}/>"Keep clipping"
    </button>
    <button class="ghost" on.click={salon.start_over()}>
      <Icon name={icons.rotate_ccw}/>"Start over"
    </button>
    <button class="primary finish" on.click={await copy_tale(@title, verdict)}>
      <Icon name={icons.copy_icon}/>"Copy tale and link"
    </button>
  </footer>
}

fn keep_clipping() {
  salon.keep_clipping()
  Window.focus("finish")
}

fn copy_tale(title: Str, verdict: Verdict) {
  opinion = "{salon.customer.owner}: “{verdict.opinion.join(" ")}”"
  parts: List<Text> = [title, salon.tale_text, opinion, window.origin + salon.link]
  if await Clipboard.write(parts.filter(part => not part.is_empty()).join("\n\n")) {
    toasts.show("Copied, with a link to this very dog.", kind: :success)
  } else {
    toasts.show(
      "This browser wouldn't copy it. The page's address leads to this dog.",
      kind: :error,
    )
  }
}
