// The sheet beside the dog while it's being clipped.
import icons { Icon }
import ./order_pad { OrderPad }
import ./ramble { Ramble }
import ./salon
import ./shelf { Shelf }
import ./verdict { short_tale }

pub view Worksheet() {
  live is_untouched = salon.trim.cuts.is_empty()
  live excess = salon.sentences.size - short_tale

  <header>
    <h2>{salon.customer.title}</h2>
    <p class="point dye-{salon.point.dye.name}">"Sounds like {salon.point.label}"</p>
  </header>
  <OrderPad/>
  <Ramble/>
  <Shelf/>
  <footer>
    <button class="ghost" disabled={not salon.can_undo} on.click={salon.undo()}>
      <Icon name={icons.undo_2}/>"Undo"
    </button>
    <button class="ghost" disabled={@is_untouched} on.click={salon.start_over()}>
      <Icon name={icons.rotate_ccw}/>"Start over"
    </button>
    <button id="finish" class="primary finish" disabled={@excess > 0} on.click={finish()}>
      if @excess > 0 { "Lose {@excess} more to finish" } else { "Show the owner" }
    </button>
  </footer>
}

fn finish() {
  salon.finish()
  Window.focus("tale-title")

  // On a small screen the title is a long way under the owner, and she speaks first.
  Window.scroll("html", 0, 0)
  Window.scroll("sheet", 0, 0)
}
