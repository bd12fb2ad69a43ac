import icons { Icon }
import widgets/shortcuts { Command }
import ./ramble { Ramble }
import ./salon
import ./scene { Scene }
import ./tray { Tray }

type Shortcut = undo | look_away

const commands: List<Command<Shortcut>> = [
  Command { id: :undo, label: "Undo", keys: "mod+z" },
  Command { id: :look_away, label: "Close the scissors", keys: "escape" },
]

view Page() {
  var listener = shortcuts.Listener()

  <div
    class="salon"
    on.keydown={if @listener.press(event, commands) is some(shortcut) { run(shortcut) }}
  >
    <header class="masthead">
      <h1>"Clip the Shaggy Dog"</h1>
    </header>
    <main>
      <div class="stage">
        <Scene/>
        <Tray/>
      </div>
      <section class="sheet" aria-label="The story"><Worksheet/></section>
    </main>
  </div>
}

fn run(shortcut: Shortcut) {
  match shortcut {
    :undo => salon.undo()
    :look_away => salon.look_away()
  }
}

view Worksheet() {
  live is_untouched = salon.trim.cuts.is_empty()

  <header>
    <h2>{salon.customer.title}</h2>
    <p class="point dye-{salon.point.dye.name}">"Sounds like {salon.point.label}"</p>
  </header>
  <Ramble/>
  <footer>
    <button class="ghost" disabled={@is_untouched} on.click={salon.undo()}>
      <Icon name={icons.undo_2}/>"Undo"
    </button>
    <button class="ghost" disabled={@is_untouched} on.click={salon.start_over()}>
      <Icon name={icons.rotate_ccw}/>"Start over"
    </button>
  </footer>
}
