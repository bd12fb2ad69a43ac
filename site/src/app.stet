// The frame of the page: the appointments, the dog on its table, and the sheet beside it.
import widgets/shortcuts { Command }
import widgets/tabs
import widgets/toasts
import ./finale { Finale }
import ./grooming { Grooming }
import ./prizes
import ./salon
import ./scene { Scene }
import ./tray { Tray }
import ./worksheet { Worksheet }

// No handler gives out a medal but for the order that showing the owner has just found filled.
claim before prizes.award_medal(_, filled) { Grooming.finish returned some(filled) }

type Shortcut = undo | look_away

// This never changes, but has to be a live value. If it were a const, proving the claim above would
// mean proving that each `keys` is a valid shortcut, which the prover can't do. As it is, they're
// checked as the page runs.
live commands: List<Command<Shortcut>> = [
  Command { id: :undo, label: "Undo", keys: "mod+z" },
  Command { id: :look_away, label: "Close the scissors", keys: "escape" },
]

view Page() {
  var listener = shortcuts.Listener()

  <div
    class="salon"
    on.keydown={if @listener.press(event, @commands) is some(shortcut) { run(shortcut) }}
  >
    <header class="masthead">
      <h1>"Clip the Shaggy Dog"</h1>
      <Appointments/>
    </header>
    <main>
      <tabs.Panel id="appointments" class="workbench" key={salon.on_table}>
        <div class="stage">
          <Scene/>
          <Tray/>
        </div>
        <section id="sheet" class="sheet" aria-label="The story">
          if salon.verdict is some(verdict) { <Finale verdict={verdict}/> } else { <Worksheet/> }
        </section>
      </tabs.Panel>
    </main>
    <toasts.ToastList/>
  </div>
}

view Appointments() {
  <tabs.Tabs
    id="appointments"
    aria-label="Customers"
    items={List.filled_by(salon.appointments.size, at => at)}
    selected={salon.on_table}
    on.select={salon.call_in(value)}
  >
    view label(at) { {salon.appointments[at].owner} }
  </tabs.Tabs>
}

fn run(shortcut: Shortcut) {
  match shortcut {
    :undo => salon.undo()
    :look_away => salon.look_away()
  }
}
