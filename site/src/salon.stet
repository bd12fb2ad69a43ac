// The page's state: whose dog is on the table, and how far the haircut has got.
import router
import ./bookmark { link_to, read_address, waiting_dogs }
import ./customers
import ./grooming { Hand }
import ./haircut { haircut_of }
import ./order { Order }
import ./prizes
import ./tale { point_of, tell }
import ./title { Title }
import ./verdict { Verdict }

pub live appointments = customers.all()
var grooming = read_address(@appointments, key => router.query(key))
pub live on_table = @grooming.on_table
pub live customer = @appointments[@on_table]

pub live trim = @grooming.trims[@on_table]
pub live sentences = tell(@trim)
pub live point = point_of(@sentences)
pub live tale_text = @sentences.map(it => it.text()).join(" ")
pub live haircut = haircut_of(@trim.remaining())

pub live order = @grooming.order()
pub live hint = @grooming.hint

pub live is_finished = @grooming.is_finished
pub live verdict = if @is_finished { some(Verdict(@customer, @trim)) } else { none }
pub live readers_title = @grooming.title

pub live preview = @grooming.preview
pub live last_cut = @grooming.last_cut
pub live can_undo = @grooming.can_undo()

// This is what a friend is sent. The page's own address has the waiting dogs too.
pub live link = link_to(@customer, @order, @trim, @is_finished, @readers_title)
live address = @link + waiting_dogs(@appointments, @grooming)

// The address follows the haircuts, so that they outlast a reload. Back can put an older one there.
task keep_address {
  restart on @address, router.url

  if router.url == @address { return }
  router.replace(Href.on_this_site(@address) else panic("a link starts with a slash"))
}

pub fn is_doomed(at: Int) -> Bool { @preview?.falling.has(at) else false }

pub fn aim_at(at: Int, hand: Hand) { @grooming.aim_at(at, hand, Clock.monotonic()) }

pub fn withdraw(hand: Hand) { @grooming.withdraw(hand) }

pub fn look_away() { @grooming.look_away() }

// Returns whether it cut.
pub fn press(at: Int, hand: Hand) -> Bool { @grooming.press(at, hand, Clock.monotonic()) }

pub fn take_order(choice: Order?) { @grooming.take_order(choice) }

pub fn ask_for_hint() { @grooming.ask_for_hint() }

pub fn undo() { @grooming.undo() }

pub fn start_over() { @grooming.start_over() }

pub fn call_in(appointment: Int) { @grooming.call_in(appointment) }

pub fn finish() {
  if @grooming.finish() is some(filled) { prizes.award_medal(@customer.id, filled) }
  if @verdict is some(earned) and earned.wins_rosette { prizes.award_rosette(earned.point) }
}

pub fn retitle(title: Title?) {
  claim prizes.award_rosette never called and prizes.award_medal never called

  @grooming.retitle(title)
}

pub fn keep_clipping() { @grooming.come_to_rest() }
