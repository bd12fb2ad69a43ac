// The page's state: whose dog is on the table, and how far the haircut has got.
import router
import ./bookmark { link_to, read_address, waiting_dogs }
import ./customers
import ./grooming { Hand }
import ./haircut { haircut_of }
import ./order { Order }
import ./prizes
import ./tale { point_of, tell }
import ./title { Title }
import ./verdict { Verdict }

pub live appointments = customers.all()
var grooming = read_address(@appointments, key => router.query(key))
pub live on_table = @grooming.on_table
pub live customer = @appointments[@on_table]

pub live trim = @grooming.trims[@on_table]
pub live sentences = tell(@trim)
pub live point = point_of(@sentences)
pub live tale_text = @sentences.map(it => it.text()).join(" ")
pub live haircut = haircut_of(@trim.remaining())

pub live order = @grooming.order()
pub live hint = @grooming.hint

pub live is_finished = @grooming.is_finished
pub live verdict = if @is_finished { some(Verdict(@customer, @trim)) } else { none }
pub live readers_title = @grooming.title

pub live preview = @grooming.preview
pub live last_cut = @grooming.last_cut
pub live can_undo = @grooming.can_undo()

// This is what a friend is sent. The page's own address has the waiting dogs too.
pub live link = link_to(@customer, @order, @trim, @is_finished, @readers_title)
live address = @link + waiting_dogs(@appointments, @grooming)

// The address follows the haircuts, so that they outlast a reload. Back can put an older one there.
task keep_address {
  restart on @address, router.url

  if router.url == @address { return }
  router.replace(Href.on_this_site(@address) else panic("a link starts with a slash"))
}

pub fn is_doomed(at: Int) -> Bool { @preview?.falling.has(at) else false }

pub fn aim_at(at: Int, hand: Hand) {
  if hand == :keyboard { @is_wheeling = false }
  @grooming.aim_at(at, hand, Clock.monotonic())
}

pub fn withdraw(hand: Hand) { @grooming.withdraw(hand) }

pub fn look_away() { @grooming.look_away() }

// Only a mouse aims by pointing. A finger or a pen leaves as each tap ends, and would lose its aim.
pub fn point_at(at: Int, event: PointerEvent) {
  if is_mouse(event) { aim_at(at, :pointer) }
}

pub fn point_away(event: PointerEvent) {
  if is_mouse(event) { withdraw(:pointer) }
}

// What slides under a resting mouse is aimed at only if the wheel brought it there. So this is true
// from a turn of the wheel until a key, the focus or a cut may have moved the story instead.
var is_wheeling = false

pub fn slide_under_pointer(at: Int, event: PointerEvent) {
  if @is_wheeling { point_at(at, event) }
}

// A small turn brings nothing new under the mouse, so each turn aims at what's there already.
task follow_wheel {
  loop {
    await Window.wait_for(["wheel"])
    @is_wheeling = true
    hovered =
      Window.find("[data-line]:hover", "data-line") + Window.find(".tuft:hover", "data-tuft")
    if hovered.first()?.0.to_int() is some(number) { aim_at(number - 1, :pointer) }
  }
}

task give_way_to_keys {
  loop {
    await Window.wait_for(["keydown"])
    @is_wheeling = false
  }
}

fn is_mouse(event: PointerEvent) -> Bool { not event.touch and not event.pen }

// Nothing is cut until its preview has been shown. A mouse or the focus has aimed already, and a
// finger aims with its first tap.
pub fn press(at: Int, hand: Hand) {
  if reopen_scissors.running { return aim_at(at, hand) }
  if not @grooming.press(at, hand, Clock.monotonic()) { return }
  @is_wheeling = false
  reopen_scissors()
}

// A cut slides another line under the pointer, and a double click mustn't clip that one too.
action reopen_scissors() {
  restart if running

  await sleep(400ms)
}

pub fn take_order(choice: Order?) { @grooming.take_order(choice) }

pub fn ask_for_hint() { @grooming.ask_for_hint() }

pub fn undo() { @grooming.undo() }

pub fn start_over() { @grooming.start_over() }

pub fn call_in(appointment: Int) { @grooming.call_in(appointment) }

pub fn finish() {
  if @grooming.finish() is some(filled) { prizes.award_medal(@customer.id, filled) }
  if @verdict is some(earned) and earned.wins_rosette { prizes.award(earned.point) }
}

pub fn retitle(title: Title?) {
  claim prizes.award never called and prizes.award_medal never called

  @grooming.retitle(title)
}

pub fn keep_clipping() { @grooming.keep_clipping() }
