// The page's state: whose dog is on the table, and how far the haircut has got.
import router
import ./bookmark { read_cuts, write_cuts }
import ./customer { Customer }
import ./customers
import ./forecast { Forecast }
import ./haircut { haircut_of }
import ./prizes
import ./tale { point_of, tell }
import ./trim { Trim }
import ./verdict { Verdict, is_short }

pub live appointments = customers.all()
pub var on_table = @appointments.find_where(is_in_address) else 0
pub live customer = @appointments[@on_table]

// Each dog keeps its haircut while another is on the table.
var trims = @appointments.map(first_trim)
pub live trim = @trims[@on_table]
pub live sentences = tell(@trim)
pub live point = point_of(@sentences)
pub live tale_text = @sentences.map(it => it.text()).join(" ")
pub live haircut = haircut_of(@trim.remaining())

pub var is_finished = router.query("finished") == "yes" and is_short(@trim)
pub live verdict = if @is_finished { some(Verdict(@customer, @trim)) } else { none }

// The tuft that the scissors are open around.
var aim: Int? = none
pub live preview = @aim.map(at => Forecast(@trim, at))
pub var last_cut: Forecast? = none

fn is_in_address(visitor: Customer) -> Bool { router.query("story") == visitor.id }

fn first_trim(visitor: Customer) -> Trim {
  if not is_in_address(visitor) { return Trim(visitor.story) }
  read_cuts(visitor.story, router.query("cuts") else "")
}

// The address follows the haircut, so that it outlasts a reload and can be sent to a friend.
task keep_address {
  restart on @on_table, @trim.cuts, @is_finished

  if @trim.cuts.is_empty() {
    router.replace("?story={@customer.id}")
  } else if @is_finished {
    router.replace("?story={@customer.id}&cuts={write_cuts(@trim)}&finished=yes")
  } else {
    router.replace("?story={@customer.id}&cuts={write_cuts(@trim)}")
  }
}

pub fn is_doomed(at: Int) -> Bool { @preview?.falling.has(at) else false }

pub fn aim_at(at: Int) {
  if @trim.has(at) and not @is_finished { @aim = at }
}

pub fn look_away() { @aim = none }

// Only a mouse aims by pointing. A finger or a pen leaves as each tap ends, and would lose its aim.
pub fn point_at(at: Int, event: PointerEvent) {
  if is_mouse(event) { aim_at(at) }
}

pub fn point_away(event: PointerEvent) {
  if is_mouse(event) { look_away() }
}

fn is_mouse(event: PointerEvent) -> Bool { not event.touch and not event.pen }

// Nothing is cut until its preview has been shown. A mouse or the focus has aimed already, and a
// finger aims with its first tap.
pub fn press(at: Int) {
  if @aim != at {
    aim_at(at)
  } else if not reopen_scissors.running {
    @last_cut = @preview
    @trims[@on_table].clip(at)
    look_away()
    reopen_scissors()
  }
}

// A cut slides another line under the pointer, and a double click mustn't clip that one too.
action reopen_scissors() {
  restart if running

  await sleep(400ms)
}

pub fn undo() {
  @trims[@on_table].undo()
  keep_clipping()
}

pub fn start_over() {
  @trims[@on_table] = Trim(@customer.story)
  keep_clipping()
}

pub fn call_in(appointment: Int) {
  if appointment == @on_table { return }
  @on_table = appointment
  keep_clipping()
}

pub fn finish() {
  @is_finished = is_short(@trim)
  look_away()
  if @verdict is some(earned) and earned.wins_rosette { prizes.award(earned.point) }
}

pub fn keep_clipping() {
  @is_finished = false
  @last_cut = none
  look_away()
}
