// The page's state: whose dog is on the table, and how far the haircut has got.
import ./customers
import ./forecast { Forecast }
import ./tale { point_of, tell }
import ./trim { Trim }

pub live customer = customers.all()[0]
pub var trim = Trim(customers.all()[0].story)
pub live sentences = tell(@trim)
pub live point = point_of(@sentences)

// The tuft that the scissors are open around.
var aim: Int? = none
pub live preview = @aim.map(at => Forecast(@trim, at))
pub var last_cut: Forecast? = none

pub fn is_doomed(at: Int) -> Bool { @preview?.falling.has(at) else false }

pub fn aim_at(at: Int) {
  if @trim.has(at) { @aim = at }
}

pub fn look_away() { @aim = none }

// Nothing is cut until its preview has been shown. A mouse or the focus has aimed already, and a
// finger aims with its first tap.
pub fn press(at: Int) {
  if @aim != at {
    aim_at(at)
  } else if not reopen_scissors.running {
    @last_cut = @preview
    @trim.clip(at)
    look_away()
    reopen_scissors()
  }
}

// A cut slides another line under the pointer, and a double click mustn't clip that one too.
action reopen_scissors() {
  restart if running

  await sleep(400ms)
}

pub fn undo() {
  @trim.undo()
  forget_last_cut()
}

pub fn start_over() {
  @trim = Trim(@customer.story)
  forget_last_cut()
}

fn forget_last_cut() {
  @last_cut = none
  look_away()
}
