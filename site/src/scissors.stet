// How a mouse, its wheel, a finger and the keys aim and press the scissors.
import ./grooming { Hand }
import ./salon

// Only a mouse aims by pointing. A finger or a pen leaves as each tap ends, and would lose its aim.
pub fn point_at(at: Int, event: PointerEvent) {
  if is_mouse(event) { aim_at(at, :pointer) }
}

pub fn point_away(event: PointerEvent) {
  if is_mouse(event) { salon.withdraw(:pointer) }
}

fn is_mouse(event: PointerEvent) -> Bool { not event.touch and not event.pen }

pub fn focus_on(at: Int) { aim_at(at, :keyboard) }

pub fn focus_away() { salon.withdraw(:keyboard) }

fn aim_at(at: Int, hand: Hand) {
  if hand == :keyboard { trust_wheel.stop() }
  salon.aim_at(at, hand)
}

// Nothing is cut until its preview has been shown. A mouse or the focus has aimed already, and a
// finger aims with its first tap.
pub fn press(at: Int, hand: Hand) {
  if reopen.running { return aim_at(at, hand) }
  if not salon.press(at, hand) { return }
  trust_wheel.stop()
  reopen()
}

// A cut slides another line under the pointer, and a double click mustn't clip that one too.
action reopen() {
  restart if running

  await sleep(400ms)
}

// What slides under a resting mouse is aimed at only if the wheel brought it there.
pub fn slide_under_pointer(at: Int, event: PointerEvent) {
  if trust_wheel.running { point_at(at, event) }
}

// This runs from a turn of the wheel until something else may have moved the story. A key ends it,
// and the focus or a cut stops it.
action trust_wheel() {
  skip if running

  await Window.wait_for(["keydown"])
}

// A small turn brings nothing new under the mouse, so each turn aims at what's there already.
task follow_wheel {
  loop {
    await Window.wait_for(["wheel"])
    trust_wheel()
    hovered =
      Window.find("[data-line]:hover", "data-line") + Window.find(".tuft:hover", "data-tuft")
    if hovered.first()?.0.to_int() is some(number) { aim_at(number - 1, :pointer) }
  }
}
