// The day's haircuts, and where the scissors are. Other files can change these only by the methods
// here, so the claims hold whatever the page's handlers do.
import ./footing { settles_one_way }
import ./forecast { Forecast }
import ./hint { Hint }
import ./order { Order }
import ./title { Title }
import ./trim { Trim }
import ./verdict { is_short }

// How long a preview has to show before its cut. Anything quicker is one gesture that both aims and
// presses, as a click by voice control does.
const glance = 100ms

// What the scissors are aimed with. A pointer is a mouse, a finger or a pen.
pub type Hand = pointer | keyboard

pub type Grooming {
  // Each dog keeps its haircut while another is on the table.
  pub readonly trims: List<Trim>,
  // The haircuts that Start over has taken from each dog, with the latest last.
  wiped: List<List<Trim>>,
  // The order that has been taken for each dog, if any has.
  pub readonly orders: List<Order?>,
  pub readonly on_table: Int,
  // What would happen to the tuft that the scissors are open around.
  pub readonly preview: Forecast? = none,
  pub readonly aimed_by: Hand = :pointer,
  pub readonly previewed_since: MonotonicTime = MonotonicTime.distant_past(),
  pub readonly last_cut: Forecast? = none,
  pub readonly hint: Hint? = none,
  pub readonly is_finished: Bool = false,
  // What the reader calls the finished tale, in place of the owner's title.
  pub readonly title: Title? = none,
}
  claim 0 <= @on_table < @trims.size and @wiped.size == @trims.size and @orders.size == @trims.size
  // A dog is only ever given back a haircut of its own story, and one that was worth taking back.
  claim every dog, haircuts in @wiped {
    every haircut in haircuts {
      haircut.story == @trims[dog].story and not haircut.cuts.is_empty()
    }
  }
  // A preview is always about the dog on the table, as it is now.
  claim if @preview is some(preview) {
    not @is_finished
      and @trims[@on_table].has(preview.at)
      and preview.falling == @trims[@on_table].would_fall(preview.at)
      and preview == Forecast(@trims[@on_table], preview.at)
  }
  claim if @last_cut is some(cut) { @trims[@on_table].cuts.last() == cut.at }
  // A hint is always the one for the dog on the table, as it is now, and for its present order.
  claim if @hint is some(hint) {
    @orders[@on_table] is some(order) and hint == Hint(order, @trims[@on_table])
  }
  claim if @is_finished { is_short(@trims[@on_table]) }
  // A title never outlasts its showing.
  claim @is_finished or @title is none

pub fn Grooming.new(take trims: List<Trim>, take orders: List<Order?>, on_table: Int) -> Grooming {
  require 0 <= on_table < trims.size and orders.size == trims.size
  claim result.trims == trims and result.on_table == on_table and is_at_rest(result)
  claim every haircuts in result.wiped { haircuts.is_empty() }
  claim result.orders == orders and result.hint is none

  Grooming { wiped: List.filled(trims.size, List<Trim>()), trims, orders, on_table }
}

// Nothing is aimed at, reported or being shown off.
spec fn is_at_rest(grooming: Grooming) -> Bool {
  grooming.preview is none and grooming.last_cut is none and not grooming.is_finished
}

// The same dog is on the table, the others haven't been touched, and every order stands.
spec fn spares_the_others(before: Grooming, after: Grooming) -> Bool {
  after.on_table == before.on_table
    and after.orders == before.orders
    and after.trims.size == before.trims.size
    and every dog, trim in before.trims {
      dog == before.on_table or (after.trims[dog] == trim and after.wiped[dog] == before.wiped[dog])
    }
}

// A preview's time runs from when it opens, and aiming at the same tuft again doesn't restart it.
spec fn is_timed(before: Grooming, after: Grooming, now: MonotonicTime) -> Bool {
  preview = after.preview else return true
  after.previewed_since
    == if before.preview?.at == preview.at { before.previewed_since } else { now }
}

pub fn Grooming.trim(self) -> read Trim { @trims[@on_table] }

pub fn Grooming.order(self) -> Order? { @orders[@on_table] }

// None drops the order. She has stopped minding the last cut, and asks for the new order instead.
pub fn Grooming.take_order(edit self, order: Order?) {
  claim identical(self, Grooming { ..old self, orders: @orders, last_cut: @last_cut, hint: @hint })
  claim if @is_finished { identical(self, old self) } else { @order() == order and @hint is none }
  claim every dog, other in old @orders { dog == @on_table or @orders[dog] == other }

  if @is_finished { return }
  @orders[@on_table] = order
  @last_cut = none
  @hint = none
}

pub fn Grooming.ask_for_hint(edit self) {
  claim identical(self, Grooming { ..old self, hint: @hint })
  claim (@hint is none) == (@order() is none)

  if @order() is some(order) { @hint = Hint(order, @trim()) }
}

pub fn Grooming.aim_at(edit self, at: Int, hand: Hand, now: MonotonicTime) {
  claim identical(self, Grooming {
    ..old self,
    preview: @preview,
    aimed_by: @aimed_by,
    previewed_since: @previewed_since,
  })

  claim is_timed(old self, self, now)
  claim if @trim().has(at) and not @is_finished {
    @preview?.at == at and @aimed_by == hand
  } else {
    identical(self, old self)
  }

  if not @trim().has(at) or @is_finished { return }
  if @preview?.at != at {
    @preview = Forecast(@trim(), at)
    @previewed_since = now
  }

  @aimed_by = hand
}

// A hand that moves off a tuft closes the preview, unless another hand has aimed since.
pub fn Grooming.withdraw(edit self, hand: Hand) {
  claim identical(self, Grooming { ..old self, preview: @preview })
  claim if hand == @aimed_by { @preview is none } else { @preview == old @preview }

  if hand == @aimed_by { @look_away() }
}

pub fn Grooming.look_away(edit self) {
  claim identical(self, Grooming { ..old self, preview: none })

  @preview = none
}

// Cuts the tuft if its preview has been showing, and otherwise aims at it. Returns whether it cut.
pub fn Grooming.press(edit self, at: Int, hand: Hand, now: MonotonicTime) -> Bool {
  claim result == (old @preview?.at == at and now - old @previewed_since >= 100ms)
  claim is_timed(old self, self, now)
  claim spares_the_others(old self, self) and @is_finished == old @is_finished
  claim @wiped == old @wiped and @title == old @title
  claim if result { @hint is none } else { @hint == old @hint }
  claim if result {
    @trim() == (old @trim()).without(at) and @preview is none and @last_cut == old @preview
  } else {
    @trim() == old @trim()
  }

  claim if not result and @trim().has(at) and not @is_finished {
    @preview?.at == at and @aimed_by == hand
  }

  // No tuft is lost without having been marked, and none that was marked survives a cut.
  claim every tuft: Int {
    was_marked = old @preview is some(shown) and shown.falling.has(tuft)
    @trim().has(tuft) == (old @trim().has(tuft) and not (result and was_marked))
  }

  if @preview?.at != at or now - @previewed_since < glance {
    @aim_at(at, hand, now)
    return false
  }

  @last_cut = @preview.take()
  @hint = none
  @trims[@on_table].clip(at)
  true
}

pub fn Grooming.can_undo(self) -> Bool {
  not @trim().cuts.is_empty() or not @wiped[@on_table].is_empty()
}

// Any cuts that a dog has were made since its last Start over, so they're taken back first.
pub fn Grooming.undo(edit self) {
  spec cuts = old @trim().cuts
  spec haircuts = old @wiped[@on_table]
  claim is_at_rest(self) and spares_the_others(old self, self)
  claim @trim().story == old @trim().story
  claim if cuts.is_empty() and haircuts.last() is some(haircut) {
    @trim() == haircut and @wiped[@on_table] == haircuts[..haircuts.size - 1]
  } else {
    @trim().cuts == cuts[..max(cuts.size - 1, 0)] and @wiped[@on_table] == haircuts
  }

  // Undo is offered just when it does something.
  claim (old self).can_undo() == (@trim().cuts != cuts)
  claim if (old self).can_undo() { @hint is none } else { @hint == old @hint }

  @come_to_rest()
  if not @can_undo() { return }
  @hint = none
  if @trim().cuts.is_empty() and @wiped[@on_table].pop() is some(haircut) {
    @trims[@on_table] = haircut
  } else {
    @trims[@on_table].undo()
  }
}

pub fn Grooming.start_over(edit self) {
  claim is_at_rest(self) and spares_the_others(old self, self)
  claim @trim().story == old @trim().story and @trim().cuts.is_empty()
  claim @wiped[@on_table]
    == if old @trim().cuts.is_empty() {
      old @wiped[@on_table]
    } else {
      old @wiped[@on_table] + [old @trim()]
    }

  claim if old @trim().cuts.is_empty() { @hint == old @hint } else { @hint is none }

  @come_to_rest()
  if @trim().cuts.is_empty() { return }
  @hint = none
  @wiped[@on_table].push(@trim())
  @trims[@on_table] = Trim(@trim().story)
}

pub fn Grooming.call_in(edit self, appointment: Int) {
  require 0 <= appointment < @trims.size
  claim @on_table == appointment and @trims == old @trims and @wiped == old @wiped
  claim @orders == old @orders and (appointment == old @on_table or @hint is none)
  claim if appointment == old @on_table { identical(self, old self) } else { is_at_rest(self) }

  if appointment == @on_table { return }
  @come_to_rest()
  @hint = none
  @on_table = appointment
}

// Returns the order whose medal the haircut has earned, if it has earned one.
pub fn Grooming.finish(edit self) -> Order? {
  claim identical(self, Grooming { ..old self, preview: none, is_finished: is_short(old @trim()) })
  claim (result is not none) == (@order() is some(order) and order.is_filled(@trim()))
  claim if result is not none { result == @order() and @is_finished }

  @look_away()
  @is_finished = is_short(@trim())
  order = try @order()
  if order.is_filled(@trim()) { order } else { none }
}

// None brings the owner's title back.
pub fn Grooming.retitle(edit self, take title: Title?) {
  claim identical(self, Grooming { ..old self, title: @title })
  claim @title == if @is_finished { title } else { none }

  if @is_finished { @title = title }
}

// Ends any showing, preview or report. That's all that Keep clipping does, and Undo, Start over and
// a change of customer begin with it.
pub fn Grooming.come_to_rest(edit self) {
  claim is_at_rest(self) and @trims == old @trims and @on_table == old @on_table
  claim @wiped == old @wiped and @orders == old @orders and @hint == old @hint

  @is_finished = false
  @title = none
  @last_cut = none
  @look_away()
}

// Every dog is just as it was, with the same things left to take back.
spec fn is_restored(before: Grooming, after: Grooming) -> Bool {
  spares_the_others(before, after)
    and after.trim() == before.trim()
    and after.wiped[after.on_table] == before.wiped[before.on_table]
}

// These two say what Undo is for, apart from how it's done. Each leaves the history as it found it,
// so one Undo after another goes back a step at a time.
pub fn after_undoing_start_over(grooming: Grooming) -> Grooming {
  claim if not grooming.trim().cuts.is_empty() { is_restored(grooming, result) }

  var after = copy grooming
  after.start_over()
  after.undo()
  after
}

pub fn after_undoing_cut(grooming: Grooming, at: Int, hand: Hand, now: MonotonicTime) -> Grooming {
  claim is_restored(grooming, result)

  var after = copy grooming
  if after.press(at, hand, now) { after.undo() }
  spec trim = grooming.trim()
  proof settles_one_way(
    trim.story,
    trim.cuts,
    trim.footings,
    after.trim().footings,
    trim.story.size(),
  )
  after
}
