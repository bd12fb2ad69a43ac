// The next thing to do toward filling an order.
import ./customer { tail }
import ./order { Order }
import ./trim { Trim }
import ./verdict { short_tale }

pub type Hint = show_owner | clip(at: Int) | undo(count: Int)

pub fn Hint.new(order: Order, trim: Trim) -> Hint {
  if order.is_filled(trim) { return :show_owner }
  if next_cut(order, trim, 0) is some(at) { return :clip(at) }

  var earlier = copy trim
  for count in 1..=trim.cuts.size {
    earlier.undo()
    if can_fill(order, earlier, 0) { return :undo(count) }
  }

  panic("every order can be filled from an unclipped dog")
}

// Cuts leave the same dog in any order, so the search only goes from nose to tail, and leaves alone
// the tufts before `from`.
fn can_fill(order: Order, trim: Trim, from: Int) -> Bool {
  order.is_filled(trim) or next_cut(order, trim, from) is not none
}

fn next_cut(order: Order, trim: Trim, from: Int) -> Int? {
  for at in from..trim.story.size() {
    if not trim.has(at) { continue }
    if is_hopeless(order, trim, at) { return none }
    if can_fill(order, trim.without(at), at + 1) { return at }
  }

  none
}

// Whether it's plain that no cuts from `from` on can help. Causes come earlier, so such cuts change
// nothing before it. This brings a search down from 70,000 haircuts to a few thousand.
fn is_hopeless(order: Order, trim: Trim, from: Int) -> Bool {
  trim.cuts.size >= order.snips
    or not (trim.has(tail) and trim.has(order.blame.at) and trim.has(order.blame.cause))
    or (order.blame.at < from and not order.meets(:blame, trim))
    or trim.remaining().count(at => at < from or at == tail) > short_tale
}
