// The next thing to do toward filling an order.
import ./customer { tail }
import ./footing { nothing_grows_back }
import ./order { Order }
import ./story { Story }
import ./trim { Trim }
import ./verdict { short_tale }

pub type Hint = show_owner | clip(at: Int) | undo(count: Int)

// Whether `later` is what comes of these cuts, and then any others or none.
spec fn goes_on_from(later: Trim, story: Story, cuts: [Int]) -> Bool {
  identical(later.story, story) and cuts.size <= later.cuts.size and later.cuts[..cuts.size] == cuts
}

spec fn can_be_filled(order: Order, story: Story, cuts: [Int]) -> Bool {
  any later: Trim { goes_on_from(later, story, cuts) and order.is_filled(later) }
}

pub fn Hint.new(order: Order, trim: Trim) -> Hint {
  claim (result is :show_owner) == order.is_filled(trim)
  claim (result is :undo(_)) == not can_be_filled(order, trim.story, trim.cuts)
  claim if result is :clip(at) {
    trim.has(at) and can_be_filled(order, trim.story, trim.cuts + [at]) and every lower in 0..at {
      not trim.has(lower) or not can_be_filled(order, trim.story, trim.cuts + [lower])
    }
  }

  claim if result is :undo(count) {
    1 <= count <= trim.cuts.size
      and can_be_filled(order, trim.story, trim.cuts[..trim.cuts.size - count])
      and every kept in trim.cuts.size - count + 1..=trim.cuts.size {
        not can_be_filled(order, trim.story, trim.cuts[..kept])
      }
  }

  if order.is_filled(trim) { return :show_owner }
  if lowest_cut(order, trim) is some(at) { return :clip(at) }

  var earlier = copy trim
  for count in 1..=trim.cuts.size {
    invariant earlier.cuts == trim.cuts[..trim.cuts.size - count + 1]
    invariant every kept in earlier.cuts.size..=trim.cuts.size {
      not can_be_filled(order, trim.story, trim.cuts[..kept])
    }

    earlier.undo()
    if order.is_filled(earlier) or lowest_cut(order, earlier) is not none { return :undo(count) }
  }

  // This is reached only for an order that no haircut fills, which a test rules out.
  prove not can_be_filled(order, trim.story, [])
  panic("every order can be filled from an unclipped dog")
}

// This says what hints are for. After one Undo hint at most, they lead by cuts to a filled order.
pub fn after_following_hints(order: Order, trim: Trim) -> Trim {
  claim order.is_filled(result) and identical(result.story, trim.story)
  claim terminates

  var dog = copy trim
  if Hint(order, dog) is :undo(count) {
    for undone in 0..count {
      invariant identical(dog.story, trim.story)
        and dog.cuts == trim.cuts[..trim.cuts.size - undone]

      dog.undo()
    }
  }

  while Hint(order, dog) is :clip(at) {
    decreases order.snips - dog.cuts.size

    dog.clip(at)
  }

  dog
}

fn lowest_cut(order: Order, trim: Trim) -> Int? {
  proved require not order.is_filled(trim)
  claim (result is not none) == can_be_filled(order, trim.story, trim.cuts)
  claim if result is some(at) {
    trim.has(at) and can_be_filled(order, trim.story, trim.cuts + [at]) and every lower in 0..at {
      not trim.has(lower) or not can_be_filled(order, trim.story, trim.cuts + [lower])
    }
  }

  prove every goal: Trim {
    if goes_on_from(goal, trim.story, trim.cuts) and order.is_filled(goal) {
      is_within_reach(order, trim, goal, 0)
    }
  } by {
    starts_within_reach(order, trim, goal)
  }

  next_cut(order, trim, 0)
}

// Cuts leave the same dog in any order, so the search only goes from nose to tail, and leaves alone
// the tufts before `from`.
fn next_cut(order: Order, trim: Trim, from: Int) -> Int? {
  proved require 0 <= from <= trim.story.size() and not order.is_filled(trim)
  decreases trim.story.size() - from
  claim if result is some(at) {
    trim.has(at) and can_be_filled(order, trim.story, trim.cuts + [at])
  }

  claim every goal: Trim {
    if is_within_reach(order, trim, goal, from) {
      result is some(at) and is_within_reach(order, trim, goal, at)
    }
  }

  for at in from..trim.story.size() {
    invariant every goal: Trim {
      if is_within_reach(order, trim, goal, from) { is_within_reach(order, trim, goal, at) }
    }

    if not trim.has(at) { continue }
    if is_hopeless(order, trim, at) {
      prove every goal: Trim { not is_within_reach(order, trim, goal, at) } by {
        if is_within_reach(order, trim, goal, at) { there_is_hope(order, trim, goal, at) }
      }

      return none
    }

    after = trim.without(at)
    prove every goal: Trim {
      if is_within_reach(order, trim, goal, at) and goal.cuts.has(at) {
        is_within_reach(order, after, goal, at + 1)
      }
    } by {
      stays_within_reach(order, trim, after, goal, at)
    }

    if order.is_filled(after) or next_cut(order, after, at + 1) is not none { return at }
  }

  prove every goal: Trim { not is_within_reach(order, trim, goal, trim.story.size()) } by {
    if is_within_reach(order, trim, goal, trim.story.size()) { has_arrived(order, trim, goal) }
  }

  none
}

// Whether it's plain that no cuts from `from` on can help. Causes come earlier, so such cuts change
// nothing before it. This brings a search down from 70,000 haircuts to a few thousand.
fn is_hopeless(order: Order, trim: Trim, from: Int) -> Bool {
  trim.cuts.size >= order.snips
    or not (trim.has(tail) and trim.has(order.blame.at) and trim.has(order.blame.cause))
    or (order.blame.at < from and not order.meets(:blame, trim))
    or trim.remaining().count(at => at < from or at == tail) > short_tale
}

// The rest shows that the search misses nothing. A goal is any haircut that fills the order.

// Whether the goal's cuts that are still to be made lie from `from` on, with snips enough for them.
spec fn is_within_reach(order: Order, trim: Trim, goal: Trim, from: Int) -> Bool {
  is_on_the_way(trim, goal, from)
    and order.is_filled(goal)
    and trim.cuts.size + goal.cuts.count(at => trim.has(at)) <= order.snips
}

spec fn is_on_the_way(trim: Trim, goal: Trim, from: Int) -> Bool {
  identical(goal.story, trim.story)
    and (every at in trim.cuts { goal.cuts.has(at) })
    and (every at in goal.cuts { at >= from or not trim.has(at) })
}

proof fn starts_within_reach(order: Order, trim: Trim, goal: Trim) {
  require goes_on_from(goal, trim.story, trim.cuts) and order.is_filled(goal)
  claim is_within_reach(order, trim, goal, 0)

  prove goal.cuts[..trim.cuts.size].count(at => trim.has(at)) == 0
}

proof fn stays_within_reach(order: Order, trim: Trim, after: Trim, goal: Trim, at: Int) {
  require is_within_reach(order, trim, goal, at) and goal.cuts.has(at) and trim.has(at)
  require identical(after.story, trim.story) and after.cuts == trim.cuts + [at]
  claim is_within_reach(order, after, goal, at + 1)

  nothing_grows_back(
    trim.story,
    trim.cuts,
    trim.footings,
    after.cuts,
    after.footings,
    trim.story.size(),
  )
}

proof fn stands_alike(trim: Trim, goal: Trim, count: Int) {
  require is_on_the_way(trim, goal, count) and 0 <= count <= trim.story.size()
  claim every at in 0..count { trim.footings[at] == goal.footings[at] }

  if count > 0 { stands_alike(trim, goal, count - 1) }
}

proof fn has_arrived(order: Order, trim: Trim, goal: Trim) {
  require is_within_reach(order, trim, goal, trim.story.size())
  claim order.is_filled(trim)

  stands_alike(trim, goal, trim.story.size())
}

proof fn there_is_hope(order: Order, trim: Trim, goal: Trim, from: Int) {
  require is_within_reach(order, trim, goal, from) and not order.is_filled(trim)
  require 0 <= from <= trim.story.size()
  claim not is_hopeless(order, trim, from)

  nothing_grows_back(
    trim.story,
    trim.cuts,
    trim.footings,
    goal.cuts,
    goal.footings,
    trim.story.size(),
  )
  stands_alike(trim, goal, from)
  pigeonhole(trim.remaining().filter(at => at < from or at == tail), at => at, goal.remaining())
  if is_within_reach(order, trim, goal, trim.story.size()) { has_arrived(order, trim, goal) }
}
