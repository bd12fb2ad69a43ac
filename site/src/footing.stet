// What holds each incident up, once some have been clipped.
import ./story { Incident, Story }

pub type Footing = gone | opening | leaning(cause: Int)

pub fn stands(footings: [Footing], at: Int) -> Bool {
  0 <= at < footings.size and footings[at] != :gone
}

// An incident is gone only if it was clipped, or if every one of its causes is gone. Otherwise it's
// an opening circumstance, or it leans on a cause of its own that comes earlier and still stands,
// and is the first such in the owner's order.
pub spec fn is_fair(incident: Incident, at: Int, cuts: [Int], footings: [Footing]) -> Bool {
  match footings[at] {
    :gone => cuts.has(at)
      or (not incident.is_opening()
        and every cause in incident.causes { not stands(footings, cause) })
    :opening => not cuts.has(at) and incident.is_opening()
    :leaning(cause) => not cuts.has(at)
      and cause < at
      and incident.causes.has(cause)
      and stands(footings, cause)
      and incident.causes.first_where(it => stands(footings, it)) == cause
  }
}

pub spec fn is_settled(story: Story, cuts: [Int], footings: [Footing]) -> Bool {
  footings.size == story.size()
    and every at, incident in story.incidents { is_fair(incident, at, cuts, footings) }
}

// Causes come earlier, so one pass from the start decides everything.
pub fn settle(story: Story, cuts: [Int]) -> List<Footing> {
  claim is_settled(story, cuts, result)

  var footings = List<Footing>()
  for at, incident in story.incidents {
    footings.push(if cuts.has(at) { :gone } else { find_footing(incident, footings) })
  }

  footings
}

fn find_footing(incident: Incident, earlier: [Footing]) -> Footing {
  if incident.is_opening() { return :opening }
  :leaning(incident.causes.first_where(cause => stands(earlier, cause)) else return :gone)
}

// Among the first `count` incidents, one that's gone stays gone when more are clipped.
pub proof fn nothing_grows_back(
  story: Story,
  cuts: [Int],
  before: [Footing],
  more_cuts: [Int],
  after: [Footing],
  count: Int,
) {
  require is_settled(story, cuts, before) and is_settled(story, more_cuts, after)
  require every cut in cuts { more_cuts.has(cut) }
  require 0 <= count <= story.size()
  claim every at in 0..count {
    if stands(after, at) { stands(before, at) }
  }

  if count > 0 {
    nothing_grows_back(story, cuts, before, more_cuts, after, count - 1)
  }
}

// The cuts leave only one way for the first `count` incidents to stand.
pub proof fn settles_one_way(
  story: Story,
  cuts: [Int],
  one: [Footing],
  other: [Footing],
  count: Int,
) {
  require is_settled(story, cuts, one) and is_settled(story, cuts, other)
  require 0 <= count <= story.size()
  claim every at in 0..count { one[at] == other[at] }

  if count > 0 { settles_one_way(story, cuts, one, other, count - 1) }
}
