// A story partway through its haircut. Other files can change one only by `clip` and `undo`.
import ./footing { Footing, is_settled, nothing_grows_back, settle, stands }
import ./story { Story }

pub type Trim {
  pub readonly story: Story,
  // The incidents that were clipped, in the order that it was done.
  pub readonly cuts: List<Int>,
  pub readonly footings: List<Footing>,
}
  claim is_settled(@story, @cuts, @footings)

// An incident, and the cause that holds it up.
pub data Lean { key at: Int, cause: Int }

pub fn Trim.new(take story: Story) -> Trim {
  claim result.cuts.is_empty() and identical(result.story, story)

  Trim { footings: settle(story, []), story, cuts: [] }
}

pub fn Trim.has(self, at: Int) -> Bool { stands(@footings, at) }

// The incidents that still stand, in the story's order.
pub fn Trim.remaining(self) -> List<Int> {
  claim every at: Int { result.has(at) == @has(at) }
  claim every place in 1..result.size { result[place - 1] < result[place] }

  var found = List<Int>()
  for at in 0..@footings.size {
    if @has(at) { found.push(at) }
  }

  found
}

pub fn Trim.cause_of(self, at: Int) -> Int? {
  claim (result is none) == (not @has(at) or @story.incidents[at].is_opening())
  claim if result is some(cause) {
    cause < at and @has(cause) and @story.incidents[at].causes.has(cause)
  }

  claim if @has(at) {
    result == @story.incidents[at].causes.first_where(cause => @has(cause))
  }

  if @footings.get(at) is some(:leaning(cause)) { cause } else { none }
}

// The chain of causes behind an incident, from there back to an opening circumstance.
pub fn Trim.chain_behind(self, last: Int) -> List<Lean> {
  claim every lean in result { @cause_of(lean.at) == lean.cause }

  // It has no gaps, and doesn't stop short.
  claim result.first()?.at == if @cause_of(last) is none { none } else { some(last) }
  claim every place in 1..result.size { result[place].at == result[place - 1].cause }
  claim if result.last() is some(lean) { @story.incidents[lean.cause].is_opening() }

  var chain = List<Lean>(), at = last
  while @cause_of(at) is some(cause) {
    invariant (chain.first()?.at else at) == last

    chain.push(Lean { at, cause })
    at = cause
  }

  chain
}

// The preview: the incident at `at`, and all that would fall with it.
pub fn Trim.would_fall(self, at: Int) -> List<Int> {
  claim every other in result { @has(other) }
  claim result.has(at) == @has(at)
  claim never panics

  if not @has(at) { return [] }
  after = settle(@story, @cuts + [at])
  @remaining().filter(other => not stands(after, other))
}

// Clipping an incident that's already gone does nothing.
pub fn Trim.clip(edit self, at: Int) {
  // What goes is exactly what the preview named, and nothing comes back.
  claim every other: Int {
    @has(other) == (old @has(other) and not (old self).would_fall(at).has(other))
  }

  claim not @has(at)
  claim identical(@story, old @story)
  claim @cuts == if old @has(at) { old @cuts + [at] } else { old @cuts }

  if not @has(at) { return }
  cuts = @cuts + [at]
  footings = settle(@story, cuts)
  proof nothing_grows_back(@story, @cuts, @footings, cuts, footings, @story.size())
  @cuts = cuts
  @footings = footings
}

// The haircut as `clip` would leave it.
pub fn Trim.without(self, at: Int) -> Trim {
  claim never panics

  var after = copy self
  after.clip(at)
  after
}

pub fn Trim.undo(edit self) {
  claim identical(@story, old @story)
  claim @cuts == (old @cuts)[..max(old @cuts.size - 1, 0)]

  _ = @cuts.pop()
  @footings = settle(@story, @cuts)
}

// The brief's first rule, stated apart from the way that the code keeps it.
pub proof fn nothing_is_left_unexplained(trim: Trim, at: Int) {
  require trim.has(at)
  claim trim.story.incidents[at].is_opening()
    or any cause in trim.story.incidents[at].causes { cause < at and trim.has(cause) }
}

// A dog that hasn't been clipped has every tuft.
pub proof fn all_stand_at_first(trim: Trim, count: Int) {
  require trim.cuts.is_empty() and 0 <= count <= trim.story.size()
  claim every at in 0..count { trim.has(at) }

  if count > 0 { all_stand_at_first(trim, count - 1) }
}
