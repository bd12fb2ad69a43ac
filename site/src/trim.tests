import ./samples {
  Position, basket, cat_story, debt, ladder, splinter, storm, stuck, tangled_story,
}

test "each incident starts out leaning on its first cause" {
  trim = Trim(cat_story())
  expect trim.remaining().map(at => trim.cause_of(at)) == [none, storm, none, stuck, ladder, ladder]
}

test "an incident finds another cause, and falls when it has none" {
  var trim = Trim(cat_story())
  expect trim.would_fall(storm) == [storm, stuck]
  trim.clip(storm)
  expect trim.cause_of(ladder) == debt
  expect trim.would_fall(debt) == [debt, ladder, splinter, basket]
  trim.clip(debt)
  expect trim.remaining().is_empty()
}

test "clipping what isn't there does nothing, and nor does undoing nothing" {
  var trim = Trim(cat_story())
  trim.undo()
  trim.clip(storm)
  trim.clip(each(storm, stuck, -1, 6))
  expect trim.cuts == [storm]
}

// The slow way to see whether an incident survives is to search for a way back to an opening.
fn survives(story: Story, clipped: [Int], at: Int) -> Bool {
  causes = story.incidents[at].causes
  not clipped.has(at)
    and (causes.is_empty() or causes.any(cause => survives(story, clipped, cause)))
}

test "cuts agree with a search for a way back, and undo takes back just one" (
  shape: List<List<Position>>,
  picks: List<Position>,
) {
  story =
    tangled_story(shape[..min(shape.size, 8)].map(causes => causes[..min(causes.size, 3)].list()))
  var trim = Trim(story), clipped = List<Int>()
  for pick in picks {
    before = copy trim
    trim.clip(pick)
    clipped.push(pick)
    for at, incident in story.incidents {
      expect trim.has(at) == survives(story, clipped, at)
      favorite = incident.causes.first_where(cause => survives(story, clipped, cause))
      expect trim.cause_of(at) == if trim.has(at) { favorite } else { none }
    }

    if before.has(pick) {
      var undone = copy trim
      undone.undo()
      expect undone == before
    }
  }
}
