import ./customers/goose { mrs_pargeter }

// The verdict on the goose's story, with only these tufts left. They're numbered from 1.
fn verdict_on(kept: [Int]) -> Verdict {
  customer = mrs_pargeter()
  var trim = Trim(customer.story)
  for at in 0..=tail {
    if not kept.has(at + 1) { trim.clip(at) }
  }

  expect trim.remaining().map(at => at + 1) == kept
  Verdict(customer, trim)
}

test "eight tufts and a punchline win a rosette, and nine don't" {
  verdict = verdict_on([1, 2, 3, 10, 12, 14, 18, 20])
  expect verdict.point == :rescue and verdict.opinion.size == 1 and verdict.wins_rosette
  expect not verdict_on([1, 2, 3, 4, 10, 12, 14, 18, 20]).wins_rosette
}

test "a tale with no punchline has a point, but no rosette" {
  verdict = verdict_on([3, 5])
  expect verdict.title == "The Pargeter Job" and not verdict.wins_rosette
  expect verdict.opinion[1].starts_with("It does stop rather than end.")
}

test "she notices the commonest of the other slants" {
  verdict = verdict_on([1, 2, 4, 5, 15, 16, 20])
  expect verdict.point == :courtship
  expect verdict.opinion[1].starts_with("I did hear a rescue in there too")
  expect verdict_on([1, 2, 4, 5, 12, 15, 16, 20]).opinion[1].starts_with("I did hear a theft")
}

test "she has an opinion of small talk, and of silence" {
  expect verdict_on([1, 3, 15]).title == "Local Conditions"
  expect verdict_on([]).title == "A Minute's Silence"
}
