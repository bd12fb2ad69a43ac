import ./samples { Position, cat_story }

test "a haircut reads back as it was written" (cuts: List<Position>) {
  var trim = Trim(cat_story())
  for at in cuts { trim.clip(at) }

  expect read_cuts(cat_story(), write_cuts(trim)) == trim
}

test "cuts that make no sense are skipped" {
  expect read_cuts(cat_story(), "x-0-5--5-7-99999999999999999999-1-2").cuts == [4, 0]
}
