import ./samples { cat_story, debt, ladder, splinter, storm, stuck, basket }

test "a forecast says what falls, what finds a new cause and how the point changes" {
  expect Forecast(Trim(cat_story()), storm) == Forecast {
    at: storm,
    falling: [storm, stuck],
    shifts: [Lean { at: ladder, cause: debt }],
    new_point: :theft,
  }
}

test "a cut can leave the point as it was" {
  forecast = Forecast(Trim(cat_story()), ladder)
  expect forecast.dragged_down() == [splinter]
  expect forecast.shifts == [Lean { at: basket, cause: stuck }]
  expect forecast.new_point is none
}
