import ./arrow_paths { joins, numbers_in_the_way, points_along }

// An arrow's path depends only on its ends, so this covers any story and any cuts.
test "an arrow between any two tufts stays in the picture, and clear of every other number" {
  for to in 1..=spots.size {
    for from in 1..to {
      path = arc(spots[from - 1], spots[to - 1])
      expect joins(path, from, to)
      expect (from, to, numbers_in_the_way(path, from, to)) == (from, to, [])

      // A long preview may cover the floor, which starts at 526.
      expect points_along(path).all(((x, y)) => 4.0 < x < 896.0 and 4.0 < y < 522.0)
    }
  }
}
