import test_tabs { open_tab }
import ./groomer { arrow, clip, has_arrows, joins, numbers_in_the_way, points_along, tuft }

with test_tabs

test "arrows lead from an opening to the point, and move with a cut" {
  tab = open_tab("/")
  expect has_arrows(tab, "chain", [(1, 2), (2, 10), (10, 12), (12, 14), (14, 18), (18, 20)])
  tab.hover(tuft(10))
  expect has_arrows(tab, "shifts", [(8, 12), (9, 13)])
  clip(tab, [10, 20])
  expect has_arrows(tab, "chain", [(4, 8), (8, 12), (12, 14), (14, 18)])
  expect has_arrows(tab, "shifts", [])
}

test "the chain's arrows keep clear of the numbers that they pass" {
  tab = open_tab("/?story=goose&cuts=2")
  chain = [(3, 5), (5, 10), (10, 12), (12, 14), (14, 18), (18, 20)]
  expect has_arrows(tab, "chain", chain)
  for (from, to) in chain {
    expect numbers_in_the_way(arrow(tab, "chain", from, to), from, to) == []
  }
}

test "a preview's arrow keeps clear of them right across the dog" {
  tab = open_tab("/?story=ferry")
  tab.hover(tuft(13))
  expect numbers_in_the_way(arrow(tab, "shifts", 5, 16), 5, 16) == []
}

// An arrow's path depends only on its ends, so this covers any story and any cuts.
test "an arrow between any two tufts stays in the picture, and clear of every other number" {
  for to in 1..=spots.size {
    for from in 1..to {
      path = arc(spots[from - 1], spots[to - 1])
      expect joins(path, from, to)
      expect (from, to, numbers_in_the_way(path, from, to)) == (from, to, [])

      // A long preview may cover the floor, which starts at 526.
      expect points_along(path).all(((x, y)) => 4.0 < x < 896.0 and 4.0 < y < 522.0)
    }
  }
}
