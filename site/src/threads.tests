import test_tabs { open_tab }
import ./arrow_paths { arrow, has_arrows, numbers_in_the_way }
import ./groomer { clip, tuft }

with test_tabs

test "arrows lead from an opening to the point, and move with a cut" {
  tab = open_tab("/")
  expect has_arrows(tab, "chain", [(1, 2), (2, 10), (10, 12), (12, 14), (14, 18), (18, 20)])
  tab.hover(tuft(10))
  expect has_arrows(tab, "shifts", [(8, 12), (9, 13)])
  clip(tab, [10, 20])
  expect has_arrows(tab, "chain", [(4, 8), (8, 12), (12, 14), (14, 18)])
  expect has_arrows(tab, "shifts", [])
}

test "the chain's arrows keep clear of the numbers that they pass" {
  tab = open_tab("/?story=goose&cuts=2")
  chain = [(3, 5), (5, 10), (10, 12), (12, 14), (14, 18), (18, 20)]
  expect has_arrows(tab, "chain", chain)
  for (from, to) in chain {
    expect numbers_in_the_way(arrow(tab, "chain", from, to), from, to) == []
  }
}

test "a preview's arrow keeps clear of them right across the dog" {
  tab = open_tab("/?story=ferry")
  tab.hover(tuft(13))
  expect numbers_in_the_way(arrow(tab, "shifts", 5, 16), 5, 16) == []
}
