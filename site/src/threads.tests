import test_tabs { open_tab }
import ./groomer { clip, has_arrows, tuft }

with test_tabs

test "arrows lead from an opening to the point, and move with a cut" {
  tab = open_tab("/")
  expect has_arrows(tab, "chain", [(1, 2), (2, 10), (10, 12), (12, 14), (14, 18), (18, 20)])
  tab.hover(tuft(10))
  expect has_arrows(tab, "shifts", [(8, 12), (9, 13)])
  clip(tab, [10, 20])
  expect has_arrows(tab, "chain", [(4, 8), (8, 12), (12, 14), (14, 18)])
  expect has_arrows(tab, "shifts", [])
}
