import test_tabs { BrowserTab, css, open_tab }
import ./groomer { clip, tuft }

with test_tabs

// Whether these are all the group's arrows, each drawn from beside one tuft to beside the other.
fn has_arrows(tab: BrowserTab, group: Str, arrows: [(Int, Int)]) -> Bool {
  tab.count(css(".{group} .thread")) == arrows.size and arrows.all(((from, to)) => {
    line = css(".{group} [data-from='{from}'][data-to='{to}'] .thread-line")
    numbers = (tab.attribute(line, "d") else "").words().list().filter_map(word => word.to_float())
    is_beside(from, numbers[0], numbers[1]) and is_beside(to, numbers[4], numbers[5])
  })
}

fn is_beside(number: Int, x: F64, y: F64) -> Bool {
  (spots[number - 1].x - x).abs() < 24.0 and (spots[number - 1].y - y).abs() < 24.0
}

test "arrows lead from an opening to the point, and move with a cut" {
  tab = open_tab("/")
  expect has_arrows(tab, "chain", [(1, 2), (2, 10), (10, 12), (12, 14), (14, 18), (18, 20)])
  tab.hover(tuft(10))
  expect has_arrows(tab, "shifts", [(8, 12), (9, 13)])
  clip(tab, [10, 20])
  expect has_arrows(tab, "chain", [(4, 8), (8, 12), (12, 14), (14, 18)])
  expect has_arrows(tab, "shifts", [])
}
