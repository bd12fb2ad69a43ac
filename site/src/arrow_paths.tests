// Helpers that read an arrow's path, and say where it goes. Tufts go by the numbers that they wear.
import test_tabs { BrowserTab, css }
import ./coat { spots }

// Whether these are all the group's arrows, each drawn from beside one tuft to beside the other.
pub fn has_arrows(tab: BrowserTab, group: Str, arrows: [(Int, Int)]) -> Bool {
  tab.count(css(".{group} .thread")) == arrows.size
    and arrows.all(((from, to)) => joins(arrow(tab, group, from, to), from, to))
}

// The SVG path of an arrow on the page.
pub fn arrow(tab: BrowserTab, group: Str, from: Int, to: Int) -> Text {
  line = css(".{group} [data-from='{from}'][data-to='{to}'] .thread-line")
  tab.attribute(line, "d") else panic("an arrow has a path")
}

pub fn joins(path: Str, from: Int, to: Int) -> Bool {
  is_beside(from, point_along(path, 0.0)) and is_beside(to, point_along(path, 1.0))
}

fn is_beside(number: Int, point: (F64, F64)) -> Bool {
  (spots[number - 1].x - point.0).abs() < 24.0 and (spots[number - 1].y - point.1).abs() < 24.0
}

// The numbers that an arrow touches or grazes on its way, whether or not their tufts are standing.
// A phone's two digits reach 24 from the middle of their tuft, and an arrow is 4 to each side.
pub fn numbers_in_the_way(path: Str, from: Int, to: Int) -> List<Int> {
  points = points_along(path)
  List.filled_by(spots.size, at => at + 1).filter(number => {
    spot = spots[number - 1]
    number != from
      and number != to
      and points.any(((x, y)) => (x - spot.x).hypot(y - spot.y) < 28.0)
  })
}

pub fn points_along(path: Str) -> List<(F64, F64)> {
  List.filled_by(301, step => point_along(path, F64(step) / 300.0))
}

// The path has to be a single Bézier curve, which leaves no room for a break.
fn point_along(path: Str, share: F64) -> (F64, F64) {
  words = path.words().list()
  expect words.filter(word => word.to_float() is none).join("") is "MQ" | "MC"
  var points = words.filter_map(word => word.to_float()).chunks(2).map(it => (it[0], it[1]))
  while points.size > 1 {
    points = List.filled_by(points.size - 1, at => {
      ((x, y), (next_x, next_y)) = (points[at], points[at + 1])
      (x + (next_x - x) * share, y + (next_y - y) * share)
    })
  }

  points[0]
}
