// The way that an arrow takes from one tuft to another, over the wool and between the numbers. It
// steers round fallen tufts' places too, so that a cut elsewhere never moves it.
import ./coat { Spot, spots }

// From the middle of a number: an arrow stops short of its own two, and passes wide of the others.
const end_gap = 23.0
const clearance = 30.0

const bend_step = 0.05
const most_bend_steps = 40

data Point { x: F64, y: F64 }

// A cubic Bézier curve.
data Curve { start: Point, start_handle: Point, end_handle: Point, end: Point }

// Returns an SVG path. A falling arc bows upward and a rising one downward, which keeps the long
// ones clear of the coat. If a number is in the way, its two halves are bent as little as will do.
pub fn arc(from: Spot, to: Spot) -> Text {
  bend = if to.y < from.y { -0.25 } else { 0.3 }
  others = spots.filter(spot => spot != from and spot != to)
  for steps in 0..=most_bend_steps {
    for first in -steps..=steps {
      rest = steps - first.abs()
      for second in [rest, -rest] {
        curve = bent(from, to, bend + F64(first) * bend_step, bend + F64(second) * bend_step)
        if curve.is_clear_of(others) { return curve.path() }
      }
    }
  }

  panic("the numbers leave a way between any two tufts")
}

fn bent(from: Spot, to: Spot, first_bend: F64, second_bend: F64) -> Curve {
  (start, start_handle) = arm(from, bow(from, to, first_bend))
  (end, end_handle) = arm(to, bow(from, to, second_bend))
  Curve { start, start_handle, end_handle, end }
}

// The point that's off to one side of halfway, by `bend` times the distance between the tufts.
fn bow(from: Spot, to: Spot, bend: F64) -> Point {
  Point {
    x: (from.x + to.x) / 2.0 + (to.y - from.y) * bend,
    y: (from.y + to.y) / 2.0 - (to.x - from.x) * bend,
  }
}

// An end of the curve, beside its tuft's number, and the handle that pulls it toward `aim`.
fn arm(spot: Spot, aim: Point) -> (Point, Point) {
  middle = Point { x: spot.x, y: spot.y }
  end = middle.toward(aim, end_gap / aim.distance_to(spot))
  (end, end.toward(aim, 2.0 / 3.0))
}

fn Curve.is_clear_of(self, others: [Spot]) -> Bool {
  for step in 0..=60 {
    point = @point_at(F64(step) / 60.0)
    if others.any(spot => point.distance_to(spot) < clearance) { return false }
  }

  true
}

fn Curve.point_at(self, share: F64) -> Point {
  middle = @start_handle.toward(@end_handle, share)
  early = @start.toward(@start_handle, share).toward(middle, share)
  late = middle.toward(@end_handle.toward(@end, share), share)
  early.toward(late, share)
}

fn Curve.path(self) -> Text {
  "M {@start.text()} C {@start_handle.text()} {@end_handle.text()} {@end.text()}"
}

fn Point.toward(self, other: Point, share: F64) -> Point {
  Point { x: @x + (other.x - @x) * share, y: @y + (other.y - @y) * share }
}

fn Point.distance_to(self, spot: Spot) -> F64 { (spot.x - @x).hypot(spot.y - @y) }

fn Point.text(self) -> Text { "{@x.to_fixed(1)} {@y.to_fixed(1)}" }
