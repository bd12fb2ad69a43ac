// All that one cut would do. It's shown before the cut as a preview, and after it as a report.
import ./slant { Slant }
import ./tale { point_of, tell }
import ./trim { Lean, Trim }

pub data Forecast {
  at: Int,
  // This includes the tuft that's cut.
  falling: List<Int>,
  // The incidents that survive by leaning on another cause.
  shifts: List<Lean>,
  // The tale's new point, if the cut changes it.
  new_point: Slant?,
}

spec fn is_new(lean: Lean, before: Trim, after: Trim) -> Bool {
  after.cause_of(lean.at) == lean.cause and before.cause_of(lean.at) != lean.cause
}

pub fn Forecast.new(trim: Trim, at: Int) -> Forecast {
  spec clipped = trim.without(at)
  claim result.at == at and result.falling == trim.would_fall(at)

  // It names each survivor whose cause would change, with the new cause, and no others.
  claim every lean: Lean { result.shifts.has(lean) == is_new(lean, trim, clipped) }
  claim (result.new_point is none) == (point_of(tell(clipped)) == point_of(tell(trim)))
  claim if result.new_point is some(point) { point == point_of(tell(clipped)) }
  claim never panics

  after = trim.without(at)
  point = point_of(tell(after))
  Forecast {
    at,
    falling: trim.would_fall(at),
    shifts: shifts_between(trim, after),
    new_point: if point == point_of(tell(trim)) { none } else { point },
  }
}

fn shifts_between(before: Trim, after: Trim) -> List<Lean> {
  claim every lean: Lean { result.has(lean) == is_new(lean, before, after) }

  var shifts = List<Lean>()
  for at in 0..after.story.size() {
    invariant every lean: Lean {
      shifts.has(lean) == (lean.at < at and is_new(lean, before, after))
    }

    cause = after.cause_of(at) else continue
    if before.cause_of(at) != cause { shifts.push(Lean { at, cause }) }
  }

  shifts
}

// The tufts that fall without being cut themselves.
pub fn Forecast.dragged_down(self) -> List<Int> {
  claim every other: Int { result.has(other) == (@falling.has(other) and other != @at) }

  @falling.filter(other => other != @at)
}
