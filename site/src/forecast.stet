// All that one cut would do. It's shown before the cut as a preview, and after it as a report.
import ./slant { Slant }
import ./tale { point_of, tell }
import ./trim { Lean, Trim }

pub data Forecast {
  at: Int,
  // This includes the tuft that's cut.
  falling: List<Int>,
  // The incidents that survive by leaning on another cause.
  shifts: List<Lean>,
  // The tale's new point, if the cut changes it.
  new_point: Slant?,
}

pub fn Forecast.new(trim: Trim, at: Int) -> Forecast {
  claim result.at == at and result.falling == trim.would_fall(at)

  var after = copy trim
  after.clip(at)
  point = point_of(tell(after))
  Forecast {
    at,
    falling: trim.would_fall(at),
    shifts: shifts_between(trim, after),
    new_point: if point == point_of(tell(trim)) { none } else { point },
  }
}

fn shifts_between(before: Trim, after: Trim) -> List<Lean> {
  var shifts = List<Lean>()
  for at in after.remaining() {
    cause = after.cause_of(at) else continue
    if before.cause_of(at) != cause { shifts.push(Lean { at, cause }) }
  }

  shifts
}

// The tufts that fall without being cut themselves.
pub fn Forecast.dragged_down(self) -> List<Int> { @falling.filter(other => other != @at) }
