// SVG paths for curly hair, centered on the origin. The same seed always gives the same curls.
import math { tau }
import random

// A ring of uneven scallops.
pub fn outline(radius: F64, seed: Int) -> Text {
  var rng = random.new(seed)
  count = 10 + rng.below(3)
  start = rng.float() * tau
  var path = "M {polar(radius * 0.9, start)}"
  for step in 1..=count {
    wobble = if step == count { 0.0 } else { rng.float() - 0.5 }
    angle = start + (F64(step) + wobble * 0.4) * tau / F64(count)
    bulge = (radius * 0.28).to_fixed(1)
    path.add(" A {bulge} {bulge} 0 0 1 {polar(radius * (0.9 + wobble * 0.12), angle)}")
  }

  path + " Z"
}

// A few loose hooks, which leave the middle clear for the tuft's number.
pub fn curls(radius: F64, seed: Int) -> Text {
  var rng = random.new(seed + 100)
  start = rng.float() * tau
  var path = ""
  for step in 0..6 {
    angle = start + (F64(step) + rng.float() * 0.4) * tau / 6.0
    reach = radius * (0.54 + rng.float() * 0.12)
    path.add("M {polar(reach, angle)} a 6 6 0 0 1 {polar(11.0, angle + 1.2 + rng.float())} ")
  }

  path
}

fn polar(distance: F64, angle: F64) -> Text {
  "{(distance * angle.cos()).to_fixed(1)} {(distance * angle.sin()).to_fixed(1)}"
}
