// Breaks a row of pottery into fragments.
import math { tau }
import random
import ./chart { point }

const usual_width = 23.0
const usual_height = 27.0

// The outline is centered on zero. `x` is from the row's middle, and `y` is from the shelf.
pub data Sherd { outline: Text, x: F64, y: F64, tilt: F64 }

// The same seed gives the same fragments, so a pit looks the same wherever it's moved.
pub fn row(width: F64, seed: i128) -> List<Sherd> {
  var rng = random.new(seed)
  count = (width / usual_width).round().to_int_clamped(1, 100)
  weights = List.filled_by(count, _ => 0.75 + rng.float() / 2.0)
  var total = 0.0
  for weight in weights { total += weight }

  var sherds = List<Sherd>(), left = -width / 2.0
  for weight in weights {
    across = width * weight / total
    tall = min(usual_height, 5.0 + across * 1.3) * (0.85 + rng.float() * 0.25)
    outline = broken_outline(edit rng, across, tall)
    sherds.push(Sherd {
      outline,
      x: left + across / 2.0,
      y: -tall / 2.0,
      tilt: rng.float() * 24.0 - 12.0,
    })

    left += across
  }

  sherds
}

// A few corners, unevenly spaced round the edge of a box.
fn broken_outline(edit rng: random.Rng, width: F64, height: F64) -> Text {
  corner_count = rng.between(5, 7)
  start = rng.float()
  var corners = List<Text>()
  for corner in 0..corner_count {
    angle = tau * (start + (F64(corner) + rng.float() * 0.55) / F64(corner_count))
    to_edge = 0.5 / max(angle.cos().abs(), angle.sin().abs())
    corners.push(point(angle.cos() * to_edge * width, angle.sin() * to_edge * height))
  }

  "M{corners.join(" ")}Z"
}

expect row(1.0, 7).size == 1
expect row(92.0, 7).size == 4
