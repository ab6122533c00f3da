// Where things go on the shelves, in pixels.
import ../rules/finds { Pit, Share, column, whole }
import ../rules/fit

pub const shelf_height = 42

// Even a rare style needs room for its name.
const narrowest_column = whole * 2 / 5

// The part of the width that's left between two columns, where the counts are written.
const gap = 0.025

pub data Column { center: F64, width: F64 }

// All the columns have one scale, so that equal widths mean equal shares.
pub type Chart { pub readonly columns: List<Column>, pixels_per_share: F64 }

pub fn Chart.new(pits: [Pit], style_count: Size, width: F64) -> Chart {
  rooms =
    List.filled_by(style_count, style => Int(max(fit.peak(column(pits, style)), narrowest_column)))
  pixels_per_share = width * (1.0 - gap * F64(style_count)) / F64(max(1, rooms.sum()))
  var columns = List<Column>(), left = 0.0
  for room in rooms {
    column_width = F64(room) * pixels_per_share + width * gap
    columns.push(Column { center: left + column_width / 2.0, width: column_width })
    left += column_width
  }

  Chart { columns, pixels_per_share }
}

pub fn Chart.width_of(self, share: Share) -> F64 { F64(share) * @pixels_per_share }

pub fn shelf_middle(shelf: Int) -> F64 { (F64(shelf) + 0.5) * F64(shelf_height) }

pub fn point(x: F64, y: F64) -> Text { "{x.to_fixed(1)},{y.to_fixed(1)}" }

// A path round one style's column, centered on zero. It goes down the right side and up the left.
pub fn Chart.outline(self, shares: [Share]) -> Text {
  reaches = shares.map(share => @width_of(share) / 2.0)
  (some(top), some(bottom)) = (reaches.first(), reaches.last()) else return ""
  height = F64(reaches.size * shelf_height)
  last = reaches.size - 1

  var path = "M{point(top, 0.0)} V{shelf_middle(0).to_fixed(1)}"
  for shelf in 0..last { path.add(curve(reaches, from: shelf, direction: 1)) }
  path.add(" L{point(bottom, height)} {point(-bottom, height)} V{shelf_middle(last).to_fixed(1)}")
  for shelf in reverse 1..=last { path.add(curve(reaches, from: shelf, direction: -1)) }
  path + " V0 Z"
}

// Goes one shelf down the right side if `direction` is 1, and one up the left if it's -1.
fn curve(reaches: [F64], from: Int, direction: Int) -> Text {
  (to, side) = (from + direction, F64(direction))
  third = side * F64(shelf_height) / 3.0
  leaving = point(side * reaches[from] + slope(reaches, from) / 3.0, shelf_middle(from) + third)
  arriving = point(side * reaches[to] - slope(reaches, to) / 3.0, shelf_middle(to) - third)
  " C{leaving} {arriving} {point(side * reaches[to], shelf_middle(to))}"
}

// With the harmonic mean a curve never overshoots, so it shows no bulge that the counts don't have.
fn slope(reaches: [F64], at: Int) -> F64 {
  if at == 0 or at == reaches.size - 1 { return 0.0 }
  (before, after) = (reaches[at] - reaches[at - 1], reaches[at + 1] - reaches[at])
  if before * after <= 0.0 { 0.0 } else { 2.0 * before * after / (before + after) }
}
