// How far chance alone may have moved a pit's shares. It's only a rule of thumb.
import ./finds { Pit, exact_share, sherds_in }

// A margin is in hundredths of a percentage point, as a share is.
pub const margin_of_one_sherd = 15_000

// The margin of one sherd, over the square root of the pit's total, rounded down.
pub fn margin(pit: Pit) -> Int {
  require pit.total() > 0
  claim result >= 0 and result * result * sherds_in(pit) <= 15_000 * 15_000
  claim (result + 1) * (result + 1) * sherds_in(pit) > 15_000 * 15_000

  (margin_of_one_sherd * margin_of_one_sherd / pit.total()).isqrt()
}

spec fn distance(a: Pit, b: Pit, style_count: Size) -> Int {
  range_list(0, style_count).sum(style => (exact_share(a, style) - exact_share(b, style)).abs())
}

// Their shares differ, in all, by no more than their two margins together.
pub spec fn is_alike(a: Pit, b: Pit, style_count: Size) -> Bool {
  a.total() > 0 and b.total() > 0 and distance(a, b, style_count) <= margin(a) + margin(b)
}

pub fn are_alike(a: Pit, b: Pit, style_count: Size) -> Bool {
  require a.total() > 0 and b.total() > 0
  claim result == is_alike(a, b, style_count)

  differences = List.filled_by(style_count, style => (Int(a.share(style)) - b.share(style)).abs())
  differences.sum() <= margin(a) + margin(b)
}

pub proof fn alike_either_way(a: Pit, b: Pit, style_count: Size) {
  claim is_alike(a, b, style_count) == is_alike(b, a, style_count)

  same_distance(a, b, style_count)
}

proof fn same_distance(a: Pit, b: Pit, style_count: Size) {
  claim distance(a, b, style_count) == distance(b, a, style_count)

  if style_count > 0 { same_distance(a, b, style_count - 1) }
}
