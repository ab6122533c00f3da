// How far chance alone may have moved a pit's shares. It's only a rule of thumb.
import ./finds { Pit, exact_share, sherds_in }

// A margin is in hundredths of a percentage point, as a share is.
pub const margin_of_one_sherd = 15_000

// The margin of one sherd, over the square root of the pit's total, rounded down.
pub fn margin(pit: Pit) -> Int {
  require pit.total() > 0
  claim result >= 0 and result * result * sherds_in(pit) <= 15_000 * 15_000
  claim (result + 1) * (result + 1) * sherds_in(pit) > 15_000 * 15_000

  (margin_of_one_sherd * margin_of_one_sherd / pit.total()).isqrt()
}

spec fn distance(a: Pit, b: Pit, style_count: Size) -> Int {
  range_list(0, style_count).sum(style => (exact_share(a, style) - exact_share(b, style)).abs())
}

// Whether their shares differ, in all, by no more than their two margins together.
pub fn are_alike(a: Pit, b: Pit, style_count: Size) -> Bool {
  require a.total() > 0 and b.total() > 0
  claim result == (distance(a, b, style_count) <= margin(a) + margin(b))

  differences = List.filled_by(style_count, style => (Int(a.share(style)) - b.share(style)).abs())
  differences.sum() <= margin(a) + margin(b)
}
