// How far chance alone may have moved a pit's shares. It's only a rule of thumb.
import ./finds { Pit, sherds_in }

// A margin is in hundredths of a percentage point, as a share is.
pub const margin_of_one_sherd = 15_000

// The margin of one sherd, over the square root of the pit's total, rounded down.
pub fn margin(pit: Pit) -> Int {
  require pit.total() > 0
  claim result >= 0 and result * result * sherds_in(pit) <= 15_000 * 15_000
  claim (result + 1) * (result + 1) * sherds_in(pit) > 15_000 * 15_000

  (margin_of_one_sherd * margin_of_one_sherd / pit.total()).isqrt()
}
