// How nearly an order of pits makes every style a spindle.
//
// Walk along one style's column, starting from nothing, and add up every rise. A spindle climbs to
// its peak once, so its climb equals its peak. Any other shape has to climb some of the way again.
import ./finds { Pit, Share, column }

// A fit is in tenths of a percent.
pub const perfect = 1000

spec fn is_spindle(shares: [Share], widest: Int) -> Bool {
  every i in 1..shares.size {
    if i <= widest { shares[i - 1] <= shares[i] } else { shares[i - 1] >= shares[i] }
  }
}

pub fn climb(shares: [Share]) -> Int {
  // A spindle costs only its peak, and nothing costs less than that.
  claim every widest in 0..shares.size {
    if is_spindle(shares, widest) { result == shares[widest] }
  }

  claim result >= 0 and every share in shares { result >= share }

  // A style that fades and comes back always pays for the dip.
  claim every k in 0..shares.size {
    every j in 0..k {
      every i in 0..j { result >= shares[i] - shares[j] + shares[k] }
    }
  }

  var total = 0, previous = 0
  for share in shares {
    total += max(0, share - previous)
    previous = share
  }

  total
}

pub fn peak(shares: [Share]) -> Share { shares.max() else 0 }

// The climbing that a spindle wouldn't have needed.
pub fn wobble(shares: [Share]) -> Int { climb(shares) - peak(shares) }

// The peaks are the same in every order, so the order with less climbing has the better fit.
pub fn total_climb(pits: [Pit], style_count: Size) -> Int {
  List.filled_by(style_count, style => climb(column(pits, style))).sum()
}

fn total_peak(pits: [Pit], style_count: Size) -> Int {
  List.filled_by(style_count, style => Int(peak(column(pits, style)))).sum()
}

// How much of the climbing was needed to reach the peaks, rounded down.
pub fn score(pits: [Pit], style_count: Size) -> Int {
  climbed = total_climb(pits, style_count)
  if climbed == 0 { perfect } else { total_peak(pits, style_count) * perfect / climbed }
}

pub proof fn less_climb_scores_no_worse(better: [Pit], worse: [Pit], style_count: Size) {
  require is_permutation(better, worse)
  require total_climb(better, style_count) < total_climb(worse, style_count)
  claim if score(better, style_count) returns high and score(worse, style_count) returns low {
    high >= low
  }

  if total_peak(better, style_count) returns a and total_peak(worse, style_count) returns b {
    prove every style in 0..style_count {
      peak(column(better, style)) == peak(column(worse, style))
    } by {
      same_peak(better, worse, style)
    }

    prove a == b
  }
}

// Reordering the pits leaves each style's peak as it was.
proof fn same_peak(a: [Pit], b: [Pit], style: Int) {
  require is_permutation(a, b)
  claim if column(a, style) returns first and column(b, style) returns second {
    peak(first) == peak(second)
  }
}
