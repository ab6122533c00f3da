// How nearly an order of pits makes every style a spindle.
//
// Walk along one style's column, starting from nothing, and add up every rise. A spindle climbs to
// its peak once, so its climb equals its peak. Any other shape has to climb some of the way again.
import ./finds { Pit, Share, column, exact_column }

part proofs/fit

// A fit is in tenths of a percent.
pub const perfect = 1000

pub fn percent(tenths: Int) -> Text { "{tenths / 10}.{tenths % 10}%" }

spec fn is_spindle(shares: [Share], widest: Int) -> Bool {
  every i in 1..shares.size {
    if i <= widest { shares[i - 1] <= shares[i] } else { shares[i - 1] >= shares[i] }
  }
}

// Whether the style fades and comes back.
spec fn has_dip(shares: [Int]) -> Bool {
  any k in 0..shares.size {
    any j in 0..k {
      any i in 0..j { shares[i] > shares[j] and shares[j] < shares[k] }
    }
  }
}

// Every rise along a column, starting from nothing.
spec fn rises(shares: [Int]) -> Int {
  last = shares.last() else return 0
  above = shares[..shares.size - 1]
  rises(above) + max(0, last - (above.last() else 0))
}

spec fn highest(shares: [Int]) -> Int {
  claim result >= 0 and every share in shares { share <= result }
  claim result == 0 or any share in shares { share == result }

  last = shares.last() else return 0
  max(highest(shares[..shares.size - 1]), last)
}

pub spec fn exact_needless_climb(shares: [Int]) -> Int { rises(shares) - highest(shares) }

pub spec fn all_rises(pits: [Pit], style_count: Int) -> Int {
  range_list(0, style_count).sum(style => rises(exact_column(pits, style)))
}

spec fn all_peaks(pits: [Pit], style_count: Int) -> Int {
  range_list(0, style_count).sum(style => highest(exact_column(pits, style)))
}

pub spec fn exact_score(pits: [Pit], style_count: Int) -> Int {
  climbs = all_rises(pits, style_count)
  if climbs == 0 { perfect } else { all_peaks(pits, style_count) * perfect / climbs }
}

pub fn climb(shares: [Share]) -> Int {
  claim result == rises(shares)

  // A spindle costs only its peak, and nothing costs less than that.
  claim every widest in 0..shares.size {
    if is_spindle(shares, widest) { result == shares[widest] }
  }

  claim result >= 0 and every share in shares { result >= share }

  // A style that fades and comes back always pays for the dip.
  claim every k in 0..shares.size {
    every j in 0..k {
      every i in 0..j { result >= shares[i] - shares[j] + shares[k] }
    }
  }

  var total = 0, previous = 0
  for share in shares {
    total += max(0, share - previous)
    previous = share
  }

  total
}

pub fn peak(shares: [Share]) -> Share {
  claim result == highest(shares)

  shares.max() else 0
}

// The climbing that a spindle wouldn't have needed.
pub fn needless_climb(shares: [Share]) -> Int {
  claim result == exact_needless_climb(shares)

  climb(shares) - peak(shares)
}

// The peaks are the same in every order, so the order with less climbing has the better fit.
pub fn total_climb(pits: [Pit], style_count: Size) -> Int {
  claim result == all_rises(pits, style_count)

  List.filled_by(style_count, style => climb(column(pits, style))).sum()
}

fn total_peak(pits: [Pit], style_count: Size) -> Int {
  claim result == all_peaks(pits, style_count)

  List.filled_by(style_count, style => Int(peak(column(pits, style)))).sum()
}

// How much of the climbing was needed to reach the peaks, rounded down.
pub fn score(pits: [Pit], style_count: Size) -> Int {
  claim result == exact_score(pits, style_count)

  // It reaches 100% just when no style fades and comes back, however slightly.
  claim 0 <= result <= perfect
  claim (result < perfect) == any style in 0..style_count { has_dip(exact_column(pits, style)) }

  climbed = total_climb(pits, style_count)
  proof climbs_cover_peaks(pits, style_count)
  if climbed == 0 { perfect } else { total_peak(pits, style_count) * perfect / climbed }
}

pub proof fn less_climb_scores_no_worse(better: [Pit], worse: [Pit], style_count: Size) {
  require is_permutation(better, worse)
  require all_rises(better, style_count) < all_rises(worse, style_count)
  claim exact_score(better, style_count) >= exact_score(worse, style_count)

  same_peaks(better, worse, style_count)
  climbs_cover_peaks(better, style_count)
}
