part of fit

// Reordering the pits leaves each style's peak as it was.
proof fn same_peaks(a: [Pit], b: [Pit], style_count: Size) {
  require is_permutation(a, b)
  claim all_peaks(a, style_count) == all_peaks(b, style_count)

  prove every style in 0..style_count {
    highest(exact_column(a, style)) == highest(exact_column(b, style))
  } by {
    prove is_permutation(exact_column(a, style), exact_column(b, style))
  }
}

proof fn climbs_cover_peaks(pits: [Pit], style_count: Size) {
  claim 0 <= all_peaks(pits, style_count) <= all_rises(pits, style_count)
  claim (all_peaks(pits, style_count) < all_rises(pits, style_count))
    == any style in 0..style_count { has_dip(exact_column(pits, style)) }

  if style_count > 0 {
    climbs_cover_peaks(pits, style_count - 1)
    climb_covers_peak(exact_column(pits, style_count - 1))
  }
}

proof fn climb_covers_peak(shares: [Int]) {
  require every share in shares { share >= 0 }
  claim rises(shares) >= highest(shares)
  claim has_dip(shares) == (rises(shares) > highest(shares))

  if shares.size > 0 { climb_covers_peak(shares[..shares.size - 1]) }
}
