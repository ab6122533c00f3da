part of misfits

spec fn is_sound(worst: Suspect?, most: Int, pits: [Pit], style_count: Size) -> Bool {
  Suspect { span, saved } = worst else return most == 2 * tolerance
  fits_badly(pits, style_count, span)
    and saved == saved_in_all(pits, style_count, span)
    and most == if span.size() == 1 { 2 * saved } else { saved }
}

// No longer span outweighs `most`, and nor does one of this size that starts above `next`.
spec fn is_most_so_far(most: Int, pits: [Pit], style_count: Size, size: Int, next: Int) -> Bool {
  singles = every start in 0..pits.size {
    if size < 1 or size == 1 and start < next {
      2 * saved_in_all(pits, style_count, Span { start, end: start + 1 }) <= most
    }
  }

  pairs = every start in 0..pits.size - 1 {
    if size < 2 or start < next {
      saved_in_all(pits, style_count, Span { start, end: start + 2 }) <= most
    }
  }

  singles and pairs
}

// If it had none, its partner would save all that the two do together.
proof fn has_some_blame(pits: [Pit], style_count: Size, span: Span, row: Int) {
  require fits_badly(pits, style_count, span) and span.has(row)
  require outweighs_each_pit(pits, style_count, span)

  claim any amount in blame_by_style(pits, style_count, span, row) { amount > 0 }

  partner = if row == span.start {
    Span { ..span, start: row + 1 }
  } else {
    Span { ..span, end: row }
  }

  prove every style in 0..style_count {
    shares = exact_column(pits, style)
    identical(
      shares[..span.start] + [shares[row]] + shares[span.end..],
      shares[..partner.start] + shares[partner.end..],
    )
  }

  prove every style in 0..style_count {
    shares = exact_column(pits, style)
    saved_after_partner(shares, span, row)
      == exact_saved_in_column(shares, span) - exact_saved_in_column(shares, partner)
  }

  prove saved_in_all(pits, style_count, partner) < saved_in_all(pits, style_count, span)
  prove any style in 0..style_count {
    saved_after_partner(exact_column(pits, style), span, row) > 0
  }
}

proof fn left_out_in_turn(pits: [Pit], first: [Misfit], second: [Misfit]) {
  claim without_misfits(without_misfits(pits, first), second)
    == without_misfits(pits, first + second)

  if pits.size > 0 { left_out_in_turn(pits[..pits.size - 1], first, second) }
}

proof fn found_next(pits: [Pit], first: [Misfit], second: [Misfit], style_count: Size) {
  require pits.size <= Size.max_items()
  require are_found_in_turn(first, pits, style_count)
  require are_to_blame(second, without_misfits(pits, first), style_count)
  claim are_found_in_turn(first + second, pits, style_count)

  prove every misfit in second { misfit.shared_by == second.size }
  prove every to in 0..=first.size {
    every from in 0..=to { identical((first + second)[from..to], first[from..to]) }
  }

  prove identical((first + second)[..first.size], first)
  prove identical((first + second)[first.size..first.size + second.size], second)
}

proof fn found_once(pits: [Pit], first: [Misfit], second: [Misfit], style_count: Size) {
  require pits.size <= Size.max_items()
  require pits.all_distinct(pit => pit.id) and first.all_distinct(misfit => misfit.id)
  require are_to_blame(second, without_misfits(pits, first), style_count)
  claim (first + second).all_distinct(misfit => misfit.id)
}
