part of misfits

spec fn is_sound(worst: Run?, most: Int, pits: [Pit], style_count: Size) -> Bool {
  run = worst else return most == 2 * tolerance
  fits_badly(pits, style_count, run.start, run.length)
    and run.saved == saving(pits, style_count, run.start, run.start + run.length)
    and most == if run.length == 1 { 2 * run.saved } else { run.saved }
}

// No longer run outweighs `most`, and nor does one of this length that starts above `start`.
spec fn is_most_so_far(most: Int, pits: [Pit], style_count: Size, length: Int, start: Int) -> Bool {
  singles = every at in 0..pits.size {
    if length < 1 or length == 1 and at < start {
      2 * saving(pits, style_count, at, at + 1) <= most
    }
  }

  pairs = every at in 0..pits.size - 1 {
    if length < 2 or at < start { saving(pits, style_count, at, at + 2) <= most }
  }

  singles and pairs
}

// If it did no harm, its partner would save all that the two do together.
proof fn does_harm(pits: [Pit], style_count: Size, start: Int, length: Int, at: Int) {
  require fits_badly(pits, style_count, start, length) and start <= at < start + length
  require every one in 0..pits.size {
    saving(pits, style_count, one, one + 1) * length
      <= saving(pits, style_count, start, start + length)
  }

  claim any style in 0..style_count { harm(pits, style, start, start + length, at) > 0 }

  end = start + length
  (from, to) = if at == start { (start + 1, end) } else { (start, at) }
  prove every style in 0..style_count {
    shares = exact_column(pits, style)
    identical(shares[..start] + [shares[at]] + shares[end..], shares[..from] + shares[to..])
  }

  prove every style in 0..style_count {
    harm(pits, style, start, end, at)
      == exact_relief(exact_column(pits, style), start, end)
        - exact_relief(exact_column(pits, style), from, to)
  }

  prove saving(pits, style_count, from, to) < saving(pits, style_count, start, end)
}

proof fn left_out_in_turn(pits: [Pit], first: [Misfit], second: [Misfit]) {
  claim others(others(pits, first), second) == others(pits, first + second)

  if pits.size > 0 { left_out_in_turn(pits[..pits.size - 1], first, second) }
}

proof fn found_next(pits: [Pit], first: [Misfit], second: [Misfit], style_count: Size) {
  require are_found_in_turn(first, pits, style_count)
  require are_to_blame(second, others(pits, first), style_count)
  claim are_found_in_turn(first + second, pits, style_count)

  prove every misfit in second {
    misfit.shared_by == second.size and is_found_among(misfit, others(pits, first), style_count)
  }

  prove every worse in 0..=first.size { identical((first + second)[..worse], first[..worse]) }
  prove identical((first + second)[..first.size], first)
}

proof fn found_once(pits: [Pit], first: [Misfit], second: [Misfit], style_count: Size) {
  require pits.all_distinct(pit => pit.id) and first.all_distinct(misfit => misfit.id)
  require are_to_blame(second, others(pits, first), style_count)
  claim (first + second).all_distinct(misfit => misfit.id)
}
