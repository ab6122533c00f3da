part of misfits

spec fn is_sound(worst: List<Misfit>?, most: Int, pits: [Pit], style_count: Size) -> Bool {
  loose = worst else return most == 2 * tolerance
  most > 2 * tolerance and are_to_blame(loose, pits, style_count)
}

// No longer run fits badly, and nor does one of this length that starts above `start`.
spec fn is_snug_so_far(pits: [Pit], style_count: Size, length: Int, start: Int) -> Bool {
  (every at in 0..start { not fits_badly(pits, style_count, at, length) })
    and every longer in length + 1..3 {
      every at in 0..pits.size { not fits_badly(pits, style_count, at, longer) }
    }
}

proof fn left_out_in_turn(pits: [Pit], first: [Misfit], second: [Misfit]) {
  claim others(others(pits, first), second) == others(pits, first + second)

  if pits.size > 0 { left_out_in_turn(pits[..pits.size - 1], first, second) }
}

proof fn found_next(pits: [Pit], first: [Misfit], second: [Misfit], style_count: Size) {
  require are_found_in_turn(first, pits, style_count)
  require are_to_blame(second, others(pits, first), style_count)
  claim are_found_in_turn(first + second, pits, style_count)

  prove every misfit in second {
    misfit.shared_by == second.size and is_found_among(misfit, others(pits, first), style_count)
  }

  prove every worse in 0..=first.size { identical((first + second)[..worse], first[..worse]) }
  prove identical((first + second)[..first.size], first)
}

proof fn found_once(pits: [Pit], first: [Misfit], second: [Misfit], style_count: Size) {
  require pits.all_distinct(pit => pit.id) and first.all_distinct(misfit => misfit.id)
  require are_to_blame(second, others(pits, first), style_count)
  claim (first + second).all_distinct(misfit => misfit.id)
}
