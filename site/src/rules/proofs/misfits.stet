part of misfits

spec fn is_sound(worst: List<Misfit>?, most: Int, pits: [Pit], style_count: Size) -> Bool {
  loose = worst else return most == 2 * tolerance
  most > 2 * tolerance and are_to_blame(loose, pits, style_count)
}

// No longer run fits badly, and nor does one of this length that starts above `start`.
spec fn is_snug_so_far(pits: [Pit], style_count: Size, length: Int, start: Int) -> Bool {
  (every at in 0..start { not fits_badly(pits, style_count, at, length) })
    and every longer in length + 1..3 {
      every at in 0..pits.size { not fits_badly(pits, style_count, at, longer) }
    }
}

proof fn left_out_in_turn(pits: [Pit], first: [Misfit], second: [Misfit]) {
  claim others(others(pits, first), second) == others(pits, first + second)

  if pits.size > 0 { left_out_in_turn(pits[..pits.size - 1], first, second) }
}
