// Finds the pits that spoil the spindles.
import ./finds { Pit, PitId, Share, column, whole }
import ./fit

// Chance alone seldom makes a fair-sized pit add more wobble than this.
pub const tolerance = whole / 10

// `style` is the one that the pit spoils most.
pub data Misfit { key id: PitId, strain: Int, style: Int }

// Lists the worst first. Each is left out before the next is looked for, so that a pit isn't blamed
// for lying beside a bad one.
pub fn find(shelved: [Pit], style_count: Size) -> List<Misfit> {
  var found = List<Misfit>(), remaining: List<Pit> = shelved
  while worst_of(remaining, style_count) is some(worst) {
    remaining.retain(pit => not worst.any(misfit => misfit.id == pit.id))
    found.append(worst)
  }

  found
}

// The pit whose removal would take away the most wobble, if that's over the tolerance. Two bad pits
// can hide each other, so neighbors are tried in pairs too, and share the blame.
fn worst_of(pits: [Pit], style_count: Size) -> List<Misfit>? {
  columns = List.filled_by(style_count, style => column(pits, style))
  var worst: List<Misfit>? = none, most = 2 * tolerance
  for length in [2, 1] {
    for start in 0..=pits.size - length {
      strains = columns.map(shares => relief(shares, start, start + length))
      saved = strains.sum()

      // Halving what a pair saves would round it down, so a single pit's is doubled instead.
      weight = if length == 1 { 2 * saved } else { saved }
      if weight <= most { continue }
      strain = saved / length
      style = try strains.find(try strains.max())
      worst = pits[start..start + length].map(pit => Misfit { id: pit.id, strain, style })
      most = weight
    }
  }

  worst
}

// How much less a column would wobble without the shares from `start` up to `end`.
fn relief(shares: [Share], start: Int, end: Int) -> Int {
  fit.wobble(shares) - fit.wobble(shares[..start] + shares[end..])
}
