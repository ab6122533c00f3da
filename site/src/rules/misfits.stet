// Finds the pits that spoil the spindles, and judges whether chance could be to blame.
import ./finds { Pit, PitId, Share, column, exact_column, whole }
import ./fit
import ./margins { margin }

part proofs/misfits

// Chance alone seldom makes a fair-sized pit add more wobble than this.
pub const tolerance = whole / 10

pub data Misfit {
  key id: PitId,
  // Two neighbors each have all that they saved together, since half of it may not be whole.
  saved: Int,
  shared_by: Int,
  margin: Int,
  // This is the one that the pit spoils most, with its partner left out.
  style: Int,
}

pub data Verdict { loose: List<Misfit> = [], may_be_chance: List<Misfit> = [] }

// The needless climbing that's saved by leaving out the pits from `start` up to `end`.
spec fn saving(pits: [Pit], style_count: Size, start: Int, end: Int) -> Int {
  require 0 <= start <= end <= pits.size

  range_list(0, style_count).sum(style => exact_relief(exact_column(pits, style), start, end))
}

spec fn exact_relief(shares: [Int], start: Int, end: Int) -> Int {
  require 0 <= start <= end <= shares.size

  fit.exact_wobble(shares) - fit.exact_wobble(shares[..start] + shares[end..])
}

// What leaving out the pit at `at` saves in one style, with the rest of its run already out.
spec fn harm(pits: [Pit], style: Int, start: Int, end: Int, at: Int) -> Int {
  require 0 <= start <= at < end <= pits.size

  shares = exact_column(pits, style)
  fit.exact_wobble(shares[..start] + [shares[at]] + shares[end..])
    - fit.exact_wobble(shares[..start] + shares[end..])
}

// It does harm to this style. It does no more to any other, and less to each that's further left.
spec fn spoils_most(
  style: Int,
  pits: [Pit],
  style_count: Size,
  start: Int,
  end: Int,
  at: Int,
) -> Bool {
  require 0 <= start <= at < end <= pits.size

  most = harm(pits, style, start, end, at)
  0 <= style < style_count and most > 0 and every other in 0..style_count {
    harm(pits, other, start, end, at) <= most - if other < style { 1 } else { 0 }
  }
}

// Whether this pit, or these neighbors, would save more than the tolerance each.
spec fn fits_badly(pits: [Pit], style_count: Size, start: Int, length: Int) -> Bool {
  0 <= start
    and 1 <= length <= 2
    and start + length <= pits.size
    and saving(pits, style_count, start, start + length) > tolerance * length
}

spec fn is_snug(pits: [Pit], style_count: Size) -> Bool {
  every at in 0..pits.size {
    not fits_badly(pits, style_count, at, 1) and not fits_badly(pits, style_count, at, 2)
  }
}

spec fn others(pits: [Pit], loose: [Misfit]) -> [Pit] {
  pits.filter(pit => not loose.any(misfit => misfit.id == pit.id))
}

// It's one of a run of these pits that fits badly, and has that run's saving, its own margin and
// the style that it spoils most.
spec fn is_found_among(misfit: Misfit, pits: [Pit], style_count: Size) -> Bool {
  opaque

  any start in 0..pits.size {
    fits_badly(pits, style_count, start, misfit.shared_by)
      and misfit.saved == saving(pits, style_count, start, start + misfit.shared_by)
      and any at in start..start + misfit.shared_by {
        misfit.id == pits[at].id
          and pits[at].is_shelved()
          and misfit.margin == margin(pits[at])
          and spoils_most(misfit.style, pits, style_count, start, start + misfit.shared_by, at)
      }
  }
}

// What each saved is what it saved then, with the worse ones already left out.
spec fn are_found_in_turn(found: [Misfit], shelved: [Pit], style_count: Size) -> Bool {
  opaque

  every at, misfit in found {
    any worse in 0..=at {
      at < worse + misfit.shared_by
        and is_found_among(misfit, others(shelved, found[..worse]), style_count)
    }
  }
}

// Lists the worst first. Each is left out before the next is looked for, so that a pit isn't blamed
// for lying beside a bad one.
pub fn find(shelved: [Pit], style_count: Size) -> List<Misfit> {
  require shelved.all(pit => pit.is_shelved())
  claim result.is_empty() == is_snug(shelved, style_count)
  claim is_snug(others(shelved, result), style_count)

  claim are_found_in_turn(result, shelved, style_count)
  claim if shelved.all_distinct(pit => pit.id) { result.all_distinct(misfit => misfit.id) }

  var found = List<Misfit>(), remaining: List<Pit> = shelved
  while worst_of(remaining, style_count) is some(worst) {
    invariant remaining == others(shelved, found)
    invariant found.is_empty() or not is_snug(shelved, style_count)

    proof found_next(shelved, found, worst, style_count)
    proof if shelved.all_distinct(pit => pit.id) { found_once(shelved, found, worst, style_count) }
    proof left_out_in_turn(shelved, found, worst)
    remaining.retain(pit => not worst.any(misfit => misfit.id == pit.id))
    found.append(worst)
  }

  found
}

spec fn is_over_margin(misfit: Misfit) -> Bool { misfit.saved > misfit.margin * misfit.shared_by }

pub fn judge(found: [Misfit]) -> Verdict {
  claim result.loose == found.filter(misfit => is_over_margin(misfit))
  claim result.may_be_chance == found.filter(misfit => not is_over_margin(misfit))

  // No misfit is lost, or is both blamed and let off.
  claim is_permutation(result.loose + result.may_be_chance, found)
  claim every misfit in found { result.loose.has(misfit) != result.may_be_chance.has(misfit) }

  var verdict = Verdict {}
  for misfit in found {
    if misfit.saved > misfit.margin * misfit.shared_by {
      verdict.loose.push(misfit)
    } else {
      verdict.may_be_chance.push(misfit)
    }
  }

  verdict
}

spec fn are_to_blame(loose: [Misfit], pits: [Pit], style_count: Size) -> Bool {
  any start in 0..pits.size {
    fits_badly(pits, style_count, start, loose.size) and every at, misfit in loose {
      misfit.id == pits[start + at].id
        and misfit.saved == saving(pits, style_count, start, start + loose.size)
        and misfit.shared_by == loose.size
        and pits[start + at].is_shelved()
        and misfit.margin == margin(pits[start + at])
        and spoils_most(misfit.style, pits, style_count, start, start + loose.size, start + at)
    }
  }
}

// The worst misfit, or the two neighbors that share the blame.
fn worst_of(pits: [Pit], style_count: Size) -> List<Misfit>? {
  require pits.all(pit => pit.is_shelved())
  claim (result is none) == is_snug(pits, style_count)
  claim if result is some(loose) { are_to_blame(loose, pits, style_count) }

  Run { start, length, saved } = try worst_run(pits, style_count)
  proof does_harm(pits, style_count, start, length, start)
  proof does_harm(pits, style_count, start, length, start + length - 1)
  List.filled_by(length, at => Misfit {
    id: pits[start + at].id,
    saved,
    shared_by: length,
    margin: margin(pits[start + at]),
    style: most_spoiled(pits, style_count, start, start + length, start + at),
  })
}

data Run { start: Size, length: Size, saved: Int }

// The pit whose removal would take away the most wobble, if that's over the tolerance. Two bad pits
// can hide each other, so neighbors are tried in pairs too.
fn worst_run(pits: [Pit], style_count: Size) -> Run? {
  claim (result is none) == is_snug(pits, style_count)
  claim if result is some(run) {
    fits_badly(pits, style_count, run.start, run.length)
      and run.saved == saving(pits, style_count, run.start, run.start + run.length)
  }

  // Neither of two neighbors saves over half of that alone, so each does harm without the other.
  claim if result is some(run) {
    every at in 0..pits.size {
      saving(pits, style_count, at, at + 1) * run.length <= run.saved
    }
  }

  columns = List.filled_by(style_count, style => column(pits, style))
  var worst: Run? = none, most = 2 * tolerance
  for length in reverse 1..3 {
    invariant is_sound(worst, most, pits, style_count)

    // Every run of this length has now been weighed.
    invariant is_most_so_far(most, pits, style_count, length - 1, 0)

    for start in 0..pits.size - length + 1 {
      invariant is_most_so_far(most, pits, style_count, length, start)

      saved = columns.map(shares => relief(shares, start, start + length)).sum()
      prove saved == saving(pits, style_count, start, start + length)

      // Halving what a pair saves would round it down, so a single pit's is doubled instead.
      weight = if length == 1 { 2 * saved } else { saved }
      if weight > most { (worst, most) = (some(Run { start, length, saved }), weight) }
    }
  }

  worst
}

// The style whose wobble falls most without the pit at `at`, once the rest of its run is out.
fn most_spoiled(pits: [Pit], style_count: Size, start: Int, end: Int, at: Int) -> Int {
  require 0 <= start <= at < end <= pits.size
  claim if any style in 0..style_count { harm(pits, style, start, end, at) > 0 } {
    spoils_most(result, pits, style_count, start, end, at)
  }

  harms = List.filled_by(style_count, style => {
    shares = column(pits, style)
    relief(shares[..start] + [shares[at]] + shares[end..], start, start + 1)
  })

  harms.find(harms.max() else 0) else panic("a misfit has some style")
}

// How much less a column would wobble without the shares from `start` up to `end`.
fn relief(shares: [Share], start: Int, end: Int) -> Int {
  require 0 <= start <= end <= shares.size
  claim result == exact_relief(shares, start, end)

  fit.wobble(shares) - fit.wobble(shares[..start] + shares[end..])
}
