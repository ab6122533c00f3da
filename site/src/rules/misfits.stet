// Finds the pits that spoil the spindles, and judges whether chance could be to blame.
//
// A pit is tried by leaving it out. What that *saves* is always needless climbing, in hundredths of
// a percentage point.
import ./finds { Pit, PitId, Share, column, exact_column, whole }
import ./fit
import ./margins { margin }

part proofs/misfits

// A pit is a misfit if leaving it out saves more than this, however many sherds it has. Chance is
// allowed for afterwards, by its margin.
pub const tolerance = whole / 10

pub data Misfit {
  key id: PitId,
  // Two neighbors each have all that they saved together, since half of it may not be whole.
  saved: Int,
  shared_by: Int,
  margin: Int,
  // This is the one that the pit spoils most, with its partner left out.
  style: Int,
}

pub data Verdict { loose: List<Misfit> = [], may_be_chance: List<Misfit> = [] }

// The neighboring pits from row `start` up to row `end`, which are left out together.
data Span { start: Int, end: Int }

fn Span.size(self) -> Int { @end - @start }

fn Span.lies_within(self, row_count: Int) -> Bool { 0 <= @start <= @end <= row_count }

fn Span.has(self, row: Int) -> Bool { @start <= row < @end }

// What leaving out a span saves in one style's column.
spec fn exact_saved_in_column(shares: [Int], span: Span) -> Int {
  require span.lies_within(shares.size)

  fit.exact_needless_climb(shares)
    - fit.exact_needless_climb(shares[..span.start] + shares[span.end..])
}

// What it saves in all the columns together.
spec fn saved_in_all(pits: [Pit], style_count: Size, span: Span) -> Int {
  require span.lies_within(pits.size)

  range_list(0, style_count).sum(style => exact_saved_in_column(exact_column(pits, style), span))
}

// What leaving out just one of its rows saves in a column, once its partner is already out.
spec fn saved_after_partner(shares: [Int], span: Span, row: Int) -> Int {
  require span.lies_within(shares.size) and span.has(row)

  (above, below) = (shares[..span.start], shares[span.end..])
  fit.exact_needless_climb(above + [shares[row]] + below) - fit.exact_needless_climb(above + below)
}

// Whether it's one pit, or two, that would save more than the tolerance each.
spec fn fits_badly(pits: [Pit], style_count: Size, span: Span) -> Bool {
  span.lies_within(pits.size)
    and 1 <= span.size() <= 2
    and saved_in_all(pits, style_count, span) > tolerance * span.size()
}

spec fn is_snug(pits: [Pit], style_count: Size) -> Bool {
  every start in 0..pits.size {
    not fits_badly(pits, style_count, Span { start, end: start + 1 })
      and not fits_badly(pits, style_count, Span { start, end: start + 2 })
  }
}

// For each style, what the pit on this row of the span is to blame for.
spec fn blame_by_style(pits: [Pit], style_count: Size, span: Span, row: Int) -> [Int] {
  require span.lies_within(pits.size) and span.has(row)

  range_list(0, style_count).map(style => saved_after_partner(exact_column(pits, style), span, row))
}

// There's some blame for this style. There's no more for any other, and less for each that's
// further left.
spec fn is_most_spoiled(style: Int, blame: [Int]) -> Bool {
  0 <= style < blame.size and blame[style] > 0 and every other in 0..blame.size {
    blame[other] <= blame[style] - if other < style { 1 } else { 0 }
  }
}

// These are the pits of a span that fits badly. Each has what the span saves, its own margin and
// the style that it spoils most.
spec fn are_to_blame(misfits: [Misfit], pits: [Pit], style_count: Size) -> Bool {
  any start in 0..pits.size {
    span = Span { start, end: start + misfits.size }
    fits_badly(pits, style_count, span) and every at, misfit in misfits {
      misfit.id == pits[start + at].id
        and misfit.saved == saved_in_all(pits, style_count, span)
        and misfit.shared_by == misfits.size
        and pits[start + at].is_shelved()
        and misfit.margin == margin(pits[start + at])
        and is_most_spoiled(misfit.style, blame_by_style(pits, style_count, span, start + at))
    }
  }
}

spec fn without_misfits(pits: [Pit], misfits: [Misfit]) -> [Pit] {
  pits.filter(pit => not misfits.any(misfit => misfit.id == pit.id))
}

// Each is to blame, alone or with its partner, once those that were found earlier are left out.
spec fn are_found_in_turn(found: [Misfit], shelved: [Pit], style_count: Size) -> Bool {
  opaque

  every at, misfit in found {
    any earlier in 0..=at {
      at < earlier + misfit.shared_by <= found.size
        and are_to_blame(
          found[earlier..earlier + misfit.shared_by],
          without_misfits(shelved, found[..earlier]),
          style_count,
        )
    }
  }
}

// Lists the worst first. Each is left out before the next is looked for, so that a pit isn't blamed
// for lying beside a bad one.
pub fn find(shelved: [Pit], style_count: Size) -> List<Misfit> {
  require shelved.all(pit => pit.is_shelved())
  claim result.is_empty() == is_snug(shelved, style_count)
  claim is_snug(without_misfits(shelved, result), style_count)

  claim are_found_in_turn(result, shelved, style_count)
  claim if shelved.all_distinct(pit => pit.id) { result.all_distinct(misfit => misfit.id) }

  var found = List<Misfit>(), remaining: List<Pit> = shelved
  while worst_of(remaining, style_count) is some(worst) {
    invariant remaining == without_misfits(shelved, found)
    invariant found.is_empty() or not is_snug(shelved, style_count)

    proof found_next(shelved, found, worst, style_count)
    proof if shelved.all_distinct(pit => pit.id) { found_once(shelved, found, worst, style_count) }
    proof left_out_in_turn(shelved, found, worst)
    remaining.retain(pit => not worst.any(misfit => misfit.id == pit.id))
    found.append(worst)
  }

  found
}

spec fn is_over_margin(misfit: Misfit) -> Bool { misfit.saved > misfit.margin * misfit.shared_by }

pub fn judge(found: [Misfit]) -> Verdict {
  claim result.loose == found.filter(misfit => is_over_margin(misfit))
  claim result.may_be_chance == found.filter(misfit => not is_over_margin(misfit))

  // No misfit is lost, or is both blamed and let off.
  claim is_permutation(result.loose + result.may_be_chance, found)
  claim every misfit in found { result.loose.has(misfit) != result.may_be_chance.has(misfit) }

  var verdict = Verdict {}
  for misfit in found {
    if misfit.saved > misfit.margin * misfit.shared_by {
      verdict.loose.push(misfit)
    } else {
      verdict.may_be_chance.push(misfit)
    }
  }

  verdict
}

// The worst misfit, or the two neighbors that share the blame.
fn worst_of(pits: [Pit], style_count: Size) -> List<Misfit>? {
  require pits.all(pit => pit.is_shelved())
  claim (result is none) == is_snug(pits, style_count)
  claim if result is some(misfits) { are_to_blame(misfits, pits, style_count) }

  Suspect { span, saved } = try worst_suspect(pits, style_count)
  proof has_some_blame(pits, style_count, span, span.start)

  // So has its partner, if it has one.
  proof has_some_blame(pits, style_count, span, span.end - 1)
  List.filled_by(Size(span.size()), at => Misfit {
    id: pits[span.start + at].id,
    saved,
    shared_by: span.size(),
    margin: margin(pits[span.start + at]),
    style: most_spoiled(pits, style_count, span, span.start + at),
  })
}

data Suspect { span: Span, saved: Int }

// No pit saves more alone than this span does for each of its own.
spec fn outweighs_each_pit(pits: [Pit], style_count: Size, span: Span) -> Bool {
  span.lies_within(pits.size) and every start in 0..pits.size {
    saved_in_all(pits, style_count, Span { start, end: start + 1 }) * span.size()
      <= saved_in_all(pits, style_count, span)
  }
}

// The span that saves most for each of its pits, if that's over the tolerance. Two bad pits can
// hide each other, so neighbors are tried in pairs too.
fn worst_suspect(pits: [Pit], style_count: Size) -> Suspect? {
  claim (result is none) == is_snug(pits, style_count)
  claim if result is some(worst) {
    fits_badly(pits, style_count, worst.span)
      and worst.saved == saved_in_all(pits, style_count, worst.span)
  }

  // So neither of two neighbors saves over half of that alone, and each has some of the blame.
  claim if result is some(worst) { outweighs_each_pit(pits, style_count, worst.span) }

  columns = List.filled_by(style_count, style => column(pits, style))
  var worst: Suspect? = none, most = 2 * tolerance
  for size in reverse 1..3 {
    invariant is_sound(worst, most, pits, style_count)

    // Every span of this size has now been weighed.
    invariant is_most_so_far(most, pits, style_count, size - 1, 0)

    for start in 0..pits.size - size + 1 {
      invariant is_most_so_far(most, pits, style_count, size, start)

      span = Span { start, end: start + size }
      saved = columns.map(shares => saved_in_column(shares, span)).sum()
      prove saved == saved_in_all(pits, style_count, span)

      // Halving what a pair saves would round it down, so a single pit's is doubled instead.
      weight = if size == 1 { 2 * saved } else { saved }
      if weight > most { (worst, most) = (some(Suspect { span, saved }), weight) }
    }
  }

  worst
}

// The style in which leaving out this row saves most, once its partner is already out.
fn most_spoiled(pits: [Pit], style_count: Size, span: Span, row: Int) -> Int {
  require span.lies_within(pits.size) and span.has(row)
  spec exact_blame = blame_by_style(pits, style_count, span, row)
  claim if any amount in exact_blame { amount > 0 } { is_most_spoiled(result, exact_blame) }

  alone = Span { start: span.start, end: span.start + 1 }
  blame = List.filled_by(style_count, style => {
    shares = column(pits, style)
    saved_in_column(shares[..span.start] + [shares[row]] + shares[span.end..], alone)
  })

  blame.find(blame.max() else 0) else panic("a misfit has some style")
}

fn saved_in_column(shares: [Share], span: Span) -> Int {
  require span.lies_within(shares.size)
  claim result == exact_saved_in_column(shares, span)

  fit.needless_climb(shares) - fit.needless_climb(shares[..span.start] + shares[span.end..])
}
