import random
import ./finds { Count }
import ./helpers { dig_of, slow_margin }

fn misfits_of(rows: [List<Count>]) -> List<Misfit> {
  dig = dig_of(rows)
  find(dig.shelved(), dig.styles.size)
}

expect misfits_of([]).is_empty()
expect misfits_of([[9, 1], [5, 5], [1, 9]]).is_empty()

test "a pit with a style out of its time is a misfit, and its neighbors aren't" {
  // The last style runs 0, 30, 0, 10, 50, 90, and the middle one 10, 15, 60, 70, 50, 10.
  found =
    misfits_of([[90, 10, 0], [55, 15, 30], [40, 60, 0], [20, 70, 10], [0, 50, 50], [0, 10, 90]])
  expect found == [Misfit { id: 1, saved: 3000, shared_by: 1, margin: 1500, style: 2 }]
}

test "ten points of needless climbing are tolerated, and twelve aren't" {
  expect misfits_of([[80, 20], [50, 50], [50, 50], [55, 45], [10, 90]]).is_empty()
  found = misfits_of([[80, 20], [50, 50], [50, 50], [56, 44], [10, 90]])
  expect found == [Misfit { id: 3, saved: 1200, shared_by: 1, margin: 1500, style: 0 }]
}

test "twin misfits don't hide each other" {
  found = misfits_of([[9, 1], [5, 5], [5, 5], [5, 5], [8, 2], [8, 2], [4, 6], [3, 7], [1, 9]])
  expect found.map(misfit => misfit.id) == [4, 5]
}

fn misfits_among_twins(twin: List<Count>) -> List<Misfit> {
  rows: List<List<Count>> = [
    [8, 2, 0],
    [7, 3, 0],
    [5, 5, 0],
    [5, 5, 0],
    [5, 5, 0],
    twin,
    twin,
    [4, 6, 0],
    [1, 9, 0],
  ]
  misfits_of(rows)
}

test "two neighbors are tolerated at twenty points, and not at a hundredth more" {
  expect misfits_among_twins([6000, 4000, 0]).is_empty()
  expect misfits_among_twins([6000, 3999, 1]).map(misfit => misfit.id) == [5, 6]
}

test "half of what two neighbors save isn't rounded before it's judged" {
  // These each save just their margin of 15.00.
  even = judge(misfits_among_twins([65, 35, 0]))
  expect even.loose.is_empty() and even.may_be_chance.map(misfit => misfit.id) == [5, 6]

  // These each save 16.665, and their margin is 16.66.
  odd = judge(misfits_among_twins([54, 27, 0]))
  expect odd.loose.map(misfit => (misfit.saved, misfit.margin)) == [(3333, 1666), (3333, 1666)]
}

fn savings_among_eight(odd: [List<Count>]) -> List<(Int, Int)> {
  rows: List<List<Count>> = [
    [300, 0, 0, 0],
    [200, 100, 0, 0],
    [100, 200, 0, 0],
    [0, 300, 0, 0],
    [0, 150, 150, 0],
    [0, 0, 300, 0],
  ]
  last: List<Count> = [0, 0, 0, 300]
  misfits_of(rows + odd + [last]).map(misfit => (misfit.saved, misfit.shared_by))
}

test "a misfit has what it saved alone, or with its neighbor" {
  expect savings_among_eight([[5, 0, 15, 5]]) == [(2000, 1)]
  expect savings_among_eight([[15, 0, 60, 25]]) == [(1500, 1)]
  expect savings_among_eight([[32, 0, 48, 20], [8, 0, 8, 9]]) == [(3200, 2), (3200, 2)]
}

// What follows is README.md's rule, worked out the slow way. It shares no code with the page.

fn needless_climbing(pits: [Pit], style: Int) -> Int {
  shares =
    [0] + pits.map(pit => Int(pit.counts[style]) * 10_000 / pit.counts.sum(count => Int(count)))
  var climbed = 0
  for at in 1..shares.size { climbed += max(0, shares[at] - shares[at - 1]) }
  climbed - (shares.max() else 0)
}

data Trial { left_out: List<Pit>, saved: List<Int> }

// The pits are those that are left once its partner and the worse misfits are out.
fn slow_blame(misfit: Pit, pits: [Pit], style_count: Size) -> Int {
  rest = pits.filter(pit => pit != misfit)
  var blamed: Int? = none, most = 0
  for style in 0..style_count {
    fall = needless_climbing(pits, style) - needless_climbing(rest, style)
    if fall > most { (blamed, most) = (some(style), fall) }
  }

  blamed else panic("a misfit spoils some style")
}

fn slow_misfits(pits: [Pit], style_count: Size) -> List<Misfit> {
  var trials = List<Trial>()
  for start in 0..pits.size {
    for end in start + 1..=min(start + 2, pits.size) {
      rest = pits[..start] + pits[end..]
      saved = List.filled_by(
        style_count,
        style => needless_climbing(pits, style) - needless_climbing(rest, style),
      )
      if saved.sum() > 1000 * (end - start) {
        trials.push(Trial { left_out: pits[start..end], saved })
      }
    }
  }

  // In a tie a pair goes before a single pit, and a higher one before a lower.
  worst =
    trials.min_by(it => (-2 * it.saved.sum() / it.left_out.size, -it.left_out.size)) else return []
  worst.left_out.map(pit => Misfit {
    id: pit.id,
    saved: worst.saved.sum(),
    shared_by: worst.left_out.size,
    margin: slow_margin(pit),
    style: slow_blame(pit, pits.filter(it => it == pit or not worst.left_out.has(it)), style_count),
  }) + slow_misfits(pits.filter(pit => not worst.left_out.has(pit)), style_count)
}

test "on random tables, the same misfits are found as by the slow way, in order, and judged the same" (
  seed: u32,
) {
  var rng = random.new(seed)
  (pit_count, style_count) = (Size(rng.below(13)), Size(1 + rng.below(6)))

  // Tiny counts make ties, and similar ones come near the tolerance.
  for (least, spread) in [(0, 3), (0, 100), (20, 12)] {
    rows = List.filled_by(
      pit_count,
      _ => List.filled_by(style_count, _ => Count(least + rng.below(spread))),
    )
    expected = slow_misfits(dig_of(rows).shelved(), style_count)
    expect misfits_of(rows) == expected
    loose = expected.filter(it => F64(it.saved) / F64(it.shared_by) > F64(it.margin))
    expect judge(misfits_of(rows))
      == Verdict { loose, may_be_chance: expected.filter(it => not loose.has(it)) }
  }
}
