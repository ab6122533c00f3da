import ./finds { Count }
import ./helpers { dig_of }

fn misfits_of(rows: [List<Count>]) -> List<Misfit> {
  dig = dig_of(rows)
  find(dig.shelved(), dig.styles.size)
}

expect misfits_of([]).is_empty()
expect misfits_of([[9, 1], [5, 5], [1, 9]]).is_empty()

test "a pit with a style out of its time comes loose, and its neighbors don't" {
  // The last style runs 0, 30, 0, 10, 50, 90, and the middle one 10, 15, 60, 70, 50, 10.
  found =
    misfits_of([[90, 10, 0], [55, 15, 30], [40, 60, 0], [20, 70, 10], [0, 50, 50], [0, 10, 90]])
  expect found == [Misfit { id: 1, strain: 3000, style: 2 }]
}

test "ten points of wobble are tolerated, and twelve aren't" {
  expect misfits_of([[80, 20], [50, 50], [50, 50], [55, 45], [10, 90]]).is_empty()
  found = misfits_of([[80, 20], [50, 50], [50, 50], [56, 44], [10, 90]])
  expect found == [Misfit { id: 3, strain: 1200, style: 0 }]
}

test "twin misfits don't hide each other" {
  found = misfits_of([[9, 1], [5, 5], [5, 5], [5, 5], [8, 2], [8, 2], [4, 6], [3, 7], [1, 9]])
  expect found.map(misfit => misfit.id) == [4, 5]
}

fn misfits_among_twins(twin: List<Count>) -> List<PitId> {
  rows: List<List<Count>> = [
    [8, 2, 0],
    [7, 3, 0],
    [5, 5, 0],
    [5, 5, 0],
    [5, 5, 0],
    twin,
    twin,
    [4, 6, 0],
    [1, 9, 0],
  ]
  misfits_of(rows).map(misfit => misfit.id)
}

test "two neighbors are tolerated at twenty points, and not at a hundredth more" {
  expect misfits_among_twins([6000, 4000, 0]).is_empty()
  expect misfits_among_twins([6000, 3999, 1]) == [5, 6]
}
