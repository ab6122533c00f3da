import ./finds { Count }

fn pits_of(rows: [List<Count>]) -> List<Pit> {
  List.filled_by(rows.size, id => Pit { id, name: "{id}", counts: rows[id] })
}

expect needless_climb([0, 10, 40, 40, 5]) == 0
expect needless_climb([40, 10, 25]) == 15
expect needless_climb([]) == 0
expect score([], 3) == perfect

test "the fit goes by shares, however large the pits are" {
  expect score(pits_of([[900, 100], [1, 1], [20, 80]]), 2) == perfect

  // The columns are 90, 20, 50 and 10, 80, 50. They climb 120 and 80, to peaks of 90 and 80.
  expect score(pits_of([[900, 100], [20, 80], [1, 1]]), 2) == 850
}

test "the smallest dip keeps a fit from being perfect" {
  expect score(pits_of([[5000, 5000], [4999, 5001], [5000, 5000]]), 2) == 999
}

test "the fit can't tell one end from the other" (rows: List<(Count, Count, Count)>) {
  pits = pits_of(rows.map(((a, b, c)) => [a, b, c]))
  expect total_climb(pits, 3) == total_climb(pits.reversed(), 3)
  expect score(pits, 3) == score(pits.reversed(), 3)
}
