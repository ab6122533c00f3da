import ./finds { Count }

fn pit_of(take counts: List<Count>) -> Pit { Pit { id: 0, name: "Well", counts } }

test "a margin is 150 points over the square root of the total, rounded down" {
  expect margin(pit_of([0, 1])) == 15_000 and margin(pit_of([2, 2])) == 7500
  expect margin(pit_of([5, 0, 15, 5])) == 3000 and margin(pit_of([90, 10])) == 1500

  // These are 106.066… and 11.306….
  expect margin(pit_of([2])) == 10_606 and margin(pit_of([176])) == 1130
  expect margin(pit_of(List.filled(12, 999_999))) == 4
}

test "pits are alike up to their two margins together, by the rounded shares" {
  expect are_alike(pit_of([90, 10]), pit_of([75, 25]), 2)
  expect not are_alike(pit_of([75, 25]), pit_of([59, 41]), 2)

  // The margins are 75.00 and 15.00.
  expect are_alike(pit_of([2, 2]), pit_of([95, 5]), 2)
  expect not are_alike(pit_of([2, 2]), pit_of([96, 4]), 2)

  // The margins are 50.00 and 16.66, and the shares differ by 66.666… before they're rounded.
  expect are_alike(pit_of([3, 6]), pit_of([54, 27]), 2)
}
