import ./finds { Count }

fn pit_of(take counts: List<Count>) -> Pit { Pit { id: 0, name: "Well", counts } }

test "a margin is 150 points over the square root of the total, rounded down" {
  expect margin(pit_of([0, 1])) == 15_000 and margin(pit_of([2, 2])) == 7500
  expect margin(pit_of([5, 0, 15, 5])) == 3000 and margin(pit_of([90, 10])) == 1500

  // These are 106.066… and 11.306….
  expect margin(pit_of([2])) == 10_606 and margin(pit_of([176])) == 1130
  expect margin(pit_of(List.filled(12, 999_999))) == 4
}
