fn honored(ids: [PitId], pairs: [(PitId, PitId)]) -> List<PitId>? {
  pits = ids.map(id => Pit { id, name: "{id}", counts: [] })
  honor(pits, pins_of(pairs)).map(order => order.map(pit => pit.id))
}

fn pins_of(pairs: [(PitId, PitId)]) -> List<Pin> {
  pairs.map(((earlier, later)) => Pin { earlier, later })
}

test "an earlier pit sinks just far enough" {
  expect honored([1, 2, 3, 4], [(1, 3)]) == some([2, 3, 1, 4])
  expect honored([1, 2, 3, 4], [(1, 2), (2, 3)]) == some([3, 2, 1, 4])
}

test "pins that go in a circle allow no order" {
  expect honored([1, 2], [(1, 1)]) is none
  expect honored([1, 2, 3, 4], [(1, 2), (2, 3), (3, 1)]) is none
}

test "a bypassed pit still passes on its clues" {
  expect bypass(pins_of([(1, 2), (2, 3), (2, 4), (1, 4)]), 2) == pins_of([(1, 4), (1, 3)])
  expect bypass(pins_of([(1, 2), (3, 2)]), 2).is_empty()
}
