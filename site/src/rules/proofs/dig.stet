part of dig

// Whether `shelf_pins` has yet to bypass a pit, or never will, once it has looked at the first few.
spec fn is_left(pits: [Pit], done: Int, id: PitId) -> Bool {
  any at, pit in pits { pit.id == id and (at >= done or pit.is_shelved()) }
}

proof fn shelves_are_as_asked(after: [Pit], before: [Pit], order: [PitId], clues: [Pin]) {
  require is_permutation(after, before) and has_distinct_ids(before)
  require is_permutation(order, shelf_order(before))
  require sinks_only_for_pins(after, order, clues) and is_allowed(order, clues)
  claim shelf_order(after) == order

  shelved = after.filter(pit => pit.is_shelved())
  prove is_permutation(order, shelf_order(after))
  pins.allowed_order_is_followed(after, order, clues)
  prove follows(shelved, order)
  prove shelved.all_distinct(pit => pit.id)
  only_one_order(shelf_order(after), order)
}

// The same ids, in the same sequence, are the same list.
proof fn only_one_order(ids: [PitId], order: [PitId]) {
  require is_permutation(ids, order) and ids.all_distinct(id => id)
  require every j in 0..ids.size {
    every i in 0..j { place(order, ids[i]) <= place(order, ids[j]) }
  }

  claim ids == order

  prove order.all_distinct(id => id)

  permutation_sorted(order, ids, (a, b) => place(order, a) < place(order, b))
}

proof fn shelves_turn_too(pits: [Pit]) {
  claim shelf_order(pits.reversed()) == shelf_order(pits).reversed()

  if pits.size > 0 { shelves_turn_too(pits[1..]) }
}
