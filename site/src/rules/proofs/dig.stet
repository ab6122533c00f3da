part of dig

// Whether `shelf_pins` has yet to bypass a pit, or never will, once it has looked at the first few.
spec fn is_left(pits: [Pit], done: Int, id: PitId) -> Bool {
  any at, pit in pits { pit.id == id and (at >= done or pit.is_shelved()) }
}

proof fn shelves_are_as_asked(after: [Pit], before: [Pit], order: [PitId], clues: [Pin]) {
  require is_permutation(after, before) and has_distinct_ids(before)
  require is_permutation(order, shelf_order(before))
  require sinks_only_for_pins(after, order, clues) and is_allowed(order, clues)
  claim shelf_order(after) == order

  shelved = on_shelves(after)
  prove is_permutation(order, shelf_order(after))
  pins.allowed_order_is_followed(after, order, clues)
  prove follows(shelved, order)
  permutation_distinct(after, before, pit => pit.id)
  prove shelved.all_distinct(pit => pit.id)
  only_one_order(shelf_order(after), order)
}

// The same ids, in the same sequence, are the same list.
proof fn only_one_order(ids: [PitId], order: [PitId]) {
  require is_permutation(ids, order) and ids.all_distinct(id => id)
  require every j in 0..ids.size {
    every i in 0..j { place(order, ids[i]) <= place(order, ids[j]) }
  }

  claim ids == order

  prove order.all_distinct(id => id)

  permutation_sorted(order, ids, (a, b) => place(order, a) < place(order, b))
}

proof fn shelves_turn_too(pits: [Pit]) {
  claim shelf_order(pits.reversed()) == shelf_order(pits).reversed()

  if pits.size > 0 { shelves_turn_too(pits[1..]) }
}

spec fn climb_after(shelves: [Pit], from: Int, to: Int, style_count: Int) -> Int {
  require 0 <= from < shelves.size and 0 <= to < shelves.size

  fit.all_rises(exact_move(shelves, from, to), style_count)
}

spec fn is_best_move(shelves: [Pit], from: Int, to: Int, clues: [Pin], style_count: Int) -> Bool {
  require 0 <= from < shelves.size and 0 <= to < shelves.size

  every other in 0..shelves.size {
    not may_move(shelves, from, other, clues)
      or climb_after(shelves, from, to, style_count)
        <= climb_after(shelves, from, other, style_count)
  }
}

proof fn best_move_places_best(after: Dig, before: Dig, from: Int, to: Int) {
  spec was = on_shelves(before.pits)

  require 0 <= from < was.size and 0 <= to < was.size
  require is_best_move(was, from, to, after.pins, after.styles.size)
  require on_shelves(after.pits) == exact_move(was, from, to)
  require other_shelves(after.pits, was[from].id) == other_shelves(before.pits, was[from].id)

  claim is_best_placed(after, was[from].id)

  only_one_goes(was, from)
  (now, others) = (on_shelves(after.pits), other_shelves(after.pits, was[from].id))
  prove every pit in now { pit.id != was[from].id or identical(pit, was[from]) }
  prove every at in 0..=others.size {
    identical(others[..at] + [was[from]] + others[at..], exact_move(was, from, at))
  }
}

proof fn standing_leaves_others(pits: [Pit], id: PitId, is_aside: Bool) {
  claim other_shelves(with_standing(pits, id, is_aside), id) == other_shelves(pits, id)

  if pits.size > 0 { standing_leaves_others(pits[..pits.size - 1], id, is_aside) }
}

// If the shelves' ids are those of a move, then that pit has moved and no other has.
proof fn moves_one_shelf(after: [Pit], before: [Pit], from: Int, to: Int) {
  spec was = on_shelves(before)

  require is_permutation(after, before) and has_distinct_ids(before)
  require 0 <= from < was.size and 0 <= to < was.size
  require shelf_order(after) == exact_move(was, from, to).map(pit => pit.id)

  claim on_shelves(after) == exact_move(was, from, to)
  claim other_shelves(after, was[from].id) == was.without(from)
  claim other_shelves(before, was[from].id) == was.without(from)

  (now, wanted) = (on_shelves(after), exact_move(was, from, to))
  prove was.all_distinct(pit => pit.id)
  prove is_permutation(now, was) and is_permutation(wanted, was)
  only_one_goes(wanted, to)
}

proof fn only_one_goes(pits: [Pit], at: Int) {
  require 0 <= at < pits.size and pits.all_distinct(pit => pit.id)
  claim pits.filter(pit => pit.id != pits[at].id) == pits.without(at)
}
