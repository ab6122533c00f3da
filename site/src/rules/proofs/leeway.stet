part of leeway

proof fn swaps_either_way(a: Pit, b: Pit, style_count: Size, clues: [Pin]) {
  claim could_swap(a, b, style_count, clues) == could_swap(b, a, style_count, clues)

  margins.alike_either_way(a, b, style_count)
}

// No pit lies above one that it precedes.
spec fn suits_chains(pits: [Pit], clues: [Pin]) -> Bool {
  every j in 0..pits.size {
    every i in 0..j { not precedes(clues, pits[i].id, pits[j].id) }
  }
}

proof fn shelves_suit_chains(of_dig: Dig) {
  spec shelves = on_shelves(of_dig.pits)

  claim suits_chains(shelves, of_dig.pins) and shelves.all_distinct(pit => pit.id)

  ids = of_dig.pits.map(pit => pit.id)
  prove every at, pit in of_dig.pits { place(ids, pit.id) == at }
  pins.suits_every_chain(ids, of_dig.pins)
}

// A move changes the order of only the pit and those that it passes.
proof fn passing_is_allowed(shelves: [Pit], from: Int, to: Int, clues: [Pin]) {
  require 0 <= from < shelves.size and 0 <= to < shelves.size
  require suits_chains(shelves, clues)
  require every at in min(from, to)..=max(from, to) {
    at == from
      or (not precedes(clues, shelves[from].id, shelves[at].id)
        and not precedes(clues, shelves[at].id, shelves[from].id))
  }

  claim may_move(shelves, from, to, clues)
}
