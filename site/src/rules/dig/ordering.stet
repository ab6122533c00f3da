// Reordering a dig's pits, by hand or by an automatic move.
part of dig

// Puts the pits as near to this order as the pins allow. Any that aren't named go as high as they
// can.
pub fn Dig.arranged(self, order: [PitId]) -> Dig {
  claim has_same_finds(result, self) and identical(result.pins, @pins)
  claim sinks_only_for_pins(result.pits, order, @pins)

  // An order of the shelves that the pins allow is just what they're given.
  claim if is_permutation(order, shelf_order(@pits)) and is_allowed(order, @pins) {
    shelf_order(result.pits) == order
  }

  wish = @pits.sorted_by(pit => order.find(pit.id) else -1)
  pits = honor(wish, @pins) else panic("the current order shows that the pins can be honored")
  prove follows(wish, order)

  // Without this step, the proof takes a long search.
  proof permutation_distinct(pits, @pits, pit => pit.id)
  proof if is_permutation(order, shelf_order(@pits)) and is_allowed(order, @pins) {
    shelves_are_as_asked(pits, @pits, order, @pins)
  }

  Dig { ..self, pits }
}

// It has less climb, and the figure that the student watches is no lower.
pub spec fn fits_better(now: Dig, was: Dig) -> Bool {
  (a, b) = (on_shelves(now.pits), on_shelves(was.pits))
  fit.all_rises(a, now.styles.size) < fit.all_rises(b, was.styles.size)
    and fit.exact_score(a, now.styles.size) >= fit.exact_score(b, was.styles.size)
}

// Every automatic move comes through here, so the search that proposes it needn't be trusted.
pub fn Dig.improve(edit self, order: [PitId]) -> Bool {
  claim has_same_finds(self, old self) and identical(@pins, old @pins)
  claim if result { fits_better(self, old self) } else { identical(self, old self) }
  claim result == ((old self).arranged(order).climb() < old @climb())

  proposed = @arranged(order)
  if proposed.climb() >= @climb() { return false }
  proof fit.less_climb_scores_no_worse(proposed.shelved(), @shelved(), @styles.size)
  self = proposed
  true
}

// The pit at `from` is lifted out, and put back under `to` of the others.
spec fn exact_move(pits: [Pit], from: Int, to: Int) -> [Pit] {
  require 0 <= from < pits.size and 0 <= to < pits.size

  pits.without(from)[..to] + [pits[from]] + pits.without(from)[to..]
}

// Whether the pins allow the order that this move would leave, chains included.
pub spec fn may_move(shelves: [Pit], from: Int, to: Int, clues: [Pin]) -> Bool {
  require 0 <= from < shelves.size and 0 <= to < shelves.size

  is_allowed(exact_move(shelves, from, to).map(pit => pit.id), clues)
}
