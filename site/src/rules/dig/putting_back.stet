// Setting a pit aside, and putting it back where it fits best.
part of dig

spec fn with_standing(pits: [Pit], id: PitId, is_aside: Bool) -> [Pit] {
  pits.map(pit => if pit.id == id { Pit { ..pit, is_aside } } else { pit })
}

// That one pit is set aside, and no other pit, count or pin differs.
pub spec fn is_set_aside(now: Dig, was: Dig, id: PitId) -> Bool {
  identical(now.styles, was.styles)
    and identical(now.pins, was.pins)
    and now.pits == with_standing(was.pits, id, true)
}

pub fn Dig.set_aside(edit self, id: PitId) {
  claim is_set_aside(self, old self, id)

  at = @pits.find_where(pit => pit.id == id) else return
  @old_shelves[id] = ids_of(@shelved())
  @pits[at].is_aside = true
}

spec fn other_shelves(pits: [Pit], id: PitId) -> [Pit] {
  on_shelves(pits).filter(pit => pit.id != id)
}

// That one pit is no longer set aside. No count or pin differs, and the other shelves keep their
// order.
pub spec fn is_put_back(now: Dig, was: Dig, id: PitId) -> Bool {
  identical(now.styles, was.styles)
    and identical(now.pins, was.pins)
    and is_permutation(now.pits, with_standing(was.pits, id, false))
    and other_shelves(now.pits, id) == other_shelves(was.pits, id)
}

// No other place that the pins allow for this pit would leave the shelves with less climb.
pub spec fn is_best_placed(dig: Dig, id: PitId) -> Bool {
  (shelves, others) = (on_shelves(dig.pits), other_shelves(dig.pits, id))
  every pit in shelves {
    pit.id != id or every at in 0..=others.size {
      tried = others[..at] + [pit] + others[at..]
      not is_allowed(tried.map(it => it.id), dig.pins)
        or fit.all_rises(shelves, dig.styles.size) <= fit.all_rises(tried, dig.styles.size)
    }
  }
}

pub fn Dig.put_back(edit self, id: PitId) {
  claim is_put_back(self, old self, id)
  claim is_best_placed(self, id)

  at = @pits.find_where(pit => pit.id == id) else return
  @pits[at].is_aside = false
  old_shelves = @old_shelves.swap_remove(id) else []
  shelves = @shelved()
  proof standing_leaves_others(old @pits, id, false)
  row = shelves.find_where(pit => pit.id == id) else return
  best = @best_place(row, old_shelves)
  spec before = self
  @move_shelf(row, best)
  proof best_move_places_best(self, before, row, best)
}

fn Dig.move_shelf(edit self, from: Int, to: Int) {
  spec was = on_shelves(old @pits)
  proved require 0 <= from < was.size and 0 <= to < was.size and may_move(was, from, to, @pins)
  claim has_same_finds(self, old self) and identical(@pins, old @pins)
  claim on_shelves(@pits) == exact_move(was, from, to)
  claim other_shelves(@pits, was[from].id) == other_shelves(old @pits, was[from].id)

  // Arranging would also move the rows of the pits that are off the shelves.
  if from == to { return }

  order = ids_of(moved(@shelved(), from, to))
  @pits = @arranged(order).pits
  proof moves_one_shelf(@pits, old @pits, from, to)
}

fn moved(pits: [Pit], from: Int, to: Int) -> List<Pit> {
  require 0 <= from < pits.size and 0 <= to < pits.size
  claim result == exact_move(pits, from, to) and is_permutation(result, pits)

  others = pits[..from] + pits[from + 1..]
  others[..to] + [pits[from]] + others[to..]
}

// Where the pit on this row of the shelves should go. A tie goes to its old place, or else to the
// highest.
fn Dig.best_place(self, row: Int, old_shelves: [PitId]) -> Int {
  spec was = on_shelves(@pits)
  proved require 0 <= row < was.size
  claim 0 <= result < was.size and may_move(was, row, result, @pins)
  claim is_best_move(was, row, result, @pins, @styles.size)

  shelves = @shelved()
  var best: Int? = none, least = (0, 0)
  for to in 0..shelves.size {
    invariant if best is some(at) {
      0 <= at < to
        and may_move(was, row, at, @pins)
        and least.0 == climb_after(was, row, at, @styles.size)
    }

    invariant every at in 0..to {
      if may_move(was, row, at, @pins) {
        best is not none and least.0 <= climb_after(was, row, at, @styles.size)
      }
    }

    tried = moved(shelves, row, to)
    prove is_permutation(ids_of(tried), shelf_order(@pits))
    if @pin_against(ids_of(tried)) is not none { continue }

    // Several places may suit the old shelves, if others have joined them, or if none were
    // recorded. Its row is then the best guess.
    rank = if not agree(ids_of(tried), old_shelves) { 2 } else if to == row { 0 } else { 1 }
    cost = (fit.total_climb(tried, @styles.size), rank)
    if best is none or cost < least { (best, least) = (some(to), cost) }
  }

  best else panic("the pins allow the place that it has")
}

// Whether the pits that are in both orders come in the same sequence.
fn agree(a: [PitId], b: [PitId]) -> Bool { a.filter(id => b.has(id)) == b.filter(id => a.has(id)) }
