// Which pits could change places, for all that their sherds and the pins can tell.
import ./dig { Dig, may_move, on_shelves }
import ./finds { Pit, PitId }
import ./margins { are_alike, is_alike }
import ./pins { Pin, has_chain, place, precedes }

part proofs/leeway

pub spec fn could_swap(a: Pit, b: Pit, style_count: Size, pins: [Pin]) -> Bool {
  is_alike(a, b, style_count) and not precedes(pins, a.id, b.id) and not precedes(pins, b.id, a.id)
}

fn may_pass(a: Pit, b: Pit, style_count: Size, pins: [Pin]) -> Bool {
  require a.is_shelved() and b.is_shelved()
  claim result == could_swap(a, b, style_count, pins)

  are_alike(a, b, style_count)
    and not has_chain(pins, a.id, b.id)
    and not has_chain(pins, b.id, a.id)
}

spec fn are_marks(marked: [Bool], shelves: [Pit], style_count: Size, pins: [Pin]) -> Bool {
  marked.size == max(0, shelves.size - 1) and every at, is_marked in marked {
    is_marked == could_swap(shelves[at], shelves[at + 1], style_count, pins)
  }
}

// For each shelf but the last, whether it could swap with the one below.
pub fn marks(shelves: [Pit], style_count: Size, pins: [Pin]) -> List<Bool> {
  require shelves.all(pit => pit.is_shelved())
  claim are_marks(result, shelves, style_count, pins)

  List.filled_by(
    max(0, shelves.size - 1),
    at => may_pass(shelves[at], shelves[at + 1], style_count, pins),
  )
}

// So the same pairs are marked either way up.
pub proof fn marks_turn_over(
  up: [Bool],
  down: [Bool],
  shelves: [Pit],
  style_count: Size,
  pins: [Pin],
) {
  require are_marks(up, shelves, style_count, pins)
  require are_marks(down, shelves.reversed(), style_count, pins)
  claim down == up.reversed()

  prove every at in 0..down.size { down[at] == up[up.size - 1 - at] } by {
    swaps_either_way(shelves[up.size - at], shelves[up.size - 1 - at], style_count, pins)
  }
}

// The shelves from row `top` to row `bottom`, with both ends.
pub data Run { top: Int, bottom: Int }

// The pit may pass each other one in the run, and neither of those just beyond it.
spec fn is_leeway(run: Run, shelves: [Pit], row: Int, style_count: Size, pins: [Pin]) -> Bool {
  0 <= run.top <= row <= run.bottom < shelves.size
    and (every at in run.top..=run.bottom {
      at == row or could_swap(shelves[row], shelves[at], style_count, pins)
    })
    and (run.top == 0 or not could_swap(shelves[row], shelves[run.top - 1], style_count, pins))
    and (run.bottom == shelves.size - 1
      or not could_swap(shelves[row], shelves[run.bottom + 1], style_count, pins))
}

fn run_from(shelves: [Pit], row: Int, style_count: Size, pins: [Pin]) -> Run {
  require 0 <= row < shelves.size and shelves.all(pit => pit.is_shelved())
  claim is_leeway(result, shelves, row, style_count, pins)

  pit = shelves[row]
  var top = row, bottom = row
  while top > 0 and may_pass(pit, shelves[top - 1], style_count, pins) { top -= 1 }
  while bottom + 1 < shelves.size and may_pass(pit, shelves[bottom + 1], style_count, pins) {
    bottom += 1
  }

  Run { top, bottom }
}

// A pit's leeway, as rows of the dig's shelves.
pub fn of(dig: Dig, id: PitId) -> Run? {
  spec shelves = on_shelves(dig.pits)
  claim (result is none) == shelves.all(pit => pit.id != id)
  claim every row, pit in shelves {
    if pit.id == id and result is some(run) {
      is_leeway(run, shelves, row, dig.styles.size, dig.pins)
    }
  }

  // She's never shown a place that would break a pin.
  claim every row, pit in shelves {
    if pit.id == id and result is some(run) {
      every to in 0..shelves.size {
        if run.top <= to <= run.bottom { may_move(shelves, row, to, dig.pins) }
      }
    }
  }

  shelved = dig.shelved()
  row = try shelved.find_where(pit => pit.id == id)
  found = run_from(shelved, row, dig.styles.size, dig.pins)
  proof shelves_suit_chains(dig)
  prove every to in found.top..=found.bottom { may_move(shelves, row, to, dig.pins) } by {
    passing_is_allowed(shelves, row, to, dig.pins)
  }

  found
}

// So each leeway has the same pits either way up.
pub proof fn leeway_turns_over(
  up: Run,
  down: Run,
  shelves: [Pit],
  row: Size,
  style_count: Size,
  pins: [Pin],
) {
  spec last = shelves.size - 1

  require is_leeway(up, shelves, row, style_count, pins)
  require is_leeway(down, shelves.reversed(), last - row, style_count, pins)

  claim down.top == last - up.bottom and down.bottom == last - up.top
}
