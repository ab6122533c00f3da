// Which pits could change places, for all that their sherds and the pins can tell.
import ./finds { Pit }
import ./margins { are_alike }
import ./pins { Pin, has_chain, precedes }

spec fn could_swap(a: Pit, b: Pit, style_count: Size, pins: [Pin]) -> Bool {
  a.is_shelved()
    and b.is_shelved()
    and are_alike(a, b, style_count)
    and not precedes(pins, a.id, b.id)
    and not precedes(pins, b.id, a.id)
}

fn may_pass(a: Pit, b: Pit, style_count: Size, pins: [Pin]) -> Bool {
  require a.is_shelved() and b.is_shelved()
  claim result == could_swap(a, b, style_count, pins)

  are_alike(a, b, style_count)
    and not has_chain(pins, a.id, b.id)
    and not has_chain(pins, b.id, a.id)
}

// For each shelf but the last, whether it could swap with the one below.
pub fn marks(shelves: [Pit], style_count: Size, pins: [Pin]) -> List<Bool> {
  require shelves.all(pit => pit.is_shelved())
  claim result.size == max(0, shelves.size - 1)
  claim every at, is_marked in result {
    is_marked == could_swap(shelves[at], shelves[at + 1], style_count, pins)
  }

  List.filled_by(
    max(0, shelves.size - 1),
    at => may_pass(shelves[at], shelves[at + 1], style_count, pins),
  )
}

pub proof fn marks_turn_over(shelves: [Pit], turned: [Pit], style_count: Size, pins: [Pin]) {
  require shelves.all(pit => pit.is_shelved()) and identical(turned, shelves.reversed()[..])
  claim marks(turned, style_count, pins) == marks(shelves, style_count, pins).reversed()
}
