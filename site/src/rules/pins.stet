// Dating clues, and the orders that they allow.
//
// An order runs from the top shelf to the bottom. As in the ground, what's earlier lies lower.
import json { Json }
import ./finds { Pit, PitId }

pub data Pin { earlier: PitId, later: PitId }
pub Pin is Json

pub fn Pin.touches(self, id: PitId) -> Bool { @earlier == id or @later == id }

// Whether each pin's earlier pit lies below its later one.
pub fn respects(order: [Pit], pins: [Pin]) -> Bool {
  claim result == every i in 0..order.size {
    every j in 0..order.size {
      if pins.has(Pin { earlier: order[i].id, later: order[j].id }) { i > j }
    }
  }

  for lower in 0..order.size {
    for upper in 0..=lower {
      if pins.has(Pin { earlier: order[upper].id, later: order[lower].id }) { return false }
    }
  }

  true
}

// Whether one of the others is pinned as later than this pit, and so has to go above it.
fn is_covered(pit: Pit, others: [Pit], pins: [Pin]) -> Bool {
  others.any(other => pins.has(Pin { earlier: pit.id, later: other.id }))
}

// Follows the wished-for order, but holds each pit back until those that cover it are placed.
// Returns none if the pins contradict each other.
pub fn honor(wish: [Pit], pins: [Pin]) -> List<Pit>? {
  claim if result is some(order) { is_permutation(order, wish) and respects(order, pins) }
  claim if respects(wish, pins) { result is some(order) and order == wish }

  // It gives up only when no order at all would do.
  claim if result is none {
    every order: List<Pit> { not (is_permutation(order, wish) and respects(order, pins)) }
  }

  var placed = List<Pit>(), waiting: List<Pit> = wish
  while not waiting.is_empty() {
    invariant is_permutation(placed + waiting, wish)
    invariant respects(placed, pins)
    invariant every pit in placed { not is_covered(pit, waiting, pins) }
    invariant if respects(wish, pins) {
      identical(placed[..], wish[..placed.size]) and identical(waiting[..], wish[placed.size..])
    }

    next = waiting.find_where(pit => not is_covered(pit, waiting, pins)) else {
      prove every order: List<Pit> {
        not (is_permutation(order, wish) and respects(order, pins))
      } by {
        deadlock(waiting, wish, order, pins)
      }

      return none
    }

    placed.push(waiting.remove(next))
  }

  placed
}

// If each of some pits is covered by another of them, then none of them can be the highest.
proof fn deadlock(stuck: [Pit], wish: [Pit], order: [Pit], pins: [Pin]) {
  require not stuck.is_empty()
  require every pit in stuck { wish.count_of(pit) > 0 and is_covered(pit, stuck, pins) }
  claim not (is_permutation(order, wish) and respects(order, pins))

  if is_permutation(order, wish) and respects(order, pins) {
    none_above(stuck, order, pins, order.size)
  }
}

// By induction, none of them is in the top `depth` places.
proof fn none_above(stuck: [Pit], order: [Pit], pins: [Pin], depth: Size) {
  require depth <= order.size and respects(order, pins)
  require every pit in stuck { is_covered(pit, stuck, pins) }
  require every pit in stuck {
    any other in order { other.id == pit.id }
  }

  claim every at in 0..depth {
    every pit in stuck { pit.id != order[at].id }
  }

  if depth > 0 { none_above(stuck, order, pins, depth - 1) }
}

// Takes a pit out of the pins, and keeps what they imply about the others.
pub fn bypass(pins: [Pin], id: PitId) -> List<Pin> {
  var kept = pins.filter(pin => not pin.touches(id))
  for below in pins.filter(pin => pin.later == id) {
    for above in pins.filter(pin => pin.earlier == id) {
      implied = Pin { earlier: below.earlier, later: above.later }
      if not kept.has(implied) { kept.push(implied) }
    }
  }

  kept
}
