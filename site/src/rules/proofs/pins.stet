part of pins

// If each of some pits is covered by another of them, then none of them can be the highest.
proof fn deadlock(stuck: [Pit], wish: [Pit], order: [Pit], pins: [Pin]) {
  require not stuck.is_empty()
  require every pit in stuck { wish.count_of(pit) > 0 and is_covered(pit, stuck, pins) }
  claim not (is_permutation(order, wish) and respects(order, pins))

  if is_permutation(order, wish) and respects(order, pins) {
    none_above(stuck, order, pins, order.size)
  }
}

// By induction, none of them is in the top `depth` places.
proof fn none_above(stuck: [Pit], order: [Pit], pins: [Pin], depth: Size) {
  require depth <= order.size and respects(order, pins)
  require every pit in stuck { is_covered(pit, stuck, pins) }
  require every pit in stuck {
    any other in order { other.id == pit.id }
  }

  claim every at in 0..depth {
    every pit in stuck { pit.id != order[at].id }
  }

  if depth > 0 { none_above(stuck, order, pins, depth - 1) }
}

pub proof fn pinned_precedes(pins: [Pin], pin: Pin) {
  claim if pins.has(pin) { precedes(pins, pin.earlier, pin.later) }

  if pins.has(pin) {
    chain_precedes(Chain { links: [pin] }, pins, pin.earlier, pin.later)
  }
}

proof fn chain_precedes(chain: Chain, pins: [Pin], a: PitId, b: PitId) {
  require is_chain(chain.links, pins, a, b)
  claim precedes(pins, a, b)
}

pub proof fn chains_join(pins: [Pin], a: PitId, b: PitId, c: PitId) {
  claim if precedes(pins, a, b) and precedes(pins, b, c) { precedes(pins, a, c) }

  prove every first: Chain {
    every second: Chain {
      if is_chain(first.links, pins, a, b) and is_chain(second.links, pins, b, c) {
        precedes(pins, a, c)
      }
    }
  } by {
    chain_precedes(Chain { links: first.links + second.links }, pins, a, c)
  }
}

// What follows from implied pins follows from the pins that imply them.
proof fn implied_chain(links: [Pin], implied: [Pin], pins: [Pin], a: PitId, b: PitId) {
  require is_chain(links, implied, a, b)
  require every pin in implied { precedes(pins, pin.earlier, pin.later) }
  decreases links.size
  claim precedes(pins, a, b)

  if links.size > 1 {
    implied_chain(links[1..], implied, pins, links[0].later, b)
    chains_join(pins, a, links[0].later, b)
  }
}

// A chain is followed a link at a time, or two at a time where it passes through the pit.
proof fn bypassed_chain(links: [Pin], pins: [Pin], id: PitId, kept: [Pin], a: PitId, b: PitId) {
  require is_chain(links, pins, a, b) and a != id and b != id
  require not pins.has(Pin { earlier: id, later: id })
  require every pin: Pin { kept.has(pin) == is_left_without(id, pins, pin) }
  decreases links.size
  claim precedes(kept, a, b)

  taken = if links[0].later == id { 2 } else { 1 }
  next = links[taken - 1].later
  prove kept.has(Pin { earlier: a, later: next })
  pinned_precedes(kept, Pin { earlier: a, later: next })
  if links.size > taken {
    bypassed_chain(links[taken..], pins, id, kept, next, b)
    chains_join(kept, a, next, b)
  }
}
