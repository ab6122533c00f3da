part of pins

// If each of some pits is covered by another of them, then none of them can be the highest.
proof fn deadlock(stuck: [Pit], wish: [Pit], order: [Pit], pins: [Pin]) {
  require not stuck.is_empty()
  require every pit in stuck { wish.count_of(pit) > 0 and is_covered(pit, stuck, pins) }
  claim not (is_permutation(order, wish) and respects(order, pins))

  if is_permutation(order, wish) and respects(order, pins) {
    none_above(stuck, order, pins, order.size)
  }
}

// By induction, none of them is in the top `depth` places.
proof fn none_above(stuck: [Pit], order: [Pit], pins: [Pin], depth: Size) {
  require depth <= order.size and respects(order, pins)
  require every pit in stuck { is_covered(pit, stuck, pins) }
  require every pit in stuck {
    any other in order { other.id == pit.id }
  }

  claim every at in 0..depth {
    every pit in stuck { pit.id != order[at].id }
  }

  if depth > 0 { none_above(stuck, order, pins, depth - 1) }
}

pub proof fn pinned_precedes(pins: [Pin], pin: Pin) {
  claim if pins.has(pin) { precedes(pins, pin.earlier, pin.later) }

  if pins.has(pin) {
    chain_precedes(Chain { links: [pin] }, pins, pin.earlier, pin.later)
  }
}

proof fn chain_precedes(chain: Chain, pins: [Pin], a: PitId, b: PitId) {
  require is_chain(chain.links, pins, a, b)
  claim precedes(pins, a, b)
}

pub proof fn chains_join(pins: [Pin], a: PitId, b: PitId, c: PitId) {
  claim if precedes(pins, a, b) and precedes(pins, b, c) { precedes(pins, a, c) }

  prove every first: Chain {
    every second: Chain {
      if is_chain(first.links, pins, a, b) and is_chain(second.links, pins, b, c) {
        precedes(pins, a, c)
      }
    }
  } by {
    chain_precedes(Chain { links: first.links + second.links }, pins, a, c)
  }
}

// What follows from implied pins follows from the pins that imply them.
proof fn implied_chain(links: [Pin], implied: [Pin], pins: [Pin], a: PitId, b: PitId) {
  require is_chain(links, implied, a, b)
  require every pin in implied { precedes(pins, pin.earlier, pin.later) }
  decreases links.size
  claim precedes(pins, a, b)

  if links.size > 1 {
    implied_chain(links[1..], implied, pins, links[0].later, b)
    chains_join(pins, a, links[0].later, b)
  }
}

// A chain is followed a link at a time, or two at a time where it passes through the pit.
proof fn bypassed_chain(links: [Pin], pins: [Pin], id: PitId, kept: [Pin], a: PitId, b: PitId) {
  require is_chain(links, pins, a, b) and a != id and b != id
  require not pins.has(Pin { earlier: id, later: id })
  require every pin: Pin { kept.has(pin) == is_left_without(id, pins, pin) }
  decreases links.size
  claim precedes(kept, a, b)

  taken = if links[0].later == id { 2 } else { 1 }
  next = links[taken - 1].later
  pinned_precedes(kept, Pin { earlier: a, later: next })
  if links.size > taken {
    bypassed_chain(links[taken..], pins, id, kept, next, b)
    chains_join(kept, a, next, b)
  }
}

// Partway through `honor`, a pit has been passed over only while a pin held it back.
spec fn is_under_way(placed: [Pit], waiting: [Pit], asked: [PitId], pins: [Pin]) -> Bool {
  opaque

  follows(waiting, asked) and sinks_only_for_pins(placed, asked, pins) and every pit in waiting {
    every i in 0..placed.size {
      place(asked, placed[i].id) <= place(asked, pit.id)
        or (any k in i..placed.size { pins.has(Pin { earlier: pit.id, later: placed[k].id }) })
        or any other in waiting { pins.has(Pin { earlier: pit.id, later: other.id }) }
    }
  }
}

proof fn place_next(placed: [Pit], waiting: [Pit], next: Size, asked: [PitId], pins: [Pin]) {
  require is_under_way(placed, waiting, asked, pins)
  require next < waiting.size and not is_covered(waiting[next], waiting, pins)
  require every at in 0..next { is_covered(waiting[at], waiting, pins) }
  claim is_under_way(placed + [waiting[next]], waiting.without(next), asked, pins)
}

// A pit that has sunk past another precedes some pit that was asked to lie at least as low.
proof fn sunk_pit_precedes(order: [Pit], asked: [PitId], pins: [Pin], i: Size, j: Size) {
  require sinks_only_for_pins(order, asked, pins)
  require i < j < order.size and place(asked, order[j].id) < place(asked, order[i].id)
  decreases j
  claim any pit in order {
    place(asked, pit.id) >= place(asked, order[i].id) and precedes(pins, order[j].id, pit.id)
  }

  k = i
    + (order[i..j].find_where(pit => pins.has(Pin { earlier: order[j].id, later: pit.id })) else 0)
  pinned_precedes(pins, Pin { earlier: order[j].id, later: order[k].id })
  if place(asked, order[k].id) < place(asked, order[i].id) {
    sunk_pit_precedes(order, asked, pins, i, k)
    prove every pit in order {
      if precedes(pins, order[k].id, pit.id) { precedes(pins, order[j].id, pit.id) }
    } by {
      chains_join(pins, order[j].id, order[k].id, pit.id)
    }
  }
}

// So if the pins allow what's asked, no pit that's named sinks at all.
pub proof fn allowed_order_is_followed(order: [Pit], asked: [PitId], pins: [Pin]) {
  require sinks_only_for_pins(order, asked, pins) and is_allowed(asked, pins)
  claim every j in 0..order.size {
    every i in 0..j {
      if asked.has(order[j].id) { place(asked, order[i].id) <= place(asked, order[j].id) }
    }
  } by {
    sunk_pit_precedes(order, asked, pins, i, j)
  }
}

// An order that suits each pin suits every chain of them.
pub proof fn suits_every_chain(asked: [PitId], pins: [Pin]) {
  require every pin in pins { place(asked, pin.earlier) >= place(asked, pin.later) }
  claim every a in asked {
    every b in asked {
      if precedes(pins, a, b) { place(asked, a) >= place(asked, b) }
    }
  } by {
    prove every chain: Chain { not is_chain(chain.links, pins, a, b) } by {
      suits_chain(chain.links, asked, pins, a, b)
    }
  }
}

proof fn suits_chain(links: [Pin], asked: [PitId], pins: [Pin], a: PitId, b: PitId) {
  require every pin in pins { place(asked, pin.earlier) >= place(asked, pin.later) }
  require is_chain(links, pins, a, b)
  decreases links.size
  claim place(asked, a) >= place(asked, b)

  if links.size > 1 { suits_chain(links[1..], asked, pins, links[0].later, b) }
}

// If every pin from these pits leads to another of them, and none to `b`, then no chain does.
proof fn no_chain_leaves(reached: [PitId], pins: [Pin], a: PitId, b: PitId) {
  require reached.has(a)
  require every pin in pins {
    if reached.has(pin.earlier) { reached.has(pin.later) and pin.later != b }
  }

  claim not precedes(pins, a, b)

  prove every chain: Chain { not is_chain(chain.links, pins, a, b) } by {
    chain_stays(chain.links, reached, pins, a, b)
  }
}

proof fn chain_stays(links: [Pin], reached: [PitId], pins: [Pin], a: PitId, b: PitId) {
  require reached.has(a)
  require every pin in pins {
    if reached.has(pin.earlier) { reached.has(pin.later) and pin.later != b }
  }

  decreases links.size
  claim not is_chain(links, pins, a, b)

  if links.size > 1 and is_chain(links, pins, a, b) {
    chain_stays(links[1..], reached, pins, links[0].later, b)
  }
}
