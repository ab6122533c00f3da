// Dating clues, and the orders that they allow.
//
// An order runs from the top shelf to the bottom. As in the ground, what's earlier lies lower.
import json { Json }
import ./finds { Pit, PitId }

part proofs/pins

pub data Pin { earlier: PitId, later: PitId }
pub Pin is Json

pub fn Pin.touches(self, id: PitId) -> Bool { @earlier == id or @later == id }

pub spec data Chain { links: List<Pin> }

// Whether these are some of the pins, laid end to end from the one pit to the other.
pub spec fn is_chain(links: [Pin], pins: [Pin], earlier: PitId, later: PitId) -> Bool {
  links.size > 0
    and links[0].earlier == earlier
    and links[links.size - 1].later == later
    and (every link in links { pins.has(link) })
    and every at in 1..links.size { links[at - 1].later == links[at].earlier }
}

// Whether the pins put one pit before another, directly or by way of any others.
pub spec fn precedes(pins: [Pin], earlier: PitId, later: PitId) -> Bool {
  opaque

  any chain: Chain { is_chain(chain.links, pins, earlier, later) }
}

pub fn has_chain(pins: [Pin], earlier: PitId, later: PitId) -> Bool {
  claim result == precedes(pins, earlier, later)

  var reached: List<PitId> = [earlier], done = 0
  while done < reached.size {
    // Every pin from a pit that's done has been followed.
    invariant every pin in pins {
      if reached[..done].has(pin.earlier) { reached.has(pin.later) and pin.later != later }
    }

    from = reached[done]
    for pin in pins {
      invariant every id in reached { id == earlier or precedes(pins, earlier, id) }

      if pin.earlier != from { continue }
      proof pinned_precedes(pins, pin)
      proof chains_join(pins, earlier, from, pin.later)
      if pin.later == later { return true }
      if not reached.has(pin.later) { reached.push(pin.later) }
    }

    done += 1
  }

  proof no_chain_leaves(reached, pins, earlier, later)
  false
}

// A pit that isn't named counts as above all those that are.
pub spec fn place(asked: [PitId], id: PitId) -> Int { asked.find(id) else -1 }

// Whether no pit is asked to lie above one that it precedes.
pub spec fn is_allowed(asked: [PitId], pins: [Pin]) -> Bool {
  every a in asked {
    every b in asked {
      if precedes(pins, a, b) { place(asked, a) >= place(asked, b) }
    }
  }
}

pub spec fn follows(order: [Pit], asked: [PitId]) -> Bool {
  every j in 0..order.size {
    every i in 0..j { place(asked, order[i].id) <= place(asked, order[j].id) }
  }
}

// A pit lies below one that it was asked to be above only if it's pinned under that one, or under
// one between them.
pub spec fn sinks_only_for_pins(order: [Pit], asked: [PitId], pins: [Pin]) -> Bool {
  every j in 0..order.size {
    every i in 0..j {
      place(asked, order[i].id) <= place(asked, order[j].id)
        or any k in i..j { pins.has(Pin { earlier: order[j].id, later: order[k].id }) }
    }
  }
}

// Whether each pin's earlier pit lies below its later one.
pub fn respects(order: [Pit], pins: [Pin]) -> Bool {
  claim result == every i in 0..order.size {
    every j in 0..order.size {
      if pins.has(Pin { earlier: order[i].id, later: order[j].id }) { i > j }
    }
  }

  for lower in 0..order.size {
    for upper in 0..=lower {
      if pins.has(Pin { earlier: order[upper].id, later: order[lower].id }) { return false }
    }
  }

  true
}

// Whether one of the others is pinned as later than this pit, and so has to go above it.
fn is_covered(pit: Pit, others: [Pit], pins: [Pin]) -> Bool {
  others.any(other => pins.has(Pin { earlier: pit.id, later: other.id }))
}

// Follows the wished-for order, but holds each pit back until those that cover it are placed.
// Returns none if the pins contradict each other.
pub fn honor(wish: [Pit], pins: [Pin]) -> List<Pit>? {
  claim if result is some(order) { is_permutation(order, wish) and respects(order, pins) }
  claim if respects(wish, pins) { result is some(order) and order == wish }
  claim every asked: List<PitId> {
    if follows(wish, asked) and result is some(order) { sinks_only_for_pins(order, asked, pins) }
  }

  // It gives up only when no order at all would do.
  claim if result is none {
    every order: List<Pit> { not (is_permutation(order, wish) and respects(order, pins)) }
  }

  var placed = List<Pit>(), waiting: List<Pit> = wish
  while not waiting.is_empty() {
    invariant is_permutation(placed + waiting, wish)
    invariant respects(placed, pins)
    invariant every pit in placed { not is_covered(pit, waiting, pins) }
    invariant if respects(wish, pins) {
      identical(placed[..], wish[..placed.size]) and identical(waiting[..], wish[placed.size..])
    }

    invariant every asked: List<PitId> {
      if follows(wish, asked) { is_under_way(placed, waiting, asked, pins) }
    }

    next = waiting.find_where(pit => not is_covered(pit, waiting, pins)) else {
      prove every order: List<Pit> {
        not (is_permutation(order, wish) and respects(order, pins))
      } by {
        deadlock(waiting, wish, order, pins)
      }

      return none
    }

    prove every asked: List<PitId> {
      if follows(wish, asked) {
        is_under_way(placed + [waiting[next]], waiting.without(next), asked, pins)
      }
    } by {
      place_next(placed, waiting, next, asked, pins)
    }

    placed.push(waiting.remove(next))
  }

  placed
}

// Either it's a pin that doesn't touch the pit, or it stands for two that meet there.
pub spec fn is_left_without(id: PitId, pins: [Pin], pin: Pin) -> Bool {
  (pins.has(pin) and pin.earlier != id and pin.later != id)
    or (pins.has(Pin { ..pin, later: id }) and pins.has(Pin { ..pin, earlier: id }))
}

// Takes a pit out of the pins, and keeps what they imply about the others.
pub fn bypass(pins: [Pin], id: PitId) -> List<Pin> {
  claim every pin: Pin { result.has(pin) == is_left_without(id, pins, pin) }

  var kept = pins.filter(pin => not pin.touches(id))
  arriving = pins.filter(pin => pin.later == id)
  leaving = pins.filter(pin => pin.earlier == id)
  for i, below in arriving {
    invariant every pin in kept { is_left_without(id, pins, pin) }
    invariant every pin in pins { pin.touches(id) or kept.has(pin) }
    invariant every a in arriving[..i] {
      every b in leaving { kept.has(Pin { ..a, later: b.later }) }
    }

    for j, above in leaving {
      invariant every b in leaving[..j] { kept.has(Pin { ..below, later: b.later }) }

      implied = Pin { earlier: below.earlier, later: above.later }
      if not kept.has(implied) { kept.push(implied) }
    }
  }

  kept
}

// So no clue about two other pits is lost, and none is made up.
pub proof fn bypass_keeps_clues(pins: [Pin], id: PitId, kept: [Pin]) {
  require not pins.has(Pin { earlier: id, later: id })
  require every pin: Pin { kept.has(pin) == is_left_without(id, pins, pin) }
  claim every a: PitId {
    every b: PitId {
      if a != id and b != id { precedes(kept, a, b) == precedes(pins, a, b) }
    }
  }

  // A pin that's kept is a chain of one link, or of two that meet at the pit.
  prove every pin in kept { precedes(pins, pin.earlier, pin.later) } by {
    prove kept.has(pin)
    pinned_precedes(pins, pin)
    pinned_precedes(pins, Pin { ..pin, later: id })
    pinned_precedes(pins, Pin { ..pin, earlier: id })
    chains_join(pins, pin.earlier, id, pin.later)
  }

  prove every a: PitId {
    every b: PitId {
      if a != id and b != id { precedes(kept, a, b) == precedes(pins, a, b) }
    }
  } by {
    prove every chain: Chain {
      if is_chain(chain.links, kept, a, b) { precedes(pins, a, b) }
    } by {
      implied_chain(chain.links, kept, pins, a, b)
    }

    prove every chain: Chain {
      if is_chain(chain.links, pins, a, b) { precedes(kept, a, b) }
    } by {
      bypassed_chain(chain.links, pins, id, kept, a, b)
    }
  }
}
