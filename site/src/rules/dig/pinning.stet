// What a dig's pins say about its shelves, and adding or removing one.
part of dig

// What the pins say about the pits on the shelves, even by way of a pit that's off them.
pub fn Dig.shelf_pins(self) -> List<Pin> {
  claim every pin in result {
    is_on_shelves(@pits, pin.earlier) and is_on_shelves(@pits, pin.later)
  }

  claim every a: PitId {
    every b: PitId {
      if is_on_shelves(@pits, a) and is_on_shelves(@pits, b) {
        precedes(result, a, b) == precedes(@pins, a, b)
      }
    }
  }

  var remaining = @pins
  for done, pit in @pits {
    invariant every pin in remaining {
      is_left(@pits, done, pin.earlier) and is_left(@pits, done, pin.later)
    }

    invariant respects(@pits, remaining)

    // Of the pits that are left, the remaining pins say just what all the pins did.
    invariant every a: PitId {
      every b: PitId {
        if is_left(@pits, done, a) and is_left(@pits, done, b) {
          precedes(remaining, a, b) == precedes(@pins, a, b)
        }
      }
    }

    if pit.is_shelved() { continue }
    spec before = remaining
    remaining = bypass(remaining, pit.id)
    proof pins.bypass_keeps_clues(before, pit.id, remaining)
  }

  remaining
}

// A pin that this order of the shelves would break.
pub fn Dig.pin_against(self, order: [PitId]) -> Pin? {
  claim if result is some(pin) {
    precedes(@pins, pin.earlier, pin.later)
      and 0 <= place(order, pin.earlier) < place(order, pin.later)
  }

  claim if is_permutation(order, shelf_order(@pits)) {
    (result is none) == is_allowed(order, @pins)
  }

  clues = @shelf_pins()
  for pin in clues {
    (some(earlier), some(later)) = (order.find(pin.earlier), order.find(pin.later)) else continue
    proof pins.pinned_precedes(clues, pin)
    if earlier < later { return pin }
  }

  proof if is_permutation(order, shelf_order(@pits)) { pins.suits_every_chain(order, clues) }

  none
}

// Whether the bottom of the shelves may be called the older end.
pub fn Dig.is_dated(self) -> Bool {
  claim result == any a in @pits {
    any b in @pits {
      a.is_shelved() and b.is_shelved() and precedes(@pins, a.id, b.id)
    }
  }

  clues = @shelf_pins()
  proof if clues.size > 0 { pins.pinned_precedes(clues, clues[0]) }
  not clues.is_empty()
}

// Her order of the shelves is spoiled only if the pins won't let it be kept either way up.
pub spec fn spares_shelves(now: Dig, was: Dig) -> Bool {
  shelves = shelf_order(was.pits)
  not (is_allowed(shelves, now.pins) or is_allowed(shelves.reversed(), now.pins))
    or shelf_order(now.pits) == shelves
    or shelf_order(now.pits) == shelves.reversed()
}

// Adds a pin, and moves the pits to suit it. Returns false if it contradicts the other pins, or
// names a pit that isn't there.
pub fn Dig.pin(edit self, pin: Pin) -> Bool {
  claim has_same_finds(self, old self)
  claim if result { @pins.has(pin) } else { identical(self, old self) }
  claim every other in old @pins { @pins.has(other) }
  claim every other in @pins { other == pin or (old @pins).has(other) }

  // No pit moves for a pin that the order already agrees with, and the stack is turned over if
  // that's enough.
  claim if respects(old @pits, [pin]) { @pits == old @pits }
  claim if result and respects((old @pits).reversed(), @pins) { @pits == (old @pits).reversed() }
  claim if result { spares_shelves(self, old self) }

  // A true clue is never turned away.
  claim if not result and has_pit(@pits, pin.earlier) and has_pit(@pits, pin.later) {
    every order: List<Pit> {
      not (is_permutation(order, @pits) and respects(order, @pins + [pin]))
    }
  }

  if @pins.has(pin) { return true }
  if not has_pit(@pits, pin.earlier) or not has_pit(@pits, pin.later) { return false }
  wanted = @pins + [pin]

  // Turning the whole stack over costs nothing in fit, so that's better than moving a few pits.
  turned = @pits.reversed()
  if respects(turned, wanted) {
    proof shelves_turn_too(@pits)
    @pits = turned
  } else if not respects(@pits, wanted) {
    pinned = Dig { ..self, pits: honor(@pits, wanted) else return false, pins: wanted }
    shelves = @shelved().map(pit => pit.id)

    // Without this step, the proof takes a long search.
    prove identical(shelves[..], shelf_order(@pits))
    self = pinned.either_way_up(shelves)
  }

  @pins = wanted
  true
}

// Arranges the shelves in this order, or upside down if the pins allow only that. A pit that's off
// them makes way.
fn Dig.either_way_up(self, order: [PitId]) -> Dig {
  proved require is_permutation(order, shelf_order(@pits))
  claim has_same_finds(result, self) and identical(result.pins, @pins)
  claim if is_allowed(order, @pins) or is_allowed(order.reversed(), @pins) {
    shelf_order(result.pits) == order or shelf_order(result.pits) == order.reversed()
  }

  turned = order.reversed()
  must_turn = @pin_against(order) is not none and @pin_against(turned) is none
  @arranged(if must_turn { turned } else { order })
}

pub fn Dig.unpin(edit self, pin: Pin) {
  claim identical(@pits, old @pits) and identical(@styles, old @styles)
  claim @pins == (old @pins).filter(other => other != pin)

  @pins.retain(other => other != pin)
}
