// A table of finds, in its current order, with the student's pins. Only this file can change one.
import json { Json }
import ./finds { Pit, PitId, Style }
import ./fit
import ./pins { Pin, bypass, honor, respects }

pub type Dig {
  pub readonly styles: List<Style>,
  // These run from the top shelf down. A pit that's off the shelves still has a place among them.
  pub readonly pits: List<Pit>,
  pub readonly pins: List<Pin> = [],
}
  claim respects(@pits, @pins)
  claim every pit in @pits { pit.counts.size == @styles.size }

pub Dig is Json

pub fn Dig.new(take styles: List<Style>, take pits: List<Pit>) -> Dig {
  require pits.all(pit => pit.counts.size == styles.size)

  Dig { styles, pits }
}

pub fn Dig.pit(self, id: PitId) -> Pit? { @pits.first_where(pit => pit.id == id) }

pub fn Dig.name_of(self, id: PitId) -> Text { @pit(id)?.name else "A missing pit" }

fn on_shelves(pits: [Pit]) -> List<Pit> { pits.filter(pit => pit.is_shelved()) }

pub fn Dig.shelved(self) -> List<Pit> { on_shelves(@pits) }

pub fn Dig.climb(self) -> Int { fit.total_climb(@shelved(), @styles.size) }

pub fn Dig.score(self) -> Int { fit.score(@shelved(), @styles.size) }

// What the pins say about the pits on the shelves, even by way of a pit that's off them.
pub fn Dig.shelf_pins(self) -> List<Pin> {
  claim if @pins.is_empty() { result.is_empty() }

  var remaining = @pins
  for pit in @pits {
    if not pit.is_shelved() { remaining = bypass(remaining, pit.id) }
  }

  remaining
}

// A pin that this order of the shelves would break.
pub fn Dig.pin_against(self, order: [PitId]) -> Pin? {
  for pin in @shelf_pins() {
    (some(earlier), some(later)) = (order.find(pin.earlier), order.find(pin.later)) else continue
    if earlier < later { return pin }
  }

  none
}

// Whether the bottom of the shelves may be called the older end.
pub fn Dig.is_dated(self) -> Bool {
  claim if @pins.is_empty() { not result }

  not @shelf_pins().is_empty()
}

// The same pits, each with its name and all its counts, under the same styles.
spec fn has_same_finds(a: Dig, b: Dig) -> Bool {
  is_permutation(a.pits, b.pits) and identical(a.styles, b.styles)
}

// Puts the pits as near to this order as the pins allow. Any that aren't named go as high as they
// can.
pub fn Dig.arranged(self, order: [PitId]) -> Dig {
  claim has_same_finds(result, self) and identical(result.pins, @pins)

  wish = @pits.sorted_by(pit => order.find(pit.id) else -1)
  pits = honor(wish, @pins) else panic("the current order shows that the pins can be honored")
  Dig { ..self, pits }
}

// Every automatic move comes through here, so the search that proposes it needn't be trusted.
pub fn Dig.improve(edit self, order: [PitId]) -> Bool {
  claim has_same_finds(self, old self) and identical(@pins, old @pins)
  claim if result { @climb() < old @climb() } else { identical(self, old self) }

  proposed = @arranged(order)
  if proposed.climb() >= @climb() { return false }
  self = proposed
  true
}

// Adds a pin, and moves the pits to suit it. Returns false if it contradicts the other pins.
pub fn Dig.pin(edit self, pin: Pin) -> Bool {
  claim has_same_finds(self, old self)
  claim if result { @pins.has(pin) } else { identical(self, old self) }
  claim every other in old @pins { @pins.has(other) }

  if @pins.has(pin) { return true }
  wanted = @pins + [pin]

  // Turning the whole stack over costs nothing in fit, so that's better than moving a few pits.
  turned = @pits.reversed()
  wish = if respects(turned, wanted) { turned } else { @pits }
  @pits = honor(wish, wanted) else return false
  @pins = wanted
  true
}

pub fn Dig.unpin(edit self, pin: Pin) {
  claim identical(@pits, old @pits)
  claim @pins == (old @pins).filter(other => other != pin)

  @pins.retain(other => other != pin)
}

pub fn Dig.set_aside(edit self, id: PitId, is_aside: Bool) {
  claim @pits.size == old @pits.size and identical(@pins, old @pins)
  claim every at in 0..@pits.size { @pits[at].counts == (old @pits)[at].counts }

  at = @pits.find_where(pit => pit.id == id) else return
  @pits[at].is_aside = is_aside
}
