// A table of finds, in its current order, with the student's pins. Only this file can change one.
import json { Json }
import ./finds { Count, Pit, PitId, Style, Ware, has_distinct_ids, has_distinct_wares, max_pits }
import ./fit
import ./pins {
  Pin, bypass, follows, honor, is_allowed, place, precedes, respects, sinks_only_for_pins,
}

part proofs/dig

pub type Dig {
  pub readonly styles: List<Style>,
  // These run from the top shelf down. A pit that's off the shelves still has a place among them.
  pub readonly pits: List<Pit>,
  pub readonly pins: List<Pin> = [],
  // For each pit that she has set aside, the shelves as they were just before. Its place among
  // `pits` won't do, since a pin can change that without moving a shelf. This only settles ties.
  old_shelves: Map<PitId, List<PitId>> = Map(),
}
  claim respects(@pits, @pins)
  claim every pit in @pits { pit.counts.size == @styles.size }
  // allow(slow-guard): A dig has a few dozen pits, and is only read from this browser.
  claim every pin in @pins { has_pit(@pits, pin.earlier) and has_pit(@pits, pin.later) }
  claim has_distinct_ids(@pits) and has_distinct_wares(@styles)

pub Dig is Json

pub fn Dig.new(take styles: List<Style>, take pits: List<Pit>) -> Dig {
  require pits.all(pit => pit.counts.size == styles.size)
  require has_distinct_ids(pits) and has_distinct_wares(styles)
  claim result.styles == styles and result.pits == pits and result.pins.is_empty()

  Dig { styles, pits }
}

fn has_pit(pits: [Pit], id: PitId) -> Bool { pits.any(pit => pit.id == id) }

fn ids_of(pits: [Pit]) -> List<PitId> { pits.map(pit => pit.id) }

pub fn Dig.pit(self, id: PitId) -> Pit? { @pits.first_where(pit => pit.id == id) }

pub fn Dig.name_of(self, id: PitId) -> Text { @pit(id)?.name else "A missing pit" }

fn on_shelves(pits: [Pit]) -> List<Pit> { pits.filter(pit => pit.is_shelved()) }

pub fn Dig.shelved(self) -> List<Pit> {
  claim result == @pits.filter(pit => pit.is_shelved())

  on_shelves(@pits)
}

pub fn Dig.unshelved(self) -> List<Pit> { @pits.filter(pit => not pit.is_shelved()) }

pub fn Dig.climb(self) -> Int {
  claim result == fit.all_rises(@shelved(), @styles.size)

  fit.total_climb(@shelved(), @styles.size)
}

pub fn Dig.score(self) -> Int {
  claim result == fit.exact_score(@shelved(), @styles.size)

  fit.score(@shelved(), @styles.size)
}

spec fn is_on_shelves(pits: [Pit], id: PitId) -> Bool {
  any pit in pits { pit.id == id and pit.is_shelved() }
}

// The ids of the pits on the shelves, from the top down.
pub spec fn shelf_order(pits: [Pit]) -> [PitId] {
  pits.filter(pit => pit.is_shelved()).map(pit => pit.id)
}

// What the pins say about the pits on the shelves, even by way of a pit that's off them.
pub fn Dig.shelf_pins(self) -> List<Pin> {
  claim if @pins.is_empty() { result.is_empty() }
  claim every pin in result {
    is_on_shelves(@pits, pin.earlier) and is_on_shelves(@pits, pin.later)
  }

  claim every a: PitId {
    every b: PitId {
      if is_on_shelves(@pits, a) and is_on_shelves(@pits, b) {
        precedes(result, a, b) == precedes(@pins, a, b)
      }
    }
  }

  var remaining = @pins
  for done, pit in @pits {
    invariant every pin in remaining {
      is_left(@pits, done, pin.earlier) and is_left(@pits, done, pin.later)
    }

    invariant respects(@pits, remaining)

    // Of the pits that are left, the remaining pins say just what all the pins did.
    invariant every a: PitId {
      every b: PitId {
        if is_left(@pits, done, a) and is_left(@pits, done, b) {
          precedes(remaining, a, b) == precedes(@pins, a, b)
        }
      }
    }

    if pit.is_shelved() { continue }
    spec before = remaining
    remaining = bypass(remaining, pit.id)
    proof pins.bypass_keeps_clues(before, pit.id, remaining)
  }

  remaining
}

// A pin that this order of the shelves would break.
pub fn Dig.pin_against(self, order: [PitId]) -> Pin? {
  claim if result is some(pin) {
    precedes(@pins, pin.earlier, pin.later)
      and 0 <= place(order, pin.earlier) < place(order, pin.later)
  }

  claim if is_permutation(order, shelf_order(@pits)) {
    (result is none) == is_allowed(order, @pins)
  }

  clues = @shelf_pins()
  for pin in clues {
    (some(earlier), some(later)) = (order.find(pin.earlier), order.find(pin.later)) else continue
    proof pins.pinned_precedes(clues, pin)
    if earlier < later { return pin }
  }

  proof if is_permutation(order, shelf_order(@pits)) { pins.suits_every_chain(order, clues) }

  none
}

// Whether the bottom of the shelves may be called the older end.
pub fn Dig.is_dated(self) -> Bool {
  claim if @pins.is_empty() { not result }
  claim result == any a in @pits {
    any b in @pits {
      a.is_shelved() and b.is_shelved() and precedes(@pins, a.id, b.id)
    }
  }

  clues = @shelf_pins()
  proof if clues.size > 0 { pins.pinned_precedes(clues, clues[0]) }
  not clues.is_empty()
}

// The same pits, each with its name and all its counts, under the same styles.
pub spec fn has_same_finds(a: Dig, b: Dig) -> Bool {
  is_permutation(a.pits, b.pits) and identical(a.styles, b.styles)
}

// Puts the pits as near to this order as the pins allow. Any that aren't named go as high as they
// can.
pub fn Dig.arranged(self, order: [PitId]) -> Dig {
  claim has_same_finds(result, self) and identical(result.pins, @pins)
  claim sinks_only_for_pins(result.pits, order, @pins)

  // An order of the shelves that the pins allow is just what they're given.
  claim if is_permutation(order, shelf_order(@pits)) and is_allowed(order, @pins) {
    shelf_order(result.pits) == order
  }

  wish = @pits.sorted_by(pit => order.find(pit.id) else -1)
  pits = honor(wish, @pins) else panic("the current order shows that the pins can be honored")
  prove follows(wish, order)

  // Without this step, the proof takes a long search.
  proof permutation_distinct(pits, @pits, pit => pit.id)
  proof if is_permutation(order, shelf_order(@pits)) and is_allowed(order, @pins) {
    shelves_are_as_asked(pits, @pits, order, @pins)
  }

  Dig { ..self, pits }
}

// It has less climb, and a figure that's no lower.
pub spec fn fits_better(now: Dig, was: Dig) -> Bool {
  (a, b) = (now.pits.filter(pit => pit.is_shelved()), was.pits.filter(pit => pit.is_shelved()))
  fit.all_rises(a, now.styles.size) < fit.all_rises(b, was.styles.size)
    and fit.exact_score(a, now.styles.size) >= fit.exact_score(b, was.styles.size)
}

// Every automatic move comes through here, so the search that proposes it needn't be trusted.
pub fn Dig.improve(edit self, order: [PitId]) -> Bool {
  claim has_same_finds(self, old self) and identical(@pins, old @pins)
  claim if result { fits_better(self, old self) } else { identical(self, old self) }
  claim result == ((old self).arranged(order).climb() < old @climb())

  // The figure that the student watches never drops.
  claim @score() >= old @score()

  proposed = @arranged(order)
  if proposed.climb() >= @climb() { return false }
  proof fit.less_climb_scores_no_worse(proposed.shelved(), @shelved(), @styles.size)
  self = proposed
  true
}

// Her order of the shelves is spoiled only if the pins won't let it be kept either way up.
pub spec fn spares_shelves(now: Dig, was: Dig) -> Bool {
  shelves = shelf_order(was.pits)
  not (is_allowed(shelves, now.pins) or is_allowed(shelves.reversed(), now.pins))
    or shelf_order(now.pits) == shelves
    or shelf_order(now.pits) == shelves.reversed()
}

// Adds a pin, and moves the pits to suit it. Returns false if it contradicts the other pins, or
// names a pit that isn't there.
pub fn Dig.pin(edit self, pin: Pin) -> Bool {
  claim has_same_finds(self, old self)
  claim if result { @pins.has(pin) } else { identical(self, old self) }
  claim every other in old @pins { @pins.has(other) }
  claim every other in @pins { other == pin or (old @pins).has(other) }

  // No pit moves for a pin that the order already agrees with, and the stack is turned over if
  // that's enough.
  claim if respects(old @pits, [pin]) { @pits == old @pits }
  claim if result and respects((old @pits).reversed(), @pins) { @pits == (old @pits).reversed() }
  claim if result { spares_shelves(self, old self) }

  // A true clue is never turned away.
  claim if not result and has_pit(@pits, pin.earlier) and has_pit(@pits, pin.later) {
    every order: List<Pit> {
      not (is_permutation(order, @pits) and respects(order, @pins + [pin]))
    }
  }

  if @pins.has(pin) { return true }
  if not has_pit(@pits, pin.earlier) or not has_pit(@pits, pin.later) { return false }
  wanted = @pins + [pin]

  // Turning the whole stack over costs nothing in fit, so that's better than moving a few pits.
  turned = @pits.reversed()
  if respects(turned, wanted) {
    proof shelves_turn_too(@pits)
    @pits = turned
  } else if not respects(@pits, wanted) {
    pinned = Dig { ..self, pits: honor(@pits, wanted) else return false, pins: wanted }
    shelves = @shelved().map(pit => pit.id)

    // Without this step, the proof takes a long search.
    prove identical(shelves[..], shelf_order(@pits))
    self = pinned.either_way_up(shelves)
  }

  @pins = wanted
  true
}

// Arranges the shelves in this order, or upside down if the pins allow only that. A pit that's off
// them makes way.
fn Dig.either_way_up(self, order: [PitId]) -> Dig {
  proved require is_permutation(order, shelf_order(@pits))
  claim has_same_finds(result, self) and identical(result.pins, @pins)
  claim if is_allowed(order, @pins) or is_allowed(order.reversed(), @pins) {
    shelf_order(result.pits) == order or shelf_order(result.pits) == order.reversed()
  }

  turned = order.reversed()
  must_turn = @pin_against(order) is not none and @pin_against(turned) is none
  @arranged(if must_turn { turned } else { order })
}

pub fn Dig.unpin(edit self, pin: Pin) {
  claim identical(@pits, old @pits) and identical(@styles, old @styles)
  claim @pins == (old @pins).filter(other => other != pin)

  @pins.retain(other => other != pin)
}

spec fn with_standing(pits: [Pit], id: PitId, is_aside: Bool) -> [Pit] {
  pits.map(pit => if pit.id == id { Pit { ..pit, is_aside } } else { pit })
}

// That one pit is set aside, and no other pit, count or pin differs.
pub spec fn is_set_aside(now: Dig, was: Dig, id: PitId) -> Bool {
  identical(now.styles, was.styles)
    and identical(now.pins, was.pins)
    and now.pits == with_standing(was.pits, id, true)
}

pub fn Dig.set_aside(edit self, id: PitId) {
  claim @pits.size == old @pits.size and identical(@pins, old @pins)
  claim is_set_aside(self, old self, id)

  at = @pits.find_where(pit => pit.id == id) else return
  @old_shelves[id] = ids_of(@shelved())
  @pits[at].is_aside = true
}

spec fn other_shelves(pits: [Pit], id: PitId) -> [Pit] {
  pits.filter(pit => pit.is_shelved()).filter(pit => pit.id != id)
}

// That one pit is no longer set aside. No count or pin differs, and the other shelves keep their
// order.
pub spec fn is_put_back(now: Dig, was: Dig, id: PitId) -> Bool {
  identical(now.styles, was.styles)
    and identical(now.pins, was.pins)
    and is_permutation(now.pits, with_standing(was.pits, id, false))
    and other_shelves(now.pits, id) == other_shelves(was.pits, id)
}

// No other place that the pins allow for this pit would leave the shelves with less climb.
pub spec fn is_best_placed(dig: Dig, id: PitId) -> Bool {
  (shelves, others) = (dig.pits.filter(pit => pit.is_shelved()), other_shelves(dig.pits, id))
  every pit in shelves {
    pit.id != id or every at in 0..=others.size {
      tried = others[..at] + [pit] + others[at..]
      not is_allowed(tried.map(it => it.id), dig.pins)
        or fit.all_rises(shelves, dig.styles.size) <= fit.all_rises(tried, dig.styles.size)
    }
  }
}

pub fn Dig.put_back(edit self, id: PitId) {
  claim is_put_back(self, old self, id)
  claim is_best_placed(self, id)

  at = @pits.find_where(pit => pit.id == id) else return
  @pits[at].is_aside = false
  old_shelves = @old_shelves.swap_remove(id) else []
  shelves = @shelved()
  proof standing_leaves_others(old @pits, id, false)
  row = shelves.find_where(pit => pit.id == id) else return
  best = @best_place(row, old_shelves)
  spec before = self
  @move_shelf(row, best)
  proof best_move_places_best(self, before, row, best)
}

fn Dig.move_shelf(edit self, from: Int, to: Int) {
  spec was = (old @pits).filter(pit => pit.is_shelved())
  proved require 0 <= from < was.size and 0 <= to < was.size and may_move(was, from, to, @pins)
  claim has_same_finds(self, old self) and identical(@pins, old @pins)
  claim @pits.filter(pit => pit.is_shelved()) == exact_move(was, from, to)
  claim other_shelves(@pits, was[from].id) == other_shelves(old @pits, was[from].id)

  // Arranging would also move the rows of the pits that are off the shelves.
  if from == to { return }

  order = ids_of(moved(@shelved(), from, to))
  @pits = @arranged(order).pits
  proof moves_one_shelf(@pits, old @pits, from, to)
}

fn moved(pits: [Pit], from: Int, to: Int) -> List<Pit> {
  require 0 <= from < pits.size and 0 <= to < pits.size
  claim result == exact_move(pits, from, to) and is_permutation(result, pits)

  others = pits[..from] + pits[from + 1..]
  others[..to] + [pits[from]] + others[to..]
}

// Where the pit on this row of the shelves should go. A tie goes to its old place, or else to the
// highest.
fn Dig.best_place(self, row: Int, old_shelves: [PitId]) -> Int {
  spec was = @pits.filter(pit => pit.is_shelved())
  proved require 0 <= row < was.size
  claim 0 <= result < was.size and may_move(was, row, result, @pins)
  claim is_best_move(was, row, result, @pins, @styles.size)

  shelves = @shelved()
  var best: Int? = none, least = (0, 0)
  for to in 0..shelves.size {
    invariant if best is some(at) {
      0 <= at < to
        and may_move(was, row, at, @pins)
        and least.0 == climb_after(was, row, at, @styles.size)
    }

    invariant every at in 0..to {
      if may_move(was, row, at, @pins) {
        best is not none and least.0 <= climb_after(was, row, at, @styles.size)
      }
    }

    tried = moved(shelves, row, to)
    prove is_permutation(ids_of(tried), shelf_order(@pits))
    if @pin_against(ids_of(tried)) is not none { continue }

    // Several places may suit the old shelves, if others have joined them, or if none were
    // recorded. Its row is then the best guess.
    rank = if not agree(ids_of(tried), old_shelves) { 2 } else if to == row { 0 } else { 1 }
    cost = (fit.total_climb(tried, @styles.size), rank)
    if best is none or cost < least { (best, least) = (some(to), cost) }
  }

  best else panic("the pins allow the place that it has")
}

// Whether the pits that are in both orders come in the same sequence.
fn agree(a: [PitId], b: [PitId]) -> Bool { a.filter(id => b.has(id)) == b.filter(id => a.has(id)) }

// The rest of this file is for entering counts.

pub fn Dig.rename_pit(edit self, id: PitId, name: Text) {
  claim identical(@styles, old @styles) and identical(@pins, old @pins)
  claim @pits == (old @pits).map(was => if was.id == id { Pit { ..was, name } } else { was })

  at = @pits.find_where(pit => pit.id == id) else return
  @pits[at].name = name
}

pub fn Dig.set_count(edit self, id: PitId, ware: Ware, count: Count) {
  claim has_same_pits(self, old self) and identical(@styles, old @styles)
  claim every row, was in old @pits {
    every column, style in @styles {
      @pits[row].counts[column]
        == if was.id == id and style.ware == ware { count } else { was.counts[column] }
    }
  }

  row = @pits.find_where(pit => pit.id == id) else return
  column = @styles.find_where(style => style.ware == ware) else return
  @pits[row].counts[column] = count
}

pub fn Dig.has_room_for_pit(self) -> Bool { @pits.size < max_pits }

pub fn Dig.add_pit(edit self) {
  claim identical(@styles, old @styles) and identical(@pins, old @pins)
  claim (old @pits).is_prefix_of(@pits)
  claim @pits.size == old @pits.size + if old @pits.size < max_pits { 1 } else { 0 }

  // It has no sherds, and inherits no pin.
  claim every added in @pits[old @pits.size..] {
    added.counts.all(count => count == 0)
      and not added.is_aside
      and not @pins.any(pin => pin.earlier == added.id or pin.later == added.id)
  }

  if not @has_room_for_pit() { return }
  var id = 0
  while has_pit(@pits, id) { id += 1 }
  name = unused_name("Pit", @pits.map(pit => pit.name))
  @pits.push(Pit { id, name, counts: List.filled(@styles.size, 0) })
}

// Its pins go with it.
pub fn Dig.remove_pit(edit self, id: PitId) {
  claim identical(@styles, old @styles)
  claim @pits == (old @pits).filter(pit => pit.id != id)
  claim @pins == (old @pins).filter(pin => pin.earlier != id and pin.later != id)

  at = @pits.find_where(pit => pit.id == id) else return
  _ = @pits.remove(at)
  @pins.retain(pin => not pin.touches(id))

  // A new pit may be given its id.
  _ = @old_shelves.swap_remove(id)
  for _, edit shelves in @old_shelves { shelves.retain(other => other != id) }
}

pub fn Dig.spare_ware(self) -> Ware? {
  Ware.all.first_where(ware => not @styles.any(style => style.ware == ware))
}

// The same pits in the same order, with the same names, standing and pins, whatever their counts.
spec fn has_same_pits(a: Dig, b: Dig) -> Bool {
  identical(a.pins, b.pins)
    and a.pits.size == b.pits.size
    and every at, pit in a.pits { pit == Pit { ..b.pits[at], counts: pit.counts } }
}

pub fn Dig.add_style(edit self) {
  spec is_full = every ware: Ware { (old @styles).any(style => style.ware == ware) }
  claim has_same_pits(self, old self) and (old @styles).is_prefix_of(@styles)
  claim @styles.size == old @styles.size + if is_full { 0 } else { 1 }
  claim every at, was in old @pits {
    @pits[at].counts == if is_full { was.counts } else { was.counts + [0] }
  }

  ware = @spare_ware() else return
  @styles.push(Style { ware, name: unused_name("Style", @styles.map(style => style.name)) })
  for edit pit in @pits { pit.counts.push(0) }
}

pub fn Dig.rename_style(edit self, ware: Ware, name: Str) {
  claim identical(@pits, old @pits) and identical(@pins, old @pins)
  claim @styles.size == old @styles.size
  claim every at, was in old @styles {
    @styles[at].ware == was.ware
      and @styles[at].name == if was.ware == ware { name } else { was.name }
  }

  at = @styles.find_where(style => style.ware == ware) else return
  @styles[at].name = name
}

// Every other count stays under its own style.
pub fn Dig.remove_style(edit self, ware: Ware) {
  claim has_same_pits(self, old self)
  claim if (old @styles).all(style => style.ware != ware) { identical(self, old self) }
  claim every gone, style in old @styles {
    if style.ware == ware {
      @styles == (old @styles).without(gone)
        and every at, was in old @pits { @pits[at].counts == was.counts.without(gone) }
    }
  }

  at = @styles.find_where(style => style.ware == ware) else return
  _ = @styles.remove(at)
  for edit pit in @pits { _ = pit.counts.remove(at) }
}

fn unused_name(noun: Str, taken: [Text]) -> Text {
  var number = taken.size + 1
  while taken.any(name => name.equals_no_case_ascii("{noun} {number}")) { number += 1 }
  "{noun} {number}"
}
