// A table of finds, in its current order, with the student's pins. Only the parts of this module,
// in dig/, can change one.
import json { Json }
import ./finds { Count, Pit, PitId, Style, Ware, has_distinct_ids, has_distinct_wares, max_pits }
import ./fit
import ./pins {
  Pin, bypass, follows, honor, is_allowed, place, precedes, respects, sinks_only_for_pins,
}

part dig/ordering, dig/pinning, dig/putting_back, dig/editing, proofs/dig

pub type Dig {
  pub readonly styles: List<Style>,
  // These run from the top shelf down. A pit that's off the shelves still has a place among them.
  pub readonly pits: List<Pit>,
  pub readonly pins: List<Pin> = [],
  // For each pit that she has set aside, the shelves as they were just before. Its place among
  // `pits` won't do, since a pin can change that without moving a shelf. This only settles ties.
  old_shelves: Map<PitId, List<PitId>> = Map(),
}
  claim respects(@pits, @pins)
  claim every pit in @pits { pit.counts.size == @styles.size }
  // allow(slow-guard): A dig has a few dozen pits, and is only read from this browser.
  claim every pin in @pins { has_pit(@pits, pin.earlier) and has_pit(@pits, pin.later) }
  claim has_distinct_ids(@pits) and has_distinct_wares(@styles)

pub Dig is Json

pub fn Dig.new(take styles: List<Style>, take pits: List<Pit>) -> Dig {
  require pits.all(pit => pit.counts.size == styles.size)
  require has_distinct_ids(pits) and has_distinct_wares(styles)
  claim result.styles == styles and result.pits == pits and result.pins.is_empty()

  Dig { styles, pits }
}

fn has_pit(pits: [Pit], id: PitId) -> Bool { pits.any(pit => pit.id == id) }

fn ids_of(pits: [Pit]) -> List<PitId> { pits.map(pit => pit.id) }

pub fn Dig.pit(self, id: PitId) -> Pit? { @pits.first_where(pit => pit.id == id) }

pub fn Dig.name_of(self, id: PitId) -> Text { @pit(id)?.name else "A missing pit" }

// The pits that are on the shelves, from the top down.
pub spec fn on_shelves(pits: [Pit]) -> [Pit] { pits.filter(pit => pit.is_shelved()) }

pub fn Dig.shelved(self) -> List<Pit> {
  claim result == on_shelves(@pits)

  @pits.filter(pit => pit.is_shelved())
}

pub fn Dig.unshelved(self) -> List<Pit> { @pits.filter(pit => not pit.is_shelved()) }

pub fn Dig.climb(self) -> Int {
  claim result == fit.all_rises(@shelved(), @styles.size)

  fit.total_climb(@shelved(), @styles.size)
}

pub fn Dig.score(self) -> Int {
  claim result == fit.exact_score(@shelved(), @styles.size)

  fit.score(@shelved(), @styles.size)
}

spec fn is_on_shelves(pits: [Pit], id: PitId) -> Bool {
  any pit in pits { pit.id == id and pit.is_shelved() }
}

// The ids of the pits on the shelves, from the top down.
pub spec fn shelf_order(pits: [Pit]) -> [PitId] { on_shelves(pits).map(pit => pit.id) }

// The same pits, each with its name and all its counts, under the same styles.
pub spec fn has_same_finds(a: Dig, b: Dig) -> Bool {
  is_permutation(a.pits, b.pits) and identical(a.styles, b.styles)
}
