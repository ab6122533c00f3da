// Editing a dig's table of counts.
part of dig

pub fn Dig.rename_pit(edit self, id: PitId, name: Text) {
  claim identical(@styles, old @styles) and identical(@pins, old @pins)
  claim @pits == (old @pits).map(was => if was.id == id { Pit { ..was, name } } else { was })

  at = @pits.find_where(pit => pit.id == id) else return
  @pits[at].name = name
}

pub fn Dig.set_count(edit self, id: PitId, ware: Ware, count: Count) {
  claim has_same_pits(self, old self) and identical(@styles, old @styles)
  claim every row, was in old @pits {
    every column, style in @styles {
      @pits[row].counts[column]
        == if was.id == id and style.ware == ware { count } else { was.counts[column] }
    }
  }

  row = @pits.find_where(pit => pit.id == id) else return
  column = @styles.find_where(style => style.ware == ware) else return
  @pits[row].counts[column] = count
}

pub fn Dig.has_room_for_pit(self) -> Bool { @pits.size < max_pits }

pub fn Dig.add_pit(edit self) {
  claim identical(@styles, old @styles) and identical(@pins, old @pins)
  claim (old @pits).is_prefix_of(@pits)
  claim @pits.size == old @pits.size + if old @pits.size < max_pits { 1 } else { 0 }

  // It has no sherds, and inherits no pin.
  claim every added in @pits[old @pits.size..] {
    added.counts.all(count => count == 0)
      and not added.is_aside
      and not @pins.any(pin => pin.earlier == added.id or pin.later == added.id)
  }

  if not @has_room_for_pit() { return }
  var id = 0
  while has_pit(@pits, id) { id += 1 }
  name = unused_name("Pit", @pits.map(pit => pit.name))
  @pits.push(Pit { id, name, counts: List.filled(@styles.size, 0) })
}

// Its pins go with it.
pub fn Dig.remove_pit(edit self, id: PitId) {
  claim identical(@styles, old @styles)
  claim @pits == (old @pits).filter(pit => pit.id != id)
  claim @pins == (old @pins).filter(pin => pin.earlier != id and pin.later != id)

  at = @pits.find_where(pit => pit.id == id) else return
  _ = @pits.remove(at)
  @pins.retain(pin => not pin.touches(id))

  // A new pit may be given its id.
  _ = @old_shelves.swap_remove(id)
  for _, edit shelves in @old_shelves { shelves.retain(other => other != id) }
}

pub fn Dig.spare_ware(self) -> Ware? {
  Ware.all.first_where(ware => not @styles.any(style => style.ware == ware))
}

// The same pits in the same order, with the same names, standing and pins, whatever their counts.
spec fn has_same_pits(a: Dig, b: Dig) -> Bool {
  identical(a.pins, b.pins)
    and a.pits.size == b.pits.size
    and every at, pit in a.pits { pit == Pit { ..b.pits[at], counts: pit.counts } }
}

pub fn Dig.add_style(edit self) {
  spec is_full = every ware: Ware { (old @styles).any(style => style.ware == ware) }
  claim has_same_pits(self, old self) and (old @styles).is_prefix_of(@styles)
  claim @styles.size == old @styles.size + if is_full { 0 } else { 1 }
  claim every at, was in old @pits {
    @pits[at].counts == if is_full { was.counts } else { was.counts + [0] }
  }

  ware = @spare_ware() else return
  @styles.push(Style { ware, name: unused_name("Style", @styles.map(style => style.name)) })
  for edit pit in @pits { pit.counts.push(0) }
}

pub fn Dig.rename_style(edit self, ware: Ware, name: Str) {
  claim identical(@pits, old @pits) and identical(@pins, old @pins)
  claim @styles.size == old @styles.size
  claim every at, was in old @styles {
    @styles[at].ware == was.ware
      and @styles[at].name == if was.ware == ware { name } else { was.name }
  }

  at = @styles.find_where(style => style.ware == ware) else return
  @styles[at].name = name
}

// Every other count stays under its own style.
pub fn Dig.remove_style(edit self, ware: Ware) {
  claim has_same_pits(self, old self)
  claim if (old @styles).all(style => style.ware != ware) { identical(self, old self) }
  claim every gone, style in old @styles {
    if style.ware == ware {
      @styles == (old @styles).without(gone)
        and every at, was in old @pits { @pits[at].counts == was.counts.without(gone) }
    }
  }

  at = @styles.find_where(style => style.ware == ware) else return
  _ = @styles.remove(at)
  for edit pit in @pits { _ = pit.counts.remove(at) }
}

fn unused_name(noun: Str, taken: [Text]) -> Text {
  var number = taken.size + 1
  while taken.any(name => name.equals_no_case_ascii("{noun} {number}")) { number += 1 }
  "{noun} {number}"
}
