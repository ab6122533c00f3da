// The changes that can be made in the table of counts.
import unicode
import ./dig { Dig }
import ./finds { Count, Pit, PitId, Ware, naming_problem }
import ./pins { Pin }

// What's been entered in one cell. The rest of its row may have changed since she began to type.
pub type Correction = name(PitId, Text) | count(PitId, Ware, Count)

pub type Edit =
  | correct(List<Correction>)
  | add_pit
  | remove_pit(PitId)
  | add_style
  | rename_style(Ware, Text)
  | remove_style(Ware)

// No edit adds a pin, and a pin goes only with one of its pits.
pub spec fn pins_after(change: Edit, clues: [Pin]) -> [Pin] {
  :remove_pit(id) = change else return clues
  clues.filter(pin => pin.earlier != id and pin.later != id)
}

// No edit reorders the pits that stay, and a new one goes below them.
pub spec fn keeps_order(change: Edit, now: [Pit], was: [Pit]) -> Bool {
  if change is :remove_pit(id) { return now == was.filter(pit => pit.id != id) }
  now.size >= was.size and every at, pit in was { now[at].id == pit.id }
}

spec fn renames_pit(change: Edit, id: PitId) -> Bool {
  :correct(cells) = change else return false
  any cell in cells { cell is :name(named, _) and named == id }
}

spec fn recounts(change: Edit, id: PitId, ware: Ware) -> Bool {
  :correct(cells) = change else return false
  any cell in cells {
    cell is :count(pit, style, _) and pit == id and style == ware
  }
}

// No pit, style, name or count is lost unless the edit names it, and no pit's standing changes.
pub spec fn keeps_the_rest(change: Edit, now: Dig, was: Dig) -> Bool {
  keeps_other_styles(change, now, was) and every pit in was.pits {
    change == :remove_pit(pit.id) or any kept in now.pits {
      kept.id == pit.id
        and kept.is_aside == pit.is_aside
        and (kept.name == pit.name or renames_pit(change, pit.id))
        and every from, style in was.styles {
          every to, same in now.styles {
            same.ware != style.ware
              or kept.counts[to] == pit.counts[from]
              or recounts(change, pit.id, style.ware)
          }
        }
    }
  }
}

spec fn keeps_other_styles(change: Edit, now: Dig, was: Dig) -> Bool {
  every style in was.styles {
    change == :remove_style(style.ware) or any kept in now.styles {
      kept.ware == style.ware
        and (kept.name == style.name or change is :rename_style(ware, _) and ware == style.ware)
    }
  }
}

fn is_same_name(a: Str, b: Str) -> Bool { unicode.name_key(a) == unicode.name_key(b) }

// She knows a pit by its name. So a name that was in use is still its own pit's, if it's anyone's,
// and can't come by another pit's pins or standing.
pub spec fn passes_no_name(now: [Pit], was: [Pit]) -> Bool {
  every pit in now {
    not was.any(other => is_same_name(other.name, pit.name))
      or was.any(same => same.id == pit.id and is_same_name(same.name, pit.name))
  }
}

pub fn Edit.applied_to(self, take dig: Dig) -> Dig {
  claim keeps_the_rest(self, result, dig)
  claim result.pins == pins_after(self, dig.pins)
  claim keeps_order(self, result.pits, dig.pits)

  match self {
    :correct(cells) => for cell in cells {
      match cell {
        :name(id, name) => dig.rename_pit(id, name)
        :count(id, ware, count) => dig.set_count(id, ware, count)
      }
    }
    :add_pit => dig.add_pit()
    :remove_pit(id) => dig.remove_pit(id)
    :add_style => dig.add_style()
    :rename_style(ware, name) => dig.rename_style(ware, name)
    :remove_style(ware) => dig.remove_style(ware)
  }

  dig
}

// Says what's wrong with the names that an edit would leave.
pub fn problem_with(now: Dig, was: Dig) -> Text? {
  claim if result is none { passes_no_name(now.pits, was.pits) }

  if taken_name(now.pits, was.pits) is some(name) {
    // If its owner keeps it too, that's the plainer reason.
    return naming_problem(pit_names(now).filter(other => is_same_name(other, name)), "pit")
      else "Another pit is called {name}. A paste goes by name only if it has just the names of the rows that it covers."
  }

  naming_problem(pit_names(now), "pit", had: pit_names(was))
    else naming_problem(style_names(now), "style", had: style_names(was))
}

// A name that one pit had, and another has been given.
fn taken_name(now: [Pit], was: [Pit]) -> Text? {
  claim (result is none) == passes_no_name(now, was)

  owners = was.map(pit => (unicode.name_key(pit.name), pit.id))
  for pit in now {
    name = unicode.name_key(pit.name)
    if owners.any(owner => owner.0 == name) and not owners.has((name, pit.id)) { return pit.name }
  }

  none
}

// How many names and counts differ, between tables of the same pits and styles.
pub fn changed_cells(now: [Pit], was: [Pit]) -> Int {
  var changed = 0
  for row, pit in now {
    if pit.name != was[row].name { changed += 1 }
    for column, count in pit.counts {
      if count != was[row].counts[column] { changed += 1 }
    }
  }

  changed
}

fn pit_names(dig: Dig) -> List<Text> { dig.pits.map(pit => pit.name) }

fn style_names(dig: Dig) -> List<Text> { dig.styles.map(style => style.name) }
