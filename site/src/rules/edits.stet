// The changes that can be made in the table of counts.
import ./dig { Dig }
import ./finds { Count, Pit, PitId, Ware, naming_problem }
import ./pins { Pin }

// What's been entered in one cell. The rest of its row may have changed since she began to type.
pub type Correction = name(PitId, Text) | count(PitId, Ware, Count)

pub type Edit =
  | correct(List<Correction>)
  | add_pit
  | remove_pit(PitId)
  | add_style
  | rename_style(Ware, Text)
  | remove_style(Ware)

// No edit adds a pin, and a pin goes only with one of its pits.
pub spec fn pins_after(change: Edit, clues: [Pin]) -> [Pin] {
  :remove_pit(id) = change else return clues
  clues.filter(pin => pin.earlier != id and pin.later != id)
}

// No edit reorders the pits that stay, and a new one goes below them.
pub spec fn keeps_order(change: Edit, now: [Pit], was: [Pit]) -> Bool {
  if change is :remove_pit(id) { return now == was.filter(pit => pit.id != id) }
  now.size >= was.size and every at, pit in was { now[at].id == pit.id }
}

pub fn Edit.applied_to(self, take dig: Dig) -> Dig {
  claim result.pins == pins_after(self, dig.pins)
  claim keeps_order(self, result.pits, dig.pits)

  match self {
    :correct(cells) => for cell in cells {
      match cell {
        :name(id, name) => dig.rename_pit(id, name)
        :count(id, ware, count) => dig.set_count(id, ware, count)
      }
    }
    :add_pit => dig.add_pit()
    :remove_pit(id) => dig.remove_pit(id)
    :add_style => dig.add_style()
    :rename_style(ware, name) => dig.rename_style(ware, name)
    :remove_style(ware) => dig.remove_style(ware)
  }

  dig
}

// Says what's wrong with the names that an edit would leave.
pub fn problem_with(now: Dig, was: Dig) -> Text? {
  naming_problem(pit_names(now), "pit", had: pit_names(was))
    else naming_problem(style_names(now), "style", had: style_names(was))
}

fn pit_names(dig: Dig) -> List<Text> { dig.pits.map(pit => pit.name) }

fn style_names(dig: Dig) -> List<Text> { dig.styles.map(style => style.name) }
