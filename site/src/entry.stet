// Changes to the table of counts.
import unicode
import widgets/toasts
import ./bench { Outcome }
import ./rules/edits { Correction, Edit }
import ./rules/finds { PitId, Style }

fn enter(what: Str, change: Edit) -> ignorable Outcome {
  outcome = bench.enter(change, what)
  if outcome.refusal is some(why) { toasts.show(why, kind: :warning) }
  outcome
}

// Returns how many of the cells have changed, or none if the edit wasn't made.
pub fn correct(cells: [Correction]) -> Int? {
  before = bench.dig
  if not enter("You edited the table", :correct(cells)).is_made { return none }
  edits.changed_cells(bench.dig.pits, before.pits)
}

pub fn add_pit() { enter("You added a pit", :add_pit) }

pub fn remove_pit(id: PitId) {
  (what, pin_count) = ("You removed {bench.dig.name_of(id)}", bench.dig.pins.size)
  if not enter(what, :remove_pit(id)).is_made { return }
  lost = pin_count - bench.dig.pins.size
  if lost > 0 {
    toasts.show("{what}, and {lost.with_noun("pin", "pins")} went with it.", kind: :warning)
  }
}

pub fn add_style() { enter("You added a style", :add_style) }

pub fn rename_style(style: Style, name: Str) {
  enter("You renamed {style.name}", :rename_style(style.ware, unicode.trim(name)))
}

pub fn remove_style(style: Style) { enter("You removed {style.name}", :remove_style(style.ware)) }
