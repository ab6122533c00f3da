// Changes to the table of counts.
import unicode
import widgets/toasts
import ./bench
import ./rules/edits { Correction, Edit }
import ./rules/finds { PitId, Style }

fn enter(what: Str, change: Edit) {
  if bench.enter(change, what) is some(why) { toasts.show(why, kind: :warning) }
}

// Returns how many of the cells have changed, or none if the edit wasn't made.
pub fn correct(cells: [Correction]) -> Int? {
  change = Edit.correct(cells)
  wanted = change.applied_to(bench.dig)
  count = edits.changed_cells(wanted.pits, bench.dig.pits)
  enter("You edited the table", change)
  if bench.dig == wanted { count } else { none }
}

pub fn add_pit() { enter("You added a pit", :add_pit) }

pub fn remove_pit(id: PitId) {
  (what, change) = ("You removed {bench.dig.name_of(id)}", Edit.remove_pit(id))
  remaining = change.applied_to(bench.dig)
  lost = bench.dig.pins.size - remaining.pins.size
  enter(what, change)

  // The bench may have followed another tab instead.
  if lost > 0 and bench.dig == remaining {
    toasts.show("{what}, and {lost.with_noun("pin", "pins")} went with it.", kind: :warning)
  }
}

pub fn add_style() { enter("You added a style", :add_style) }

pub fn rename_style(style: Style, name: Str) {
  enter("You renamed {style.name}", :rename_style(style.ware, unicode.trim(name)))
}

pub fn remove_style(style: Style) { enter("You removed {style.name}", :remove_style(style.ware)) }
