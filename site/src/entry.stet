// Changes to the table of counts.
import unicode
import widgets/toasts
import ./bench
import ./rules/dig { Dig }
import ./rules/finds { Pit, PitId, Style }

fn enter(what: Str, make_change: fn(edit Dig)) {
  if bench.enter(what, make_change) is some(why) { toasts.show(why, kind: :warning) }
}

pub fn correct(pits: [Pit]) {
  enter("You edited the table", it => {
    for pit in pits { it.correct(pit) }
  })
}

pub fn add_pit() { enter("You added a pit", it => it.add_pit()) }

pub fn remove_pit(id: PitId) {
  enter("You removed {bench.dig.name_of(id)}", it => it.remove_pit(id))
}

pub fn add_style() { enter("You added a style", it => it.add_style()) }

pub fn rename_style(style: Style, name: Str) {
  enter("You renamed {style.name}", it => it.rename_style(style.ware, unicode.trim(name)))
}

pub fn remove_style(style: Style) {
  enter("You removed {style.name}", it => it.remove_style(style.ware))
}
