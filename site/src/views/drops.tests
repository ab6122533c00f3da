// What a screen reader is told of a shelf that's dropped.
import test_tabs { BrowserTab, css, open_tab }
import ../helpers { five_pits, import_table, notices, pin_pair, shelves }

with test_tabs

fn announced(tab: BrowserTab) -> Text { tab.texts(css("[aria-live=assertive]")).join("") }

fn dropped(name: Str, place: Int) -> Text {
  "Dropped {name}, {place} of 5 in Pits, from the top shelf down."
}

fn move_by_keys(tab: BrowserTab, name: Str, down: Int) {
  tab.press_in("Move {name}", "space")
  for _ in 0..down.abs() {
    tab.press(if down > 0 { "down" } else { "up" })
  }

  tab.press("space")
}

test "a drop that a pin refuses is announced where the pit has stayed" {
  tab = open_tab("/")
  import_table(tab, five_pits)
  pin_pair(tab, "S", "N")
  move_by_keys(tab, "N", 4)
  expect shelves(tab) == ["N", "O", "M", "Q", "S"] and announced(tab) == dropped("N", 1)
  expect notices(tab) == ["S is pinned before N, so it has to stay below it."]
  for key in ["space", "down", "space"] { tab.press(key) }
  expect shelves(tab) == ["O", "N", "M", "Q", "S"] and announced(tab) == dropped("N", 2)
}
