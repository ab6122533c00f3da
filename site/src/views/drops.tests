// What a screen reader is told of a shelf that's dropped.
import test_tabs { BrowserTab, css, wait }
import ../helpers {
  miss_change, move_by_keys, notices, open_five_pits, other_tab_notice, pin_pair, set_aside,
  shelves,
}

with test_tabs

fn announced(tab: BrowserTab) -> Text { tab.texts(css("[aria-live=assertive]")).join("") }

fn dropped(name: Str, place: Int) -> Text {
  "Dropped {name}, {place} of 5 in Pits, from the top shelf down."
}

fn not_moved(name: Str, place: Int, count: Int = 5) -> Text {
  "{name} wasn't moved, and is {place} of {count} in Pits, from the top shelf down."
}

test "a drop that a pin refuses is announced where the pit has stayed" {
  tab = open_five_pits()
  pin_pair(tab, "S", "N")
  move_by_keys(tab, "N", 4)
  expect shelves(tab) == ["N", "O", "M", "Q", "S"] and announced(tab) == not_moved("N", 1)
  expect notices(tab) == ["S is pinned before N, so it has to stay below it."]
  for key in ["space", "down", "space"] { tab.press(key) }
  expect shelves(tab) == ["O", "N", "M", "Q", "S"] and announced(tab) == dropped("N", 2)
}

test "wherever any pit is dropped, by the keys or the pointer, it's announced where it now is" {
  set_time_limit(240s)
  is_by_keys = each(true, false)
  tab = open_five_pits()
  tab.set_reduced_motion(true)
  pin_pair(tab, "Q", "O")
  pin_pair(tab, "S", "Q")
  first = shelves(tab)
  var refusals = 0
  for from, name in first {
    for to, other in first {
      if to == from { continue }
      if is_by_keys {
        move_by_keys(tab, name, to - from)
      } else {
        tab.drag("Move {name}", "Move {other}")
      }

      place = shelves(tab).find(name) else panic("it's still on a shelf")
      if shelves(tab) == first {
        expect announced(tab) == not_moved(name, place + 1)
        refusals += 1
      } else {
        expect announced(tab) == dropped(name, place + 1)
        tab.click("Undo")
      }

      expect tab.count(css(".lifted")) == 0
      wait(6s)
    }
  }

  expect refusals == 9
}

test "a drop that another tab's work stops isn't announced as made" {
  set_time_limit(120s)
  (tab, other) = (open_five_pits(), open_five_pits(browser: "other"))
  gone: Text? = each(none, "O", "S")
  if gone is some(name) { set_aside(other, name) } else { other.click("Turn over") }
  miss_change(tab, other)
  move_by_keys(tab, "O", 1)
  expect shelves(tab) == shelves(other)
  expect notices(tab) == [other_tab_notice]
  expect announced(tab) == match gone {
    none => not_moved("O", 4)
    some("O") => "O wasn't moved."
    else => not_moved("O", 2, count: 4)
  }
}

test "a drop is announced as made if the other tab has left the shelves just as it would" {
  (tab, other) = (open_five_pits(), open_five_pits(browser: "other"))
  move_by_keys(other, "O", 1)
  if each(false, true) { pin_pair(other, "S", "N") }
  miss_change(tab, other)
  move_by_keys(tab, "O", 1)
  expect notices(tab) == [other_tab_notice] and announced(tab) == dropped("O", 3)
}

test "lifting, moving, canceling and dropping in place are announced, after a refusal too" {
  tab = open_five_pits()
  pin_pair(tab, "S", "N")
  move_by_keys(tab, "N", 4)
  list = "in Pits, from the top shelf down."
  tab.press("space")
  expect announced(tab)
    == "Picked up N, 1 of 5 {list} The arrow keys move it, Space drops it, and Escape cancels."
  tab.press("down")
  expect announced(tab) == "N is 2 of 5 {list}"
  tab.press("escape")
  expect announced(tab) == "Canceled. N is back at 1 of 5 {list}"
  move_by_keys(tab, "O", 0)
  expect announced(tab) == dropped("O", 2)
}
