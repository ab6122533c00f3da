// The arrow keys, in an open cell of the table of counts.
import test_tabs { BrowserTab, css }
import ../helpers { cell, open_five_pits, table_of }

with test_tabs

const field = css("tbody input")

fn open_counts() -> BrowserTab {
  tab = open_five_pits()
  tab.click("Counts")
  tab
}

fn press_all(tab: BrowserTab, keys: Str) {
  for key in keys.split(' ') { tab.press(key) }
}

test "an arrow key finishes a count that she's typing, as in a spreadsheet" {
  tab = open_counts()
  tab.click(cell(1, 2))
  press_all(tab, "1 2 down 3 0 down 4 5 enter")
  tab.click(cell(4, 2))
  press_all(tab, "7 right 8 enter")
  tab.double_click(cell(5, 4))
  press_all(tab, "end left 5 enter")
  expect table_of(tab) == "N,12,10,0 / O,30,35,5 / M,45,50,20 / Q,7,8,50 / S,0,10,950"
}

test "a bad count stays open with its message" {
  tab = open_counts()
  before = table_of(tab)
  tab.click(cell(2, 2))
  press_all(tab, "7 x {each("down", "right")}")
  expect tab.value(field) == "7x" and tab.is_focused(field)
  expect tab.is_visible("A: This isn't in the right format.")
  tab.press("escape")
  expect table_of(tab) == before
}

type Opening = typing | double_click | enter | f2

// Leaves the cell open, with this text in it and the caret at its end.
fn Opening.open(self, tab: BrowserTab, target: Str, text: Str) {
  if self == :double_click { tab.double_click(target) } else { tab.click(target) }
  if self is :enter | :f2 { tab.press(@name) }
  if self == :typing {
    for digit in text.chars { tab.press("{digit}") }
  } else {
    tab.type(field, text)
  }
}

const arrows = [("up", -1, 0), ("down", 1, 0), ("left", 0, -1), ("right", 0, 1)]

test "however a cell was opened, and wherever, what's typed after an arrow goes where it should" {
  set_time_limit(240s)
  (row, column) = each((1, 1), (3, 3), (5, 2))
  tab = open_counts()
  var number = 10
  for (arrow, down, across) in arrows {
    for opening in Opening.all {
      number += 1
      opening.open(tab, cell(row, column), "{number}")
      press_all(tab, "{arrow} 9 enter")
      (next_row, next_column) = ((row + down).clamp(1, 5), max(1, column + across))
      if across != 0 and opening != :typing {
        expect tab.texts(cell(row, column))
          == [if across < 0 { "{number / 10}9{number % 10}" } else { "{number}9" }]
      } else {
        // At an edge there's no cell to go to, so the 9 begins the same one afresh.
        expect tab.texts(cell(next_row, next_column)) == ["9"]
        tab.press("ctrl+z")
        expect tab.texts(cell(row, column)) == ["{number}"]
      }
    }
  }
}
