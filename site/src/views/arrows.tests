// The arrow keys, in an open cell of the table of counts.
import test_tabs { BrowserTab, css, open_tab }
import ../helpers { cell, five_pits, import_table, table_of }

with test_tabs

const field = css("tbody input")

fn open_counts() -> BrowserTab {
  tab = open_tab("/")
  import_table(tab, five_pits)
  tab.click("Counts")
  tab
}

fn press_all(tab: BrowserTab, keys: Str) {
  for key in keys.split(' ') { tab.press(key) }
}

test "an arrow key finishes a count that she's typing, as in a spreadsheet" {
  tab = open_counts()
  tab.click(cell(1, 2))
  press_all(tab, "1 2 down 3 0 down 4 5 enter")
  tab.click(cell(4, 2))
  press_all(tab, "7 right 8 enter")
  tab.double_click(cell(5, 4))
  press_all(tab, "end left 5 enter")
  expect table_of(tab) == "N,12,10,0 / O,30,35,5 / M,45,50,20 / Q,7,8,50 / S,0,10,950"
}

test "a bad count stays open with its message" {
  tab = open_counts()
  before = table_of(tab)
  tab.click(cell(2, 2))
  press_all(tab, "7 x {each("down", "right")}")
  expect tab.value(field) == "7x" and tab.is_focused(field)
  expect tab.is_visible("A: This isn't in the right format.")
  tab.press("escape")
  expect table_of(tab) == before
}
