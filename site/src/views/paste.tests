// Pasting into the table of counts.
import random
import test_tabs { BrowserTab, css, open_tab, wait }
import ../helpers {
  cell, choose_from_digs, download_sequence, import_table, latest_download, miss_change, notices,
  open_five_pits, other_tab_notice, pin_pair, pins_of, score, set_aside, sort_fully, table_of,
}

with test_tabs

const first_order = "N,90,10,0 / O,60,35,5 / M,30,50,20 / Q,5,45,50 / S,0,10,90"
const turned_over = "S,0,10,90 / Q,5,45,50 / M,30,50,20 / O,60,35,5 / N,90,10,0"

// The block is written as `table_of` writes one.
fn paste(tab: BrowserTab, block: Str, row: Int = 1, column: Int = 1) {
  tab.click(cell(row, column))
  tab.paste(css("[role=grid]"), block.replace(" / ", "\n").replace(",", "\t"))
}

// The line under the table.
fn report(tab: BrowserTab) -> Text {
  tab.texts(css("[aria-label='Sherds in each pit'] [role=status]")).join(" / ")
}

// What that line should say, going by the cells that differ on the screen.
fn true_report(before: Str, tab: BrowserTab) -> Text {
  (was, now) = (before.replace(" / ", ","), table_of(tab).replace(" / ", ","))
  (old_cells, cells) = (was.split(',').list(), now.split(',').list())
  var count = 0
  for at, text in cells {
    if text != old_cells[at] { count += 1 }
  }

  "Changed {count.with_noun("cell", "cells")}"
}

fn open_with_n_before_s(browser: Str = "tab") -> BrowserTab {
  tab = open_five_pits(browser: browser)
  pin_pair(tab, "N", "S")
  tab.click("Counts")
  tab
}

test "her table, pasted again in its first order, goes to the pits of its names" {
  tab = open_with_n_before_s()
  paste(tab, first_order)
  expect table_of(tab) == turned_over and report(tab) == "Changed 0 cells"
  expect download_sequence(tab).ends_with("1. N / 2. O / 3. M / 4. Q / 5. S / Pinned: N before S")
  paste(tab, "N,80 / O,60 / M,30 / Q,5 / S,0")
  expect table_of(tab) == turned_over.replace("N,90", "N,80") and pins_of(tab) == ["N before S"]
  expect report(tab) == "Changed 1 cell"
}

test "a count that's corrected in her spreadsheet is all that changes, in one step of Undo" {
  set_time_limit(120s)
  tab = open_tab("/")
  tab.click("Counts")
  unsorted = table_of(tab)
  tab.click("Shelves")
  sort_fully(tab)
  pin_pair(tab, "Kiln", "Well")
  set_aside(tab, "Badger Sett")
  tab.click("Counts")
  before = table_of(tab)
  paste(tab, unsorted.replace("Kiln,20,", "Kiln,21,"))
  expect before.contains("Kiln,20,") and table_of(tab) == before.replace("Kiln,20,", "Kiln,21,")
  expect score(tab) == "100.0%" and download_sequence(tab).contains(" / 1. Alder Carr / ")
  expect download_sequence(tab)
    .ends_with("12. Causeway / Not in the order: Badger Sett / Pinned: Kiln before Well")
  tab.click("Undo")
  expect table_of(tab) == before and tab.texts(css(".unshelved strong")) == ["Badger Sett"]
}

test "a paste by name takes in a pit and a style that were added since the table was drawn" {
  tab = open_with_n_before_s()
  for button in ["Add a pit", "Add a style"] { tab.click(button) }
  paste(tab, "Pit 6,1,2,3,4 / N,5,6,7,8", row: 5)
  expect table_of(tab).ends_with("O,60,35,5,0 / N,5,6,7,8 / Pit 6,1,2,3,4")
}

test "any other paste of a name that another pit has is refused, but new names go by position" {
  tab = open_with_n_before_s()
  paste(tab, first_order.replace("N,", "North,"))
  expect table_of(tab) == turned_over and pins_of(tab) == ["N before S"]
  expect notices(tab) == [
    "Another pit is called O. A paste goes by name only if it has just the names of the rows that it covers.",
  ]
  expect report(tab) == "Nothing was changed"
  paste(tab, "South / Quarry")
  expect table_of(tab) == turned_over.replace("S,", "South,").replace("Q,", "Quarry,")
  expect pins_of(tab) == ["N before South"]
}

test "the line under the table says that a refused paste changed nothing" {
  tab = open_five_pits()
  tab.click("Counts")
  paste(tab, "O,1,2,3")
  expect notices(tab) == ["Two pits can't both be called O."]
  expect table_of(tab) == first_order and report(tab) == "Nothing was changed"
  paste(tab, "N,91,10,0")
  expect report(tab) == "Changed 1 cell"
}

test "whichever block Delete clears, the line counts just the cells that it changed" {
  set_time_limit(120s)
  tab = open_with_n_before_s()
  for column in 1..=3 {
    for row in [1, 4, 4] {
      before = table_of(tab)
      tab.click(cell(row, column))
      for key in ["shift+down", "shift+right", "delete"] { tab.press(key) }
      if column == 1 {
        expect table_of(tab) == before and report(tab) == "Nothing was changed"
      } else {
        expect report(tab) == true_report(before, tab)
      }
    }
  }

  expect table_of(tab) == "S,0,0,0 / Q,0,0,0 / M,30,50,20 / O,0,0,0 / N,0,0,0"
}

test "the line still tells of cells that can't be edited, and of a block that doesn't fit" {
  tab = open_with_n_before_s()
  paste(tab, "S,,11,90,101")
  expect report(tab) == "Changed 1 cell. 1 cell can't be edited."
  paste(tab, "N,1 / O,1", row: 5)
  expect report(tab) == "Nothing was pasted, since it doesn't fit here."
}

test "a paste that another tab's work stops isn't reported as made" {
  (tab, other) = (open_with_n_before_s(), open_five_pits(browser: "other"))
  miss_change(tab, other)
  paste(tab, "S,1,2,3")
  expect table_of(tab) == first_order and report(tab) == "Nothing was changed"
}

test "a paste that the other tab had made too is reported as made" {
  (tab, other) = (open_with_n_before_s(), open_with_n_before_s(browser: "other"))
  paste(other, "S,1,2,3")
  miss_change(tab, other)
  paste(tab, "S,1,2,3")
  expect notices(tab) == [other_tab_notice] and report(tab) == "Changed 3 cells"
}

test "a paste that asks for no change is reported so, even if two pits were saved with one name" {
  tab = open_five_pits()
  saved = tab.stored(:local, "study") else ""
  tab.store(:local, "study", saved.replace(`"name":"O"`, `"name":"n"`))
  tab.reload()
  tab.click("Counts")
  paste(tab, "10,", column: 3)
  expect notices(tab) == ["Two pits can't both be called n."] and report(tab) == "Changed 0 cells"
}

test "a bad count is reported under its own pit's name, and nothing is pasted" {
  tab = open_with_n_before_s()
  paste(tab, "N,80 / O,6x / M,30 / Q,5 / S,0")
  expect table_of(tab) == turned_over
  expect report(tab) == "Nothing was changed. In O, A: This isn't in the right format."
}

test "odd names are matched too, and stay as they were" {
  tab = open_tab("/")
  import_table(tab, "Pit,A\n=Fossé,1\n'=Two,2\n\"Six \"\" deep\",3\n\"Upper\nfill\",4\n007,5")
  tab.click("Counts")
  before = tab.stored(:local, "study") else ""
  paste(tab, "007,50 / \"upper\nfill\",40 / \"six \"\" deep\",30 / '=two,20 / =FOSSÉ,10")
  var expected = before
  for count in 1..=5 {
    expected = expected.replace("\"counts\":[{count}]", "\"counts\":[{count}0]")
  }

  expect expected != before and tab.stored(:local, "study") == expected
}

test "a name that's pasted into an open cell goes there, and not to the table" {
  tab = open_with_n_before_s()
  tab.double_click(cell(1, 1))
  tab.type(css("tbody input"), "Pit ")
  tab.paste(css("tbody input"), "s")
  tab.press("enter")
  expect table_of(tab) == turned_over.replace("S,", "Pit s,")
}

test "the largest table, pasted again upside down, has every count go to its own pit" {
  set_time_limit(120s)
  tab = open_tab("/")
  rows =
    List.filled_by(60, pit => "Pit {pit},{List.filled_by(12, at => "{pit * 12 + at}").join(",")}")
  import_table(tab, "Pit,A,B,C,D,E,F,G,H,I,J,K,L\n{rows.join("\n")}")
  pin_pair(tab, "Pit 59", "Pit 0")
  tab.click("Counts")
  corrected = rows.map(row => row.replace(",", ",100"))
  paste(tab, corrected.reversed().join(" / "))
  expect report(tab) == "Changed 720 cells" and pins_of(tab) == ["Pit 59 before Pit 0"]
  choose_from_digs(tab, "Download the counts, in order")
  expect latest_download(tab).ends_with("L\r\n{corrected.join("\r\n")}\r\n")
}

// What follows is README.md's rule, for rows of cells that begin with a name. It shares no code
// with the page.

type Rows = List<List<Text>>

fn written(rows: Rows) -> Text { rows.map(row => row.join(",")).join(" / ") }

fn row_called(rows: [List<Text>], name: Str) -> Int? {
  rows.find_where(row => row[0].equals_no_case_ascii(name.trim()))
}

// Fails with a name that the paste would take from another pit, if it's refused.
type Refused { taken: Text? }

fn after_paste(rows: Rows, block: Rows, top: Int, left: Int) -> Rows {
  pits = block.map(pasted => row_called(rows, pasted[0]))
  is_by_name = left == 0 and every at in top..top + block.size { pits.has(some(at)) }
  var changed = rows
  for down, pasted in block {
    at = if is_by_name { pits[down] else panic("every name was found") } else { top + down }
    for across, text in pasted {
      if left + across > 0 {
        changed[at][left + across] = if text == "" { "0" } else { text }
      } else if not is_by_name {
        if pits[down] is some(owner) and owner != at { fail Refused { taken: text.trim() } }
        changed[at][0] = text.trim()
      }
    }
  }

  for at, row in changed {
    if row[0] == "" or row_called(changed, row[0]) != at { fail Refused { taken: none } }
  }

  changed
}

// Half of the blocks that have names have just those of the rows that they cover. There are so few
// counts that one is often the same as that of the row that it lies over, or of its own pit.
fn draw_block(edit rng: random.Rng, rows: Rows, top: Int, left: Int) -> Rows {
  var names = rows[top..top + 1 + rng.below(rows.size - top)].map(row => row[0])
  if rng.below(2) == 0 { rng.shuffle(edit names) }
  for _ in 0..rng.below(2) * (1 + rng.below(2)) {
    names[rng.below(names.size)] = ["N", "O", "M", "Q", "S", "North", "South", " "][rng.below(8)]
  }

  var block = Rows()
  for name in names {
    var row = List.filled_by(Size(1 + rng.below(4 - left)), _ => "{rng.below(3)}")
    if row.size > 1 and rng.below(3) == 0 { row[1] = "" }
    if left == 0 {
      row[0] = [name, name.lower_ascii(), " {name.upper_ascii()} "][rng.below(3)]
    }

    block.push(row)
  }

  block
}

test "whatever block is pasted, counts go to the right pits, which keep their pins and standing" {
  set_time_limit(240s)
  var rng = random.new(each(1, 2))
  var rows: Rows =
    turned_over.split_text(" / ").list().map(row => row.split(',').list().map(it => "{it}"))
  tab = open_with_n_before_s()
  tab.click("Shelves")
  set_aside(tab, "M")
  tab.click("Counts")
  for _ in 0..40 {
    (top, left) = (rng.below(4), max(0, rng.below(7) - 3))
    block = draw_block(edit rng, rows, top, left)
    before = table_of(tab)
    paste(tab, "{written(block)}\n", row: top + 1, column: left + 1)
    var notice_count = 0
    rows = after_paste(rows, block, top, left) catch refused {
      notice_count = 1
      if refused.taken is some(name) {
        expect notices(tab).join("").lower_ascii().contains("called {name.lower_ascii()}.")
      }

      rows
    }

    expect table_of(tab) == written(rows) and notices(tab).size == notice_count
    expect report(tab)
      == if notice_count > 0 { "Nothing was changed" } else { true_report(before, tab) }
    expect pins_of(tab) == ["{rows[4][0]} before {rows[0][0]}"]
    expect tab.texts(css(".unshelved:has(button) strong")) == [rows[2][0]]
    wait(6s)
  }
}
