// Pasting into the table of counts.
import test_tabs { BrowserTab, css, open_tab }
import ../helpers {
  cell, choose_from_digs, five_pits, import_table, latest_download, notices, pin_pair, score,
  set_aside, sort_fully, table_of,
}

with test_tabs

const first_order = "N,90,10,0 / O,60,35,5 / M,30,50,20 / Q,5,45,50 / S,0,10,90"
const turned_over = "S,0,10,90 / Q,5,45,50 / M,30,50,20 / O,60,35,5 / N,90,10,0"

// The block is written as `table_of` writes one.
fn paste(tab: BrowserTab, block: Str, row: Int = 1, column: Int = 1) {
  tab.click(cell(row, column))
  tab.paste(css("[role=grid]"), block.replace(" / ", "\n").replace(",", "\t"))
}

fn pins(tab: BrowserTab) -> List<Text> { tab.texts(css(".pins li")) }

fn sequence(tab: BrowserTab) -> Text {
  choose_from_digs(tab, "Download the sequence")
  latest_download(tab).trim().replace("\n", " / ")
}

fn open_with_n_before_s() -> BrowserTab {
  tab = open_tab("/")
  import_table(tab, five_pits)
  pin_pair(tab, "N", "S")
  tab.click("Counts")
  tab
}

test "her table, pasted again in its first order, goes to the pits of its names" {
  tab = open_with_n_before_s()
  paste(tab, first_order)
  expect table_of(tab) == turned_over
  expect sequence(tab).ends_with("1. N / 2. O / 3. M / 4. Q / 5. S / Pinned: N before S")
  paste(tab, "N,80 / O,60 / M,30 / Q,5 / S,0")
  expect table_of(tab) == turned_over.replace("N,90", "N,80") and pins(tab) == ["N before S"]
}

test "a count that's corrected in her spreadsheet is all that changes, in one step of Undo" {
  set_time_limit(120s)
  tab = open_tab("/")
  tab.click("Counts")
  unsorted = table_of(tab)
  tab.click("Shelves")
  sort_fully(tab)
  pin_pair(tab, "Kiln", "Well")
  set_aside(tab, "Badger Sett")
  tab.click("Counts")
  before = table_of(tab)
  paste(tab, unsorted.replace("Kiln,20,", "Kiln,21,"))
  expect before.contains("Kiln,20,") and table_of(tab) == before.replace("Kiln,20,", "Kiln,21,")
  expect score(tab) == "100.0%" and sequence(tab).contains(" / 1. Alder Carr / ")
  expect sequence(tab)
    .ends_with("12. Causeway / Not in the order: Badger Sett / Pinned: Kiln before Well")
  tab.click("Undo")
  expect table_of(tab) == before and tab.texts(css(".unshelved strong")) == ["Badger Sett"]
}

test "any other paste of a name that another pit has is refused, but new names go by position" {
  tab = open_with_n_before_s()
  paste(tab, first_order.replace("N,", "North,"))
  expect table_of(tab) == turned_over and pins(tab) == ["N before S"]
  expect notices(tab) == [
    "Another pit is called O. A paste goes by name only if it has just the names of the rows that it covers.",
  ]
  paste(tab, "South / Quarry")
  expect table_of(tab) == turned_over.replace("S,", "South,").replace("Q,", "Quarry,")
  expect pins(tab) == ["N before South"]
}
