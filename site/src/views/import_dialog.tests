// What the dialog for an import refuses, and what it keeps.
import test_tabs { css, open_tab }
import ../helpers {
  choose_from_digs, five_pits, import_table, pin_pair, pins_of, shelves, three_pits,
}

with test_tabs

test "a bad table stays in the dialog to be mended" {
  tab = open_tab("/")
  import_table(tab, "Pit,Plain\nNorth,9,1")
  expect tab.is_visible("North has more counts than there are styles.")
  tab.add_file("pits.csv", "text/csv", three_pits.bytes)
  tab.type(css("input[type=file]"), "pits.csv")
  expect not tab.is_visible("North has more counts than there are styles.")
  tab.click("Import")
  expect shelves(tab) == ["North", "South", "Midden"]
}

test "a table with no headings is refused, and numbered styles need Pit in the corner" {
  tab = open_tab("/")
  before = shelves(tab)
  import_table(tab, "N,9,1\nS,2,8\nM,5,5\nQ,1,9")
  expect shelves(tab) == before and tab.is_disabled("Undo")
  expect tab.is_visible(
    "A table needs a row of style names first. Styles that are numbered need “Pit” in the corner."
  )
  tab.type("Table", "Pit,1,2\nN,9,1\nS,2,8")
  tab.click("Import")
  expect shelves(tab) == ["N", "S"] and tab.texts(css(".style")) == ["1", "2"]
}

test "a Grand Total or a Sum is refused, but a Sump is a pit" {
  tab = open_tab("/")
  before = shelves(tab)
  import_table(tab, "Pit,A,B,Grand Total\nN,9,1,10\nS,2,8,10")
  expect tab.is_visible("Leave out the totals, or they'd be taken for a style.")
  tab.type("Table", "Pit,A,B\nN,9,1\nS,2,8\nSUM,11,9")
  tab.click("Import")
  expect tab.is_visible("Leave out the totals, or they'd be taken for a pit.")
  expect shelves(tab) == before and tab.is_disabled("Undo")
  tab.type("Table", "Pit,A,B\nSump,9,1\nS,2,8")
  tab.click("Import")
  expect shelves(tab) == ["Sump", "S"]
}

test "an import that she doesn't confirm keeps both her dig and her pasted text" {
  tab = open_tab("/")
  pin_pair(tab, "Kiln", "Well")
  import_table(tab, three_pits)
  tab.press("escape")
  expect tab.value("Table") == three_pits and tab.count(css(".shelf")) == 13
  tab.click("Import")
  tab.click("Replace")
  expect shelves(tab).size == 3 and pins_of(tab).is_empty()
}

test "a table that she has typed outlasts Escape" {
  tab = open_tab("/")
  choose_from_digs(tab, "Import a table…")
  tab.type("Table", three_pits)
  tab.press("escape")
  choose_from_digs(tab, "Import a table…")
  expect tab.value("Table") == three_pits
}

test "however the dialog is left, its name and table stay until they've been imported" {
  set_time_limit(120s)
  tab = open_tab("/")
  pin_pair(tab, "Kiln", "Well")
  choose_from_digs(tab, "Import a table…")
  tab.type("Name of the dig", "Mill Lane")
  tab.type("Table", three_pits)
  for is_declined in [false, true] {
    for is_by_key in [false, true] {
      if is_declined {
        tab.click("Import")
        tab.press("escape")
      }

      if is_by_key { tab.press("escape") } else { tab.click("Cancel") }
      choose_from_digs(tab, "Import a table…")
      expect tab.value("Name of the dig") == "Mill Lane" and tab.value("Table") == three_pits
    }
  }

  for button in ["Import", "Replace"] { tab.click(button) }
  choose_from_digs(tab, "Import a table…")
  expect tab.value("Name of the dig") == "Untitled" and tab.value("Table") == ""
}

test "a dig's name is trimmed, for the menu and the download, and a blank one is Untitled" {
  (typed, title) = each(("  Mill Lane ", "Mill Lane"), ("   ", "Untitled"))
  tab = open_tab("/")
  choose_from_digs(tab, "Import a table…")
  tab.type("Name of the dig", typed)
  tab.type("Table", five_pits)
  tab.click("Import")
  expect tab.texts(css("#digs .title")) == ["Dig: {title}"]
  choose_from_digs(tab, "Download the counts, in order")
  expect tab.downloads().map(file => file.name) == ["{title}.csv"]
}

test "a file of over a million bytes is refused, and what she had typed stays" {
  tab = open_tab("/")
  choose_from_digs(tab, "Import a table…")
  tab.type("Table", "Pit,A\nN,1")
  tab.add_file("large.csv", "text/csv", "x".repeat(1_000_001).bytes)
  tab.type(css("input[type=file]"), "large.csv")
  expect tab.is_visible("That isn't a table that's saved as CSV in UTF-8.")
  expect tab.value("Table") == "Pit,A\nN,1"
  tab.click("Import")
  expect shelves(tab) == ["N"]
}
