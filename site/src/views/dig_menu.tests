// Opening another dig, and downloading the counts. The other download is in sequence.tests.
import test_tabs { css, open_tab }
import ../helpers {
  choose_from_digs, five_pits, import_table, latest_download, open_five_pits, pin_pair, score,
  set_aside, shelves, sort_fully, three_pits, type_in_cell,
}

with test_tabs

test "a table is imported, sorted and downloaded in its new order" {
  tab = open_tab("/")
  import_table(tab, three_pits)
  expect shelves(tab) == ["North", "South", "Midden"] and score(tab) == "85.0%"
  sort_fully(tab)
  choose_from_digs(tab, "Download the counts, in order")
  expect tab.downloads()[0].body.utf8()
    == "\u{feff}Pit,Plain,Glazed\r\nSouth,2,8\r\nMidden,5,5\r\nNorth,9,1\r\n"
}

test "a pit that's set aside is downloaded under a divider, and is imported as set aside" {
  tab = open_five_pits()
  choose_from_digs(tab, "Download the counts, in order")
  expect latest_download(tab) == "\u{feff}{five_pits.replace("\n", "\r\n")}\r\n"

  set_aside(tab, "M")
  tab.click("Turn over")
  choose_from_digs(tab, "Download the counts, in order")
  expect latest_download(tab)
    == "\u{feff}Pit,A,B,C\r\nS,0,10,90\r\nQ,5,45,50\r\nO,60,35,5\r\nN,90,10,0\r\nNot in the order\r\nM,30,50,20\r\n"

  other = open_tab("/", browser: "other")
  import_table(other, latest_download(tab))
  expect shelves(other) == ["S", "Q", "O", "N"]
  expect other.texts(css(".unshelved p")) == ["M is set aside, and left out of the fit"]
}

test "a blank table has bare shelves until a count is typed" {
  tab = open_tab("/")
  choose_from_digs(tab, "Start a blank table")
  tab.click("Shelves")
  expect tab.is_visible("The shelves are bare") and score(tab) == "–"
  tab.click("Enter counts")
  type_in_cell(tab, 2, 3, "12")
  tab.click("Shelves")
  expect shelves(tab) == ["Pit 2"] and tab.is_disabled("Sort the shelves")
}

test "it asks before replacing her own work, and Undo brings that back" {
  tab = open_tab("/")
  import_table(tab, three_pits)
  tab.type("Earlier", "North")
  choose_from_digs(tab, "First Season 6 pits to try by hand")
  tab.click("Cancel")
  expect shelves(tab).size == 3
  choose_from_digs(tab, "First Season 6 pits to try by hand")
  tab.click("Replace")
  expect shelves(tab).size == 6 and tab.value("Earlier") == ""
  tab.click("Undo")
  tab.reload()
  expect shelves(tab).size == 3
}

test "before her dig is replaced, she's told each way in which Undo can lose it" {
  tab = open_tab("/")
  pin_pair(tab, "Kiln", "Well")
  choose_from_digs(tab, "Start a blank table")
  for limit in ["leave this page", "another tab", "200 changes", "each move of a sort"] {
    expect tab.has_text(css("dialog"), limit)
  }
}

test "a sample with none of her own work is replaced without a question, and so is its field note" {
  tab = open_tab("/")
  sort_fully(tab)
  set_aside(tab, "Badger Sett")
  choose_from_digs(tab, "First Season 6 pits to try by hand")
  expect tab.count(css("dialog")) == 0 and shelves(tab).size == 6
  expect tab.texts(css(".field-note"))
    == ["From the field notes Pit B was dug through the fill of Pit A."]
  import_table(tab, five_pits)
  expect tab.count(css("dialog")) == 0 and shelves(tab) == ["N", "O", "M", "Q", "S"]
  expect tab.count(css(".field-note")) == 0
}
