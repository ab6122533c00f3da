import test_tabs { css, open_tab, wait }
import ../helpers {
  choose_from_digs, five_pits, import_table, latest_download, miss_change, open_five_pits,
  other_tab_notice, pin_pair, pins_of, score, set_aside, shelves, sort_fully, type_in_cell,
}

with test_tabs

const three_pits = "Pit,Plain,Glazed\nNorth,9,1\nSouth,2,8\nMidden,5,5"

test "a table is imported, sorted and downloaded in its new order" {
  tab = open_tab("/")
  import_table(tab, three_pits)
  expect shelves(tab) == ["North", "South", "Midden"] and score(tab) == "85.0%"
  sort_fully(tab)
  choose_from_digs(tab, "Download the counts, in order")
  expect tab.downloads()[0].body.utf8()
    == "\u{feff}Pit,Plain,Glazed\r\nSouth,2,8\r\nMidden,5,5\r\nNorth,9,1\r\n"
}

test "a pit that's set aside is downloaded under a divider, and is imported as set aside" {
  tab = open_five_pits()
  choose_from_digs(tab, "Download the counts, in order")
  expect latest_download(tab) == "\u{feff}{five_pits.replace("\n", "\r\n")}\r\n"

  set_aside(tab, "M")
  tab.click("Turn over")
  choose_from_digs(tab, "Download the counts, in order")
  expect latest_download(tab)
    == "\u{feff}Pit,A,B,C\r\nS,0,10,90\r\nQ,5,45,50\r\nO,60,35,5\r\nN,90,10,0\r\nNot in the order\r\nM,30,50,20\r\n"

  other = open_tab("/", browser: "other")
  import_table(other, latest_download(tab))
  expect shelves(other) == ["S", "Q", "O", "N"]
  expect other.texts(css(".unshelved p")) == ["M is set aside, and left out of the fit"]
}

test "a bad table stays in the dialog to be mended" {
  tab = open_tab("/")
  import_table(tab, "Pit,Plain\nNorth,9,1")
  expect tab.is_visible("North has more counts than there are styles.")
  tab.add_file("pits.csv", "text/csv", three_pits.bytes)
  tab.type(css("input[type=file]"), "pits.csv")
  expect not tab.is_visible("North has more counts than there are styles.")
  tab.click("Import")
  expect shelves(tab) == ["North", "South", "Midden"]
}

test "a table with no headings is refused, and numbered styles need Pit in the corner" {
  tab = open_tab("/")
  before = shelves(tab)
  import_table(tab, "N,9,1\nS,2,8\nM,5,5\nQ,1,9")
  expect shelves(tab) == before and tab.is_disabled("Undo")
  expect tab.is_visible(
    "A table needs a row of style names first. Styles that are numbered need “Pit” in the corner."
  )
  tab.type("Table", "Pit,1,2\nN,9,1\nS,2,8")
  tab.click("Import")
  expect shelves(tab) == ["N", "S"] and tab.texts(css(".style")) == ["1", "2"]
}

test "a Grand Total or a Sum is refused, but a Sump is a pit" {
  tab = open_tab("/")
  before = shelves(tab)
  import_table(tab, "Pit,A,B,Grand Total\nN,9,1,10\nS,2,8,10")
  expect tab.is_visible("Leave out the totals, or they'd be taken for a style.")
  tab.type("Table", "Pit,A,B\nN,9,1\nS,2,8\nSUM,11,9")
  tab.click("Import")
  expect tab.is_visible("Leave out the totals, or they'd be taken for a pit.")
  expect shelves(tab) == before and tab.is_disabled("Undo")
  tab.type("Table", "Pit,A,B\nSump,9,1\nS,2,8")
  tab.click("Import")
  expect shelves(tab) == ["Sump", "S"]
}

test "a blank table has bare shelves until a count is typed" {
  tab = open_tab("/")
  choose_from_digs(tab, "Start a blank table")
  tab.click("Shelves")
  expect tab.is_visible("The shelves are bare") and score(tab) == "–"
  tab.click("Enter counts")
  type_in_cell(tab, 2, 3, "12")
  tab.click("Shelves")
  expect shelves(tab) == ["Pit 2"] and tab.is_disabled("Sort the shelves")
}

test "it asks before replacing her own work, and Undo brings that back" {
  tab = open_tab("/")
  import_table(tab, three_pits)
  tab.type("Earlier", "North")
  choose_from_digs(tab, "First Season 6 pits to try by hand")
  tab.click("Cancel")
  expect shelves(tab).size == 3
  choose_from_digs(tab, "First Season 6 pits to try by hand")
  tab.click("Replace")
  expect shelves(tab).size == 6 and tab.value("Earlier") == ""
  tab.click("Undo")
  tab.reload()
  expect shelves(tab).size == 3
}

test "the order and the pins outlast a reload" {
  tab = open_tab("/")
  pin_pair(tab, "Kiln", "Well")
  tab.click("One move")
  before = shelves(tab)
  tab.reload()
  expect shelves(tab) == before and pins_of(tab) == ["Kiln before Well"]
}

test "a tab that's sorting gives way to a pin from another" {
  (first, second) = (open_tab("/"), open_tab("/"))
  first.click("Sort the shelves")
  pin_pair(second, "Kiln", "Well")
  wait(5s)
  expect pins_of(first) == ["Kiln before Well"] and first.is_disabled("Undo")
  expect shelves(first) == shelves(second)
}

test "an automatic move doesn't save over a pin that this tab hasn't heard of yet" {
  other = open_tab("/", browser: "other")
  pin_pair(other, "Kiln", "Well")
  tab = open_tab("/")
  tab.click("Sort the shelves")
  miss_change(tab, other)
  wait(5s)
  expect pins_of(tab) == ["Kiln before Well"] and shelves(tab) == shelves(other)
  expect tab.stored(:local, "study") == other.stored(:local, "study")
}

test "a jumble doesn't save over a pin that this tab slept through" {
  other = open_tab("/", browser: "other")
  pin_pair(other, "Kiln", "Well")
  tab = open_tab("/")
  miss_change(tab, other)
  wait(1m)
  tab.click("Jumble")
  expect pins_of(tab) == ["Kiln before Well"]
  expect tab.stored(:local, "study") == other.stored(:local, "study")
}

test "nor does Undo, Redo or an import, and she's told why" {
  set_time_limit(120s)
  other = open_tab("/", browser: "other")
  pin_pair(other, "Kiln", "Well")
  tab = open_tab("/")
  for button in ["One move", "One move", "Undo"] { tab.click(button) }
  miss_change(tab, other)
  step = each("Undo", "Redo", "Import")
  if step == "Import" {
    import_table(tab, three_pits)
    expect tab.value("Table") == three_pits
  } else {
    tab.click(step)
  }

  expect tab.is_visible(other_tab_notice)
  expect tab.stored(:local, "study") == other.stored(:local, "study")
}

test "a tab that has caught up saves again, even the very dig that it last saved" {
  other = open_tab("/", browser: "other")
  pin_pair(other, "Threshold", "Kiln")
  tab = open_tab("/")
  for button in ["One move", "Undo"] { tab.click(button) }
  last_saved = tab.stored(:local, "study")
  miss_change(tab, other)
  tab.click("Jumble")
  tab.click("Unpin Threshold before Kiln")
  expect tab.stored(:local, "study") == last_saved
}

test "sorting keeps a pin that couldn't be saved" {
  tab = open_tab("/")
  tab.click("One move")
  tab.set_storage_full(true)
  pin_pair(tab, "Kiln", "Well")
  sort_fully(tab)
  expect pins_of(tab) == ["Kiln before Well"] and score(tab) == "94.1%"
}

test "saved text that can't be read gives way to the sample" {
  tab = open_tab("/")
  tab.store(:local, "study", "[1, 2")
  tab.reload()
  expect shelves(tab).size == 13
}

const unread_notice = "Your saved dig couldn't be read, so this is a sample."

test "she's told if her saved dig can't be read, and can download its text after working on" {
  tab = open_tab("/")
  expect not tab.is_visible(unread_notice)
  import_table(tab, five_pits)
  saved = tab.stored(:local, "study") else ""
  left = saved[..saved.size - 20]
  tab.store(:local, "study", left, is_heard: false)
  tab.reload()
  expect tab.is_visible("Dig: Heron Fen") and tab.is_visible(unread_notice)
  tab.click("Jumble")
  wait(1m)
  expect tab.is_visible(unread_notice)
  tab.click("Download the saved text")
  expect latest_download(tab) == left
  tab.reload()
  expect not tab.is_visible(unread_notice)
}

type Arrival = at_load | from_another_tab | while_asleep

test "however unreadable text arrives, and whatever is wrong with it, she can have it exactly" {
  set_time_limit(240s)
  tab = open_tab("/")
  import_table(tab, three_pits)
  saved = tab.stored(:local, "study") else ""
  damaged: List<Text> = [
    "",
    "null",
    "\u{feff} Café,1\r\n\n",
    saved.replace(`"id":1`, `"id":0`),
    saved.replace("corded", "unknown"),
  ]
  arrival = Arrival.all[each(0..3)]
  for text in damaged {
    before = shelves(tab)
    tab.store(:local, "study", text, is_heard: arrival == :from_another_tab)

    // An open tab keeps its dig until it looks before a save.
    wait(1s)
    expect shelves(tab) == before
    if arrival == :at_load { tab.reload() } else { tab.click("Jumble") }

    expect shelves(tab).size == 13 and tab.is_visible(unread_notice)
    tab.click("Download the saved text")
    wait(2s)
    expect latest_download(tab) == text
    tab.click("Dismiss this notice")
    expect not tab.is_visible(unread_notice)
  }
}

test "the notice outlasts another dig, without calling that a sample" {
  tab = open_tab("/")
  tab.store(:local, "study", "[1, 2")
  tab.reload()
  import_table(tab, three_pits)
  open_tab("/").click("Turn over")
  wait(1s)
  expect tab.is_visible("Your saved dig couldn't be read, so a sample was opened in its place.")
  tab.click("Download the saved text")
  expect latest_download(tab) == "[1, 2"
}

test "there's no notice when a dig can be read, or none is saved" {
  (tab, other) = (open_tab("/"), open_tab("/"))
  other.click("Jumble")
  wait(1s)
  expect not tab.is_visible("Download the saved text")
  tab.store(:local, "study", none)
  wait(1s)
  expect not tab.is_visible("Download the saved text")
}

test "an import that she doesn't confirm keeps both her dig and her pasted text" {
  tab = open_tab("/")
  pin_pair(tab, "Kiln", "Well")
  import_table(tab, three_pits)
  tab.press("escape")
  expect tab.value("Table") == three_pits and tab.count(css(".shelf")) == 13
  tab.click("Import")
  tab.click("Replace")
  expect shelves(tab).size == 3 and pins_of(tab).is_empty()
}

test "a table that she has typed outlasts Escape" {
  tab = open_tab("/")
  choose_from_digs(tab, "Import a table…")
  tab.type("Table", three_pits)
  tab.press("escape")
  choose_from_digs(tab, "Import a table…")
  expect tab.value("Table") == three_pits
}

test "however the dialog is left, its name and table stay until they've been imported" {
  set_time_limit(120s)
  tab = open_tab("/")
  pin_pair(tab, "Kiln", "Well")
  choose_from_digs(tab, "Import a table…")
  tab.type("Name of the dig", "Mill Lane")
  tab.type("Table", three_pits)
  for is_declined in [false, true] {
    for is_by_key in [false, true] {
      if is_declined {
        tab.click("Import")
        tab.press("escape")
      }

      if is_by_key { tab.press("escape") } else { tab.click("Cancel") }
      choose_from_digs(tab, "Import a table…")
      expect tab.value("Name of the dig") == "Mill Lane" and tab.value("Table") == three_pits
    }
  }

  for button in ["Import", "Replace"] { tab.click(button) }
  choose_from_digs(tab, "Import a table…")
  expect tab.value("Name of the dig") == "Untitled" and tab.value("Table") == ""
}

test "before her dig is replaced, she's told each way in which Undo can lose it" {
  tab = open_tab("/")
  pin_pair(tab, "Kiln", "Well")
  choose_from_digs(tab, "Start a blank table")
  for limit in ["leave this page", "another tab", "200 changes", "each move of a sort"] {
    expect tab.has_text(css("dialog"), limit)
  }
}
