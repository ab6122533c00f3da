import test_tabs { BrowserTab, css, open_tab, wait }
import ./helpers {
  cell, choose_from_digs, import_table, miss_change, notices, open_five_pits, other_tab_notice,
  pin_pair, pins_of, set_aside, shelves, sort_fully, type_in_cell,
}

with test_tabs

test "sorting moves whole rows of the table, and changes no count" {
  tab = open_tab("/")
  tab.click("Counts")
  before = tab.texts(css("tbody tr[aria-rowindex]"))
  tab.click("Shelves")
  sort_fully(tab)
  tab.click("Counts")
  after = tab.texts(css("tbody tr[aria-rowindex]"))
  expect before.size == 13 and after != before and after.sorted() == before.sorted()
}

test "counts that are typed, cleared or pasted reach the total and the shelves" {
  tab = open_tab("/")
  tab.click("Counts")
  expect tab.texts(cell(1, 9)) == ["265"]
  type_in_cell(tab, 1, 8, "6")
  tab.click(cell(1, 2))
  tab.press("delete")
  tab.click(cell(1, 3))
  tab.paste(css("[role=grid]"), "1\t2\n3\t4")
  expect tab.texts(cell(1, 9)) == ["28"] and tab.texts(cell(2, 9)) == ["46"]
  tab.click("Shelves")
  expect tab.name_of(css("li:first-child .finds"))
    == "1 Punctate, 2 Zigzag, 19 Red-banded, 6 Blue-ringed"
}

test "what isn't a count is refused" {
  tab = open_tab("/")
  tab.click("Counts")
  for mistake in ["-3", "2.5", "lots", "1000000"] {
    type_in_cell(tab, 1, 2, mistake)
    tab.press("escape")
    expect tab.texts(cell(1, 2)) == ["20"] and tab.is_disabled("Undo")
  }
}

test "a name can be changed, but not left blank or used twice" {
  tab = open_tab("/")
  tab.click("Counts")
  type_in_cell(tab, 1, 1, " ")
  expect tab.is_visible("Every pit needs a name.") and tab.texts(cell(1, 1)) == ["Kiln"]
  tab.type("Name of Zigzag", "punctate")
  tab.press("enter")
  expect tab.is_visible("Two styles can't both be called punctate.")
  expect tab.value("Name of Zigzag") == "Zigzag"

  type_in_cell(tab, 1, 1, "Oven")
  tab.type("Name of Zigzag", "Chevron")
  tab.click("Shelves")
  expect shelves(tab)[0] == "Oven" and tab.texts(css(".style"))[2] == "Chevron"
}

test "a new pit waits for its counts, and a removed one takes its pins along" {
  tab = open_tab("/")
  pin_pair(tab, "Well", "Kiln")
  tab.click("Counts")
  tab.click("Add a pit")
  expect tab.texts(css(".unshelved")) == ["Pit 14 has no sherds counted yet"]
  tab.click("Remove Kiln")
  expect pins_of(tab).is_empty()
  tab.click("Undo")
  expect pins_of(tab) == ["Well before Kiln"]
}

test "she's told when a removed pit takes pins with it, and what they implied goes too" {
  tab = open_five_pits()
  pin_pair(tab, "S", "M")
  pin_pair(tab, "M", "N")
  tab.click("Counts")
  tab.click("Remove M")
  expect notices(tab) == ["You removed M, and 2 pins went with it."]
  expect pins_of(tab).is_empty()
  wait(10s)
  tab.click("Remove O")
  expect notices(tab).is_empty()
  tab.click("Shelves")
  expect shelves(tab) == ["N", "Q", "S"]
  expect tab.texts(css(".end-label")) == ["Undated end", "Undated end"]
}

test "whichever pit is removed, a notice counts just the pins that have left the list" {
  set_time_limit(120s)
  tab = open_five_pits()
  for (earlier, later) in [("S", "M"), ("Q", "M"), ("M", "N"), ("S", "Q")] {
    pin_pair(tab, earlier, later)
  }

  set_aside(tab, "Q")
  tab.click("Counts")
  for name in ["N", "O", "M", "Q", "S"] {
    tab.click("Remove {name}")
    expect notices(tab) == match 4 - pins_of(tab).size {
      0 => []
      1 => ["You removed {name}, and 1 pin went with it."]
      gone => ["You removed {name}, and {gone} pins went with it."]
    }

    tab.click("Undo")
    wait(10s)
  }
}

test "no pins are said to have gone if another tab's work stops the removal" {
  (tab, other) = (open_tab("/"), open_tab("/", browser: "other"))
  import_table(other, "Pit,A\nNorth,1")
  pin_pair(tab, "Well", "Orchard")
  tab.click("Counts")
  miss_change(tab, other)
  tab.click("Remove Well")
  expect notices(tab) == [other_tab_notice]
}

test "they are said to have gone if the other tab had removed that very pit" {
  (tab, other) = (open_five_pits(), open_five_pits(browser: "other"))
  for it in [tab, other] {
    pin_pair(it, "S", "M")
    it.click("Counts")
  }

  other.click("Remove M")
  miss_change(tab, other)
  tab.click("Remove M")
  expect notices(tab) == ["You removed M, and 1 pin went with it.", other_tab_notice]
}

test "a pit can be removed by the keys" {
  tab = open_tab("/")
  tab.click("Counts")
  tab.click(cell(1, 9))
  for key in ["right", "enter", "enter"] { tab.press(key) }
  expect tab.texts(cell(1, 1)) == ["Old Ford"]
}

test "turning to the counts stops the sorting" {
  tab = open_tab("/")
  tab.click("Sort the shelves")
  tab.click("Counts")
  wait(5s)
  expect tab.count(css(".day-book li")) == 2
}

test "a count that's half typed is kept on leaving the table" {
  tab = open_tab("/")
  tab.click("Counts")
  tab.click(cell(1, 2))
  tab.press("7")
  tab.click("Shelves")
  expect tab.name_of(css("li:first-child .finds")).starts_with("7 Cord-marked")
}

test "with every style removed the shelves are bare, and styles can be added up to twelve" {
  set_time_limit(120s)
  tab = open_tab("/")
  tab.click("Counts")
  for _ in 0..7 {
    tab.click(css(".style-field:first-child button"))
    wait(1s)
  }

  tab.click("Shelves")
  tab.click("Enter counts")
  for _ in 0..12 { tab.click("Add a style") }
  expect tab.is_disabled("Add a style")
  type_in_cell(tab, 1, 13, "5")
  tab.click("Shelves")
  expect tab.name_of(css(".finds")) == "5 Style 12"
}

test "after a sort and with a style removed, a count goes to its own pit and style alone" {
  tab = open_tab("/")
  import_table(tab, "Pit,Plain,Painted,Glazed\nNorth,9,1,1\nSouth,2,1,8\nMidden,5,1,5")
  sort_fully(tab)
  set_aside(tab, "South")
  tab.click("Counts")
  tab.click("Remove the style Painted")
  type_in_cell(tab, 1, 3, "70")
  expect tab.texts(css(".unshelved strong")) == ["South"]
  choose_from_digs(tab, "Download the counts, in order")
  expect tab.downloads()[0].body.utf8()
    == "\u{feff}Pit,Plain,Glazed\r\nMidden,5,5\r\nNorth,9,1\r\nNot in the order\r\nSouth,2,70\r\n"
}

test "mending a mistyped count doesn't bring back a count that she has undone since" {
  tab = open_tab("/")
  tab.click("Counts")
  type_in_cell(tab, 1, 3, "555")
  type_in_cell(tab, 1, 2, "7x")
  tab.click("Undo")
  tab.type(css("tbody input"), "7")
  tab.press("enter")
  expect tab.texts(cell(1, 2)) == ["7"] and tab.texts(cell(1, 3)) == ["114"]
}

test "what was being typed for one dig doesn't land in the next" {
  set_time_limit(120s)
  (tab, other) = (open_tab("/"), open_tab("/"))
  tab.click("Counts")
  if each(true, false) {
    tab.click(cell(1, 2))
    tab.press("7")
  } else {
    tab.type("Name of Cord-marked", "Rope")
  }

  import_table(other, "Pit,Plain,Glazed\nNorth,9,1")
  wait(1s)

  // If the edit has been dropped, Enter begins another, which Escape leaves.
  for key in ["enter", "escape"] { tab.press(key) }
  expect tab.texts(css("tbody tr")) == ["North 9 1 10"] and tab.value("Name of Plain") == "Plain"
}

type Meanwhile = count | new_style | fewer_styles | new_pit | set_aside | put_back | turn_over

fn Meanwhile.happen_in(self, tab: BrowserTab) {
  tab.click(if self is :set_aside | :turn_over { "Shelves" } else { "Counts" })
  match self {
    :count => type_in_cell(tab, 1, 3, "555")
    :new_style => {
      tab.click("Add a style")
      type_in_cell(tab, 1, 4, "66")
    }
    :fewer_styles => tab.click("Remove the style Glazed")
    :new_pit => tab.click("Add a pit")
    :set_aside => set_aside(tab, "North")
    :put_back => tab.click("Put back North")
    :turn_over => tab.click("Turn over")
  }
}

test "whatever happens while a cell is open, finishing it changes that cell and nothing else" {
  set_time_limit(240s)
  (tab, other) = (open_tab("/"), open_tab("/"))
  import_table(other, "Pit,Plain,Glazed\nNorth,9001,1\nSouth,2,8")
  tab.click("Counts")
  for at, event in Meanwhile.all {
    (was, typed) = ("{9001 + at}", "{9002 + at}")
    tab.double_click(cell(1, 2))
    tab.type(css("tbody input"), typed)
    event.happen_in(other)
    wait(1s)
    before = tab.stored(:local, "study") else ""
    tab.press("enter")
    expect before.contains(was) and tab.stored(:local, "study") == before.replace(was, typed)
  }
}

test "a spreadsheet's totals aren't taken for a pit or a style, any more than by an import" {
  tab = open_tab("/")
  choose_from_digs(tab, "Start a blank table")
  tab.click(cell(1, 1))
  tab.paste(css("[role=grid]"), "North\t9\nSouth\t2\nTotal\t11")
  expect tab.is_visible("Leave out the totals, or they'd be taken for a pit.")
  tab.type("Name of Style 1", "totals")
  tab.press("enter")
  expect tab.texts(cell(3, 1)) == ["Pit 3"] and tab.value("Name of Style 1") == "Style 1"
}

test "pits can be added up to sixty" {
  set_time_limit(120s)
  tab = open_tab("/")
  import_table(tab, "Pit,A\n" + List.filled_by(59, at => "P{at + 1},1").join("\n"))
  tab.click("Counts")
  tab.click("Add a pit")
  expect tab.texts(css(".unshelved")) == ["Pit 60 has no sherds counted yet"]
  expect tab.is_disabled("Add a pit")
  tab.click("Undo")
  expect tab.is_enabled("Add a pit")
}
