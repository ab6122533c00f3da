// The latest changes, saving, and giving way to another tab's work.
import test_tabs { css, open_tab, wait }
import ./helpers {
  import_table, miss_change, move_by_keys, notices, open_five_pits, other_tab_notice, pin_pair,
  pins_of, score, shelves, sort_fully, three_pits, type_in_cell,
}

with test_tabs

test "the latest changes are listed from the newest, each with the fit that it left" {
  tab = open_five_pits()
  move_by_keys(tab, "N", 1)
  tab.click("Counts")
  type_in_cell(tab, 1, 2, "61")
  tab.type("Name of A", "Plain")
  tab.press("enter")
  expect tab.texts(css(".day-book li"))
    == ["You renamed A 88.5%", "You edited the table 88.5%", "You moved N 88.4%"]
}

test "the order and the pins outlast a reload" {
  tab = open_tab("/")
  pin_pair(tab, "Kiln", "Well")
  tab.click("One move")
  before = shelves(tab)
  tab.reload()
  expect shelves(tab) == before and pins_of(tab) == ["Kiln before Well"]
}

test "sorting keeps a pin that couldn't be saved" {
  tab = open_tab("/")
  tab.click("One move")
  tab.set_storage_full(true)
  pin_pair(tab, "Kiln", "Well")
  sort_fully(tab)
  expect pins_of(tab) == ["Kiln before Well"] and score(tab) == "94.1%"
}

test "a tab that's sorting gives way to a pin from another" {
  (first, second) = (open_tab("/"), open_tab("/"))
  first.click("Sort the shelves")
  pin_pair(second, "Kiln", "Well")
  wait(5s)
  expect pins_of(first) == ["Kiln before Well"] and first.is_disabled("Undo")
  expect shelves(first) == shelves(second)
}

test "an automatic move doesn't save over a pin that this tab hasn't heard of yet" {
  other = open_tab("/", browser: "other")
  pin_pair(other, "Kiln", "Well")
  tab = open_tab("/")
  tab.click("Sort the shelves")
  miss_change(tab, other)
  wait(5s)
  expect pins_of(tab) == ["Kiln before Well"] and shelves(tab) == shelves(other)
  expect tab.stored(:local, "study") == other.stored(:local, "study")
}

test "a jumble doesn't save over a pin that this tab slept through" {
  other = open_tab("/", browser: "other")
  pin_pair(other, "Kiln", "Well")
  tab = open_tab("/")
  miss_change(tab, other)
  wait(1m)
  tab.click("Jumble")
  expect pins_of(tab) == ["Kiln before Well"]
  expect tab.stored(:local, "study") == other.stored(:local, "study")
}

test "nor does Undo, Redo or an import, and she's told why" {
  set_time_limit(120s)
  other = open_tab("/", browser: "other")
  pin_pair(other, "Kiln", "Well")
  tab = open_tab("/")
  for button in ["One move", "One move", "Undo"] { tab.click(button) }
  miss_change(tab, other)
  step = each("Undo", "Redo", "Import")
  if step == "Import" {
    import_table(tab, three_pits)
    expect tab.value("Table") == three_pits
  } else {
    tab.click(step)
  }

  expect tab.is_visible(other_tab_notice)
  expect tab.stored(:local, "study") == other.stored(:local, "study")
}

test "a tab that has caught up saves again, even the very dig that it last saved" {
  other = open_tab("/", browser: "other")
  pin_pair(other, "Threshold", "Kiln")
  tab = open_tab("/")
  for button in ["One move", "Undo"] { tab.click(button) }
  last_saved = tab.stored(:local, "study")
  miss_change(tab, other)
  tab.click("Jumble")
  tab.click("Unpin Threshold before Kiln")
  expect tab.stored(:local, "study") == last_saved
}

test "a pin that another tab's work stops empties the form, and isn't called a contradiction" {
  (tab, other) = (open_five_pits(), open_five_pits(browser: "other"))
  other.click("Turn over")
  miss_change(tab, other)
  pin_pair(tab, "S", "N")
  expect pins_of(tab).is_empty() and notices(tab) == [other_tab_notice]
  expect tab.value("Earlier") == "" and tab.count(css("p.danger")) == 0
}
