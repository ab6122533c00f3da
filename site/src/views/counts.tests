import test_tabs { css, open_tab, wait }
import ../helpers { cell, choose_from_digs, import_table }

with test_tabs

const hint = "Scroll sideways for more columns"

test "all of Heron Fen's table fits at 1280 pixels, even beside two scroll bars" {
  tab = open_tab("/")
  tab.resize(each(1280, 1250), 720)
  tab.click("Counts")
  wait(1s)
  (box, last) = (tab.bounding_box(css(".data-grid")), tab.bounding_box("Remove Kiln"))
  expect last.x + last.width <= box.x + box.width
  expect not tab.overflows_horizontally(css(".data-grid")) and not tab.is_visible(hint)
  for column in 1..=9 {
    expect not tab.overflows_horizontally(css("thead th:nth-child({column})"))
  }
}

test "a table says that it scrolls for just as long as it does" {
  tab = open_tab("/")
  tab.resize(1280, 720)
  tab.click("Counts")
  tab.click("Add a style")
  wait(1s)
  expect tab.overflows_horizontally(css(".data-grid")) and tab.is_visible(hint)
  tab.click("Undo")
  expect not tab.is_visible(hint)

  choose_from_digs(tab, "The Salt Road 20 pits from a desert survey")
  tab.click("Counts")

  // Its table is 934 pixels wide, and has just that much room at 1398.
  for (width, scrolls) in [(1280, true), (1398, false), (1394, true), (360, true)] {
    tab.resize(width, 720)
    wait(1s)
    expect tab.overflows_horizontally(css(".data-grid")) == scrolls
    expect tab.is_visible(hint) == scrolls
  }
}

test "a few styles keep their wide columns, and a long heading doesn't hide the row that the keys move to" {
  tab = open_tab("/")
  tab.resize(1280, 720)
  rows = List.filled_by(30, at => "Pit {at},1,1,1").join("\n")
  import_table(
    tab,
    "Pit,Undecorated,Red-banded,Coarse ware with sand and shell in its clay\n{rows}",
  )
  tab.click("Counts")
  expect tab.bounding_boxes(css("thead th"))[1..4].map(box => box.width) == [108.0, 108.0, 108.0]
  tab.click(cell(1, 2))
  for _ in 0..24 { tab.press("down") }
  for _ in 0..20 { tab.press("up") }
  wait(1s)
  heading = tab.bounding_box(css("thead th:first-child"))
  expect tab.bounding_box(cell(5, 2)).y >= heading.y + heading.height - 1.0
}

test "a style's new name, saved as its field is left, moves no button from under the pointer" {
  tab = open_tab("/")
  tab.resize(1250, 1200)
  tab.click("Counts")
  wait(1s)
  before = tab.bounding_box("Remove Kiln")
  tab.type("Name of Zigzag", "Undifferentiated coarse ware")
  tab.click("Remove Well")
  expect tab.is_visible("Name of Undifferentiated coarse ware")
    and not tab.is_visible("Remove Well")
  expect tab.bounding_box("Remove Kiln") == before
}

test "a pit is removed at the first click, though the table runs past the window" {
  tab = open_tab("/")
  tab.resize(1280, 600)
  tab.click("Counts")
  wait(1s)
  if each(false, true) { tab.click(cell(1, 2)) }
  tab.click("Remove Old Ford")
  expect tab.texts(cell(2, 1)) == ["Threshold"] and tab.is_focused(css("[role=grid]"))
}
