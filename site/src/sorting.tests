// The fits here were worked out separately, from the sample's counts.
import test_tabs { css, open_tab, wait }
import ./helpers { import_table, move_by_keys, score, shelves, sort_fully }

with test_tabs

test "each move raises the fit, until the shelves settle" {
  tab = open_tab("/")
  expect score(tab) == "45.3%"
  while not tab.is_disabled("One move") {
    before = score(tab)
    tab.click("One move")
    expect score(tab) > before
  }

  expect score(tab) == "94.1%"
  expect tab.is_visible("Settled. The search finds no better order.")
}

test "sorting goes a move at a time, and can be paused" {
  tab = open_tab("/")
  tab.click("Sort the shelves")
  wait(1s)
  tab.click("Pause")
  paused = shelves(tab)
  expect tab.texts(css(".day-book li"))
    == ["Moved Sheepfold 57.9%", "Moved Threshold 52.3%", "Opened Heron Fen 45.3%"]
  expect tab.attribute(css(".trend polyline"), "points") == "0.0,27.4 15.0,23.9 30.0,21.1"
  wait(10s)
  expect shelves(tab) == paused
  sort_fully(tab)
  expect shelves(tab) != paused
}

test "a stack that's turned over fits just as well" {
  tab = open_tab("/")
  (order, fit) = (shelves(tab), score(tab))
  tab.click("Turn over")
  expect shelves(tab) == order.reversed() and score(tab) == fit
}

test "a jumble or an undo stops the sorting, and can be taken back" {
  tab = open_tab("/")
  first = shelves(tab)
  tab.click("Sort the shelves")
  tab.click("Undo")
  wait(5s)
  expect shelves(tab) == first and tab.is_disabled("Undo")

  tab.click("Sort the shelves")
  moved = shelves(tab)
  tab.click("Jumble")
  jumbled = shelves(tab)
  wait(5s)
  expect shelves(tab) == jumbled and jumbled != moved and jumbled.sorted() == first.sorted()
  tab.press("ctrl+z")
  expect shelves(tab) == moved
  tab.click("Redo")
  expect shelves(tab) == jumbled
}

test "a pit can be moved by the pointer or by the keys" {
  tab = open_tab("/")
  tab.drag("Move Kiln", "Move Threshold")
  expect shelves(tab)[..3] == ["Old Ford", "Threshold", "Kiln"]
  wait(1s)
  move_by_keys(tab, "Old Ford", 1)
  expect shelves(tab)[..3] == ["Threshold", "Old Ford", "Kiln"]
}

test "lifting a pit pauses the sorting, and Escape puts it back" {
  tab = open_tab("/")
  tab.click("Sort the shelves")
  before = shelves(tab)
  tab.press_in("Move Kiln", "space")
  tab.press("down")
  wait(3s)
  tab.press("escape")
  expect shelves(tab) == before and tab.is_visible("Sort the shelves")
}

test "during a drag, the spindles show what the drop will do" {
  tab = open_tab("/")
  spindle = css(".spindles path:first-child")
  before = tab.attribute(spindle, "d")
  tab.press_in("Move Kiln", "space")
  tab.press("down")
  during = tab.attribute(spindle, "d")
  tab.press("space")
  expect during != before and tab.attribute(spindle, "d") == during
}

test "Undo goes back 200 changes, and no further" {
  set_time_limit(240s)
  tab = open_tab("/")
  import_table(tab, "Pit,Plain\nNorth,1\nSouth,2")
  for _ in 0..201 { tab.click("Turn over") }
  for _ in 0..200 { tab.press("ctrl+z") }
  expect shelves(tab) == ["South", "North"] and tab.is_disabled("Undo")
  expect tab.count(css(".day-book li")) == 2
}
