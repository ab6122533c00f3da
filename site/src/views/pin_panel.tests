import test_tabs { css, open_tab }
import ../helpers { pin_pair, pins_of, score, set_aside, shelves, sort_fully }

with test_tabs

test "neither end is called older until there's a pin, or once it's gone" {
  tab = open_tab("/")
  sort_fully(tab)
  expect tab.texts(css(".end-label")) == ["Undated end", "Undated end"]
  expect not tab.screen().lower_ascii().contains("older")
  pin_pair(tab, "Kiln", "Well")
  expect tab.texts(css(".end-label")) == ["Younger", "Older"] and tab.is_disabled("Turn over")
  tab.click("Unpin Kiln before Well")
  expect tab.texts(css(".end-label")) == ["Undated end", "Undated end"]
}

test "one pin decides which way up the sequence goes, before the sorting or after it" {
  set_time_limit(120s)
  (earlier, later, oldest) = each(("Kiln", "Well", "Alder Carr"), ("Well", "Kiln", "Causeway"))
  is_pinned_first = each(true, false)
  tab = open_tab("/")
  if not is_pinned_first { sort_fully(tab) }
  pin_pair(tab, earlier, later)
  if is_pinned_first { sort_fully(tab) }
  expect shelves(tab).last() == oldest and score(tab) == "94.1%"
}

test "a thread joins the pinned shelves, and neither a drag nor a jumble can cross them" {
  tab = open_tab("/")
  pin_pair(tab, "Threshold", "Kiln")
  expect tab.attribute(css(".heads"), "d") == "M10,21 h0 M10,105 h0"
  before = shelves(tab)
  tab.drag("Move Kiln", "Move Hearth")
  expect shelves(tab) == before
  expect tab.is_visible("Threshold is pinned before Kiln, so it has to stay below it.")
  for _ in 0..8 {
    tab.click("Jumble")
    expect shelves(tab).filter(name => name is "Kiln" | "Threshold") == ["Kiln", "Threshold"]
  }
}

test "a pin that makes no sense is refused, with the reason" {
  tab = open_tab("/")
  tab.type("Earlier", "Kiln")
  tab.click("Pin")
  expect tab.is_visible("Choose an earlier pit and a later one.")
  pin_pair(tab, "Kiln", "Kiln")
  expect tab.is_visible("Choose two different pits.")
  pin_pair(tab, "Kiln", "Well")
  pin_pair(tab, "Kiln", "Well")
  expect tab.is_visible("That pair is already pinned.")
  pin_pair(tab, "Well", "Orchard")
  pin_pair(tab, "Orchard", "Kiln")
  expect tab.is_visible("Your pins already put Kiln before Orchard.")
  expect pins_of(tab) == ["Kiln before Well", "Well before Orchard"]
  tab.click("Unpin Kiln before Well")
  expect not tab.is_visible("Your pins already put Kiln before Orchard.")
}

test "a half-filled form outlasts the sorting" {
  tab = open_tab("/")
  tab.type("Earlier", "Kiln")
  sort_fully(tab)
  tab.type("Later", "Well")
  tab.click("Pin")
  expect pins_of(tab) == ["Kiln before Well"]
}

test "pins that pass through a pit that's set aside still date the ends, and stop a drag" {
  tab = open_tab("/")
  pin_pair(tab, "Threshold", "Old Ford")
  pin_pair(tab, "Old Ford", "Kiln")
  set_aside(tab, "Old Ford")
  expect tab.texts(css(".end-label")) == ["Younger", "Older"]
  expect tab.attribute(css(".heads"), "d") == "M10,21 h0 M10,63 h0"
  before = shelves(tab)
  tab.drag("Move Kiln", "Move Hearth")
  expect shelves(tab) == before
  expect tab.is_visible("Threshold is pinned before Kiln, so it has to stay below it.")

  tab.click("Unpin Old Ford before Kiln")
  expect tab.texts(css(".end-label")) == ["Undated end", "Undated end"]
  expect tab.is_visible("These pins don't link two pits on the shelves, so they date neither end.")
  expect tab.count(css(".heads")) == 0 and tab.is_enabled("Turn over")
}
