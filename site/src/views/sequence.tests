// The download of the sequence.
import test_tabs { BrowserTab, css, open_tab, wait }
import ../helpers {
  choose_from_digs, download_sequence, import_table, move_by_keys, open_five_pits, pin_pair,
  pins_of, score, set_aside, shelves, sort_fully, the_eight, three_alike, type_in_cell,
}

with test_tabs

const heading = "Untitled, from oldest to youngest"

test "the file is named for the dig, runs from the bottom up, and takes no step of Undo" {
  tab = open_five_pits()
  pin_pair(tab, "S", "N")
  saved = tab.stored(:local, "study")
  expect download_sequence(tab)
    == "{heading} / Fit: 100.0% / 1. S / 2. Q / 3. M / 4. O / 5. N / Pinned: S before N"
  expect tab.downloads()[0].name == "Untitled sequence.txt"
  expect tab.stored(:local, "study") == saved
  tab.click("Undo")
  expect pins_of(tab).is_empty() and shelves(tab) == ["N", "O", "M", "Q", "S"]
}

test "a pin that turns the shelves over turns the file over" {
  tab = open_five_pits()
  pin_pair(tab, "N", "S")
  expect download_sequence(tab)
    == "{heading} / Fit: 100.0% / 1. N / 2. O / 3. M / 4. Q / 5. S / Pinned: N before S"
}

test "a mark is told on the first of its pair, and pits that are off the shelves come after" {
  tab = open_tab("/")
  import_table(tab, three_alike)
  pin_pair(tab, "S", "N")
  expect download_sequence(tab)
    == "{heading} / Fit: 100.0% / 1. S / 2. R (could swap with Q) / 3. Q (could swap with P) / 4. P / 5. N / Not in the order: E / Pinned: S before N"
  pin_pair(tab, "Q", "P")
  set_aside(tab, "R")
  expect download_sequence(tab)
    == "{heading} / Fit: 100.0% / 1. S / 2. Q / 3. P / 4. N / Not in the order: R / Not in the order: E / Pinned: S before N / Pinned: Q before P"
}

test "a misfit is told as the page lists it, before any mark" {
  tab = open_tab("/")
  import_table(tab, the_eight("X,32,0,48,20\nY,8,0,8,9"))
  pin_pair(tab, "T", "N")
  expect download_sequence(tab)
    == "{heading} / Fit: 92.5% / 1. T / 2. Y (may be chance; could swap with X) / 3. X (shaken loose) / 4. S / 5. R / 6. Q / 7. P / 8. O / 9. N / Pinned: T before N"
}

test "shelves that haven't settled say so and have no misfit, and a name keeps its accent" {
  tab = open_tab("/")
  import_table(tab, "Pit,A,B\nN,100,0\nÉtang,0,100\nM,50,50")
  pin_pair(tab, "M", "N")
  expect download_sequence(tab)
    == "{heading} / Fit: 80.0% (not settled) / 1. M / 2. Étang / 3. N / Pinned: M before N"
  sort_fully(tab)
  expect download_sequence(tab)
    == "{heading} / Fit: 100.0% / 1. Étang / 2. M / 3. N / Pinned: M before N"
}

test "Heron Fen's file has Badger Sett loose, until it's set aside" {
  tab = open_tab("/")
  sort_fully(tab)
  pin_pair(tab, "Kiln", "Well")
  top =
    "1. Alder Carr / 2. Hearth / 3. Old Ford / 4. Kiln / 5. Eel Trap / 6. Granary / 7. Long Ditch"
  expect download_sequence(tab)
    == "Heron Fen, from oldest to youngest / Fit: 94.1% / {top} / 8. Badger Sett (shaken loose) / 9. Well / 10. Threshold / 11. Orchard / 12. Sheepfold / 13. Causeway / Pinned: Kiln before Well"
  expect tab.downloads()[0].name == "Heron Fen sequence.txt"
  set_aside(tab, "Badger Sett")
  expect download_sequence(tab)
    == "Heron Fen, from oldest to youngest / Fit: 100.0% / {top} / 8. Well / 9. Threshold / 10. Orchard / 11. Sheepfold / 12. Causeway / Not in the order: Badger Sett / Pinned: Kiln before Well"
}

test "the file calls neither end older while the page doesn't, even if there's a pin" {
  tab = open_tab("/")
  import_table(tab, "Pit,A,B\nN,90,10\nS,10,90\nE,0,0")
  undated =
    "Untitled, in order, with neither end dated / Fit: 100.0% / 1. S / 2. N / Not in the order: E"
  expect download_sequence(tab) == undated
  pin_pair(tab, "E", "N")
  expect download_sequence(tab) == "{undated} / Pinned: E before N"
}

test "there's no sequence to download while the shelves are bare" {
  tab = open_tab("/")
  choose_from_digs(tab, "Start a blank table")
  tab.click(css("#digs"))
  expect tab.is_disabled("Download the sequence")
  tab.press("escape")
  type_in_cell(tab, 2, 3, "12")
  expect download_sequence(tab).contains("Fit: 100.0% / 1. Pit 2 / Not in the order: Pit 1 / ")
  tab.click("Shelves")
  set_aside(tab, "Pit 2")
  tab.click(css("#digs"))
  expect tab.is_disabled("Download the sequence")
}

test "a download in the middle of a sort has that moment's fit, and the sorting goes on" {
  tab = open_tab("/")
  tab.click("Sort the shelves")
  wait(1s)
  text = download_sequence(tab)
  expect text.contains(" / Fit: {score(tab)} (not settled) / 1. {shelves(tab)[12]} / ")
  wait(30s)
  expect score(tab) == "94.1%"
}

test "a shelf that's held is let go by the menu, so the file and the page agree" {
  tab = open_tab("/")
  import_table(tab, three_alike)
  before = download_sequence(tab)
  if each(true, false) { tab.press_in("Move P", "space") } else { tab.click("Move P") }
  tab.press("down")
  expect tab.count(css(".between")) == 1
  expect download_sequence(tab) == before and tab.count(css(".between")) == 2
}

// All but the file's heading, as she'd copy it from the screen.
fn copied_by_hand(tab: BrowserTab) -> Text {
  is_settled = tab.is_disabled("Sort the shelves")
  var lines: List<Text> = ["Fit: {score(tab)}{if is_settled { "" } else { " (not settled)" }}"]
  names = shelves(tab).reversed()
  loose = tab.texts(css("[aria-label='Shaken loose'] .misfit strong"))
  may_be_chance = tab.texts(css("[aria-label='May be chance'] .misfit strong"))
  above_marks = tab.texts(css(".shelf:has(.between) .name"))
  for at, name in names {
    var doubts = List<Text>()
    if loose.has(name) { doubts.push("shaken loose") }
    if may_be_chance.has(name) { doubts.push("may be chance") }
    if names.get(at + 1) is some(next) and above_marks.has(next) {
      doubts.push("could swap with {next}")
    }

    lines.push("{at + 1}. {name}{if doubts.is_empty() { "" } else { " ({doubts.join("; ")})" }}")
  }

  for name in tab.texts(css(".unshelved strong")) { lines.push("Not in the order: {name}") }
  for pin in pins_of(tab) { lines.push("Pinned: {pin}") }
  lines.join(" / ")
}

// Sixty pits and twelve styles. Every seventh pit has a stray style, and some have few sherds.
fn largest_table() -> Text {
  var rows: List<Text> = ["Pit,A,B,C,D,E,F,G,H,I,J,K,L"]
  for pit in 0..60 {
    scale = if pit % 2 == 0 { 40 } else { 1 }
    counts = List.filled_by(12, style => {
      stray = if pit % 7 == 3 and style == (pit / 5 + 6) % 12 { 2 } else { 0 }
      "{(max(0, 8 - (pit - 5 * style).abs()) + stray) * scale}"
    })

    rows.push("Pit {pit},{counts.join(",")}")
  }

  rows.join("\n")
}

test "with 60 pits and 12 styles, the file is what she'd copy from the screen, settled or not" {
  set_time_limit(120s)
  tab = open_tab("/")
  tab.set_reduced_motion(true)
  import_table(tab, largest_table())
  pin_pair(tab, "Pit 50", "Pit 5")
  pin_pair(tab, "Pit 21", "Pit 20")
  set_aside(tab, "Pit 30")
  move_by_keys(tab, "Pit 0", 3)
  expect download_sequence(tab) == "{heading} / {copied_by_hand(tab)}"
  expect download_sequence(tab).contains("(not settled)")

  sort_fully(tab)
  text = download_sequence(tab)
  expect text == "{heading} / {copied_by_hand(tab)}"
  for doubt in ["shaken loose", "may be chance", "could swap"] { expect text.contains(doubt) }
}
