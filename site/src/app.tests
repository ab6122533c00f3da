import test_tabs { css, open_tab }
import ./helpers { choose_from_digs, download_sequence, pin_pair, score, shelves, sort_fully }

with test_tabs

test "the page opens on a jumbled sample" {
  tab = open_tab("/")
  expect tab.count(css(".shelf")) == 13 and tab.count(css(".spindles path")) == 7
  expect tab.texts(css(".style"))[..2] == ["Cord-marked", "Punctate"]
}

test "README.md's first dig goes as it says" {
  tab = open_tab("/")
  choose_from_digs(tab, "Import a table…")
  tab.type("Name of the dig", "Mill Lane")
  tab.type(
    "Table",
    """
      Pit,Plain,Painted,Glazed
      Midden,30,50,20
      Kiln,90,10,0
      Well,0,10,90
      Hearth,60,35,5
      Ditch,5,45,50
      """,
  )
  tab.click("Import")
  expect shelves(tab).size == 5 and score(tab) == "58.9%"
  sort_fully(tab)
  expect score(tab) == "100.0%"
  pin_pair(tab, "Kiln", "Well")
  expect tab.texts(css(".end-label")) == ["Younger", "Older"] and shelves(tab).last() == "Kiln"
  expect download_sequence(tab)
    == "Mill Lane, from oldest to youngest / Fit: 100.0% / 1. Kiln / 2. Hearth / 3. Midden / 4. Ditch / 5. Well / Pinned: Kiln before Well"
  expect tab.downloads()[0].name == "Mill Lane sequence.txt"

  choose_from_digs(tab, "Heron Fen 13 pits, one of them odd")
  tab.click("Replace")
  sort_fully(tab)
  expect tab.texts(css(".loose .name")) == ["Badger Sett"]
}

test "a pit's counts and sherds are drawn to scale, and stay the same wherever it goes" {
  tab = open_tab("/")
  finds = `.finds[aria-label="151 Cord-marked, 18 Punctate"]`
  before = tab.bounding_boxes(css("{finds} .strip")).map(strip => (strip.x, strip.width))
  expect (before[1].1 / before[0].1).to_fixed(2) == "8.39"
  sort_fully(tab)
  expect tab.bounding_boxes(css("{finds} .strip")).map(strip => (strip.x, strip.width)) == before
  expect tab.texts(css("{finds} .count")) == ["18", "151"]
  expect tab.texts(css(".shelf:has({finds}) .name")) == ["Alder Carr"]
}

test "each spindle is under its own pot, and as wide as its style's widest row" {
  tab = open_tab("/")
  tab.set_reduced_motion(true)
  tab.reload()
  pots = tab.bounding_boxes(css(".style .pot"))
  strips = tab.bounding_boxes(css(".strip"))
  for at, spindle in tab.bounding_boxes(css(".spindles path")) {
    center = pots[at].x + pots[at].width / 2.0
    var widest = 0.0
    for strip in strips {
      if (strip.x + strip.width / 2.0 - center).abs() < 1.0 { widest = max(widest, strip.width) }
    }

    expect (spindle.x + spindle.width / 2.0 - center).abs() < 1.0
    expect (spindle.width - widest).abs() < 1.0
  }
}

test "the help opens and closes" {
  tab = open_tab("/")
  tab.click("How it works")
  expect tab.has_text(css("dialog"), "over 10 percentage points")
  for words in ["150 percentage points", "rule of thumb", "May be chance", "leeway"] {
    expect tab.has_text(css("dialog"), words)
  }

  expect tab.has_text(css("dialog"), "An unmarked pair isn't proved to be in order.")
  tab.click("Back to the dig")
  expect tab.count(css("dialog")) == 0
}

test "every screen fits a phone" {
  tab = open_tab("/")
  tab.resize(360, 740)
  sort_fully(tab)
  expect not tab.overflows_horizontally(css("html"))
  tab.click("Look at Badger Sett")
  expect not tab.overflows_horizontally(css("dialog"))
  tab.click("Leave it on the shelf")
  tab.click("Counts")
  expect not tab.overflows_horizontally(css("html"))
}

test "random use breaks nothing" {
  set_time_limit(120s)
  open_tab("/").run_random_steps(120)
}

test "a spindle starts as wide as the top shelf's row" {
  tab = open_tab("/")
  reach = tab.bounding_box(css("li:first-child .finds g:last-child .strip")).width / 2.0
  outline = tab.attribute(css(".spindles path:first-child"), "d") else ""
  expect outline.starts_with("M{reach.to_fixed(1)},0.0 ")
}

test "once a loose shelf is at rest, its sherds are on their spindles' center lines" {
  tab = open_tab("/")
  tab.resize(each(360, 1280), 900)
  tab.set_reduced_motion(true)
  sort_fully(tab)
  spindles = tab.bounding_boxes(css(".spindles path"))

  // Badger Sett has the first six styles, which are drawn from right to left.
  strips = tab.bounding_boxes(css(".loose .strip")).reversed()
  expect strips.size == 6
  for at, strip in strips {
    expect (strip.x + strip.width / 2.0 - spindles[at].x - spindles[at].width / 2.0).abs() < 0.5
  }
}
