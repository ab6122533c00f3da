import test_tabs { BrowserTab, css, open_tab, wait }
import ../helpers {
  choose_from_digs, expect_margin, import_table, look_up, pin_pair, score, set_aside, shelves,
  sort_fully, the_eight, three_alike, type_in_cell,
}

with test_tabs

// Each pair is named as a screen reader hears it, and its mark has to be on the upper one's shelf.
fn marked_pairs(tab: BrowserTab) -> List<Text> {
  var pairs = List<Text>()
  for at, upper in shelves(tab) {
    mark = css(".shelves li:nth-child({at + 1}) .swap-mark[role=img]")
    if tab.count(mark) == 0 { continue }
    pair = "{upper} and {shelves(tab)[at + 1]}"
    expect tab.name_of(mark) == "{pair} could swap"
    pairs.push(pair)
  }

  pairs
}

fn expect_marks(tab: BrowserTab, pairs: [Text], out_of: Int) {
  expect marked_pairs(tab) == pairs
  expect tab.texts(css("[aria-label='Fit'] .swaps"))
    == ["{pairs.size} of {out_of} pairs of neighbors could swap."]
}

fn lit(tab: BrowserTab) -> List<Text> { tab.texts(css(".lit .name")) }

fn expect_leeway(tab: BrowserTab, name: Str, run: [Text]) {
  tab.hover("Look at {name}")
  expect lit(tab) == run
  expect look_up(tab, name, ".leeway")
    == if run.size == 1 {
      "It has no leeway."
    } else {
      "Its leeway runs from {run[0]} to {run[run.size - 1]}."
    }
}

const one_tiny = "Pit,A,B\nN,100,0\nO,90,10\nP,70,30\nT,2,2\nR,30,70\nS,0,100"

test "neighbors are marked up to their two margins together, and the marks follow an edit" {
  tab = open_tab("/")
  import_table(tab, "Pit,A,B\nN,90,10\nO,75,25\nS,59,41")
  for name in shelves(tab) { expect_margin(tab, name, "15.00") }
  expect_marks(tab, ["N and O"], out_of: 2)
  expect_leeway(tab, "S", ["S"])
  expect tab.texts(css(".mark-key:has(.swap-mark)")) == ["marks neighbors that could swap"]
  tab.click("Counts")
  type_in_cell(tab, 3, 2, "60")
  type_in_cell(tab, 3, 3, "40")
  tab.click("Shelves")
  expect_marks(tab, ["N and O", "O and S"], out_of: 2)
  expect_leeway(tab, "S", ["O", "S"])
}

test "misfits are marked like any other pits, and a tiny pit is like many" {
  tab = open_tab("/")
  import_table(tab, the_eight("X,32,0,48,20\nY,8,0,8,9"))
  expect_marks(tab, ["X and Y"], out_of: 8)
  tiny = open_tab("/", browser: "other")
  import_table(tiny, one_tiny)
  expect_marks(tiny, ["N and O", "P and T", "T and R"], out_of: 5)
  expect_margin(tiny, "T", "75.00")
  expect_leeway(tiny, "T", ["O", "P", "T", "R"])
  expect_leeway(tiny, "O", ["N", "O"])
}

test "marks and leeway turn over with the shelves, and a pit that's set aside has none" {
  tab = open_tab("/")
  import_table(tab, three_alike)
  expect_marks(tab, ["P and Q", "Q and R"], out_of: 4)
  expect_leeway(tab, "Q", ["P", "Q", "R"])
  expect_leeway(tab, "P", ["P", "Q"])
  tab.click("Turn over")
  expect_marks(tab, ["R and Q", "Q and P"], out_of: 4)
  expect_leeway(tab, "Q", ["R", "Q", "P"])
  set_aside(tab, "Q")
  expect_marks(tab, [], out_of: 3)
}

test "a chain of pins through an empty pit takes a mark away, and Undo brings it back" {
  tab = open_tab("/")
  import_table(tab, three_alike)
  pin_pair(tab, "R", "E")
  pin_pair(tab, "E", "Q")
  expect_marks(tab, ["P and Q"], out_of: 4)
  expect_leeway(tab, "Q", ["P", "Q"])
  expect_leeway(tab, "R", ["R"])

  // The first pin had turned the stack over.
  tab.click("Undo")
  expect_marks(tab, ["R and Q", "Q and P"], out_of: 4)
}

test "marks follow a drag and unsettled shelves, but are counted only on three settled ones" {
  tab = open_tab("/")
  import_table(tab, three_alike)
  tab.press_in("Move P", "space")
  tab.press("down")
  expect tab.name_of(css(".between")) == "Q and P could swap"
  tab.press("space")
  expect marked_pairs(tab) == ["Q and P"] and tab.count(css(".swaps")) == 0
  for name in ["N", "R", "S"] { set_aside(tab, name) }
  expect marked_pairs(tab) == ["Q and P"] and tab.count(css(".swaps")) == 0
}

test "Heron Fen has no pair marked, and The Salt Road has one" {
  tab = open_tab("/")
  sort_fully(tab)
  expect_marks(tab, [], out_of: 12)
  choose_from_digs(tab, "The Salt Road 20 pits from a desert survey")
  sort_fully(tab)
  expect score(tab) == "84.6%"
  expect tab.texts(css(".loose .name")).sorted() == ["Robber Trench", "Surface Scatter"]
  pair = shelves(tab).filter(name => name is "Toll House" | "Wadi Bend").join(" and ")
  expect_marks(tab, [pair], out_of: 19)
}

test "with 60 pits, each mark lies across its plank and covers no label, even on a phone" {
  set_time_limit(120s)
  tab = open_tab("/")
  tab.set_reduced_motion(true)
  tab.resize(each(360, 1280), 740)
  import_table(
    tab,
    "Pit,A,B\n" + List.filled_by(60, at => "Test pit number {at},{60 - at},{at}").join("\n"),
  )
  wait(1s)
  (marks, labels) = (tab.bounding_boxes(css(".between")), tab.bounding_boxes(css(".tag")))
  planks = tab.bounding_boxes(css(".plank"))
  expect marks.size == 59 and not tab.overflows_horizontally(css("html"))
  for at, mark in marks {
    expect mark.width >= 18.0 and mark.overlaps(planks[at]) and mark.overlaps(planks[at + 1])
    expect not labels.any(label => label.overlaps(mark))
  }
}

test "a pit can still be dragged beyond its leeway" {
  tab = open_tab("/")
  import_table(tab, three_alike)
  tab.drag("Move P", "Move S")
  expect shelves(tab) == ["N", "Q", "R", "S", "P"] and marked_pairs(tab) == ["Q and R"]
  expect_leeway(tab, "P", ["P"])
}

test "the label that was last pointed at or focused has its leeway lit, until it's left" {
  tab = open_tab("/")
  import_table(tab, three_alike)
  tab.hover(css("h1"))
  expect lit(tab).is_empty()
  tab.focus("Look at P")
  expect lit(tab) == ["P", "Q"]
  tab.hover("Look at S")
  expect lit(tab) == ["S"]
  tab.hover(css("h1"))
  expect lit(tab) == ["P", "Q"]
  tab.hover("Look at S")
  tab.focus("Look at R")
  expect lit(tab) == ["Q", "R"]
  tab.focus("Jumble")
  expect lit(tab).is_empty()
}

test "a lit leeway follows Undo, and goes out for good when its pit leaves the shelves" {
  tab = open_tab("/")
  import_table(tab, three_alike)
  set_aside(tab, "Q")
  tab.click("Put back Q")
  expect lit(tab).is_empty()
  pin_pair(tab, "R", "Q")
  tab.focus("Look at Q")
  expect lit(tab) == ["P", "Q"]
  tab.press("ctrl+z")
  expect lit(tab) == ["P", "Q", "R"]
  tab.press("ctrl+z")
  expect shelves(tab) == ["N", "P", "R", "S"] and lit(tab).is_empty()
  tab.press("ctrl+shift+z")
  expect shelves(tab).has("Q") and lit(tab).is_empty()
}

test "a lit leeway stays with its label when Undo moves that shelf" {
  tab = open_tab("/")
  import_table(tab, three_alike)
  tab.click("Turn over")
  tab.focus("Look at {each("P", "R")}")
  before = lit(tab)
  tab.press("ctrl+z")
  wait(1s)
  expect before.size == 2 and lit(tab) == before.reversed()
}

test "a label has no tooltip to hide sherds, labels or marks, though Undo still has one" {
  tab = open_tab("/")
  import_table(tab, three_alike)
  wait(1s)
  if each(true, false) { tab.hover("Look at Q") } else { tab.press_in("Move Q", "tab") }
  wait(1s)
  expect lit(tab) == ["P", "Q", "R"] and tab.count(css("[role=tooltip]")) == 0
  tab.hover("Undo")
  wait(1s)
  expect tab.texts(css("[role=tooltip]")) == ["Undo"]
}
