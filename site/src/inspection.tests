import test_tabs { BrowserTab, css, open_tab, wait }
import ./helpers {
  expect_margin, import_table, look_up, open_five_pits, pin_pair, score, shelves, sort_fully,
  the_eight,
}

with test_tabs

test "the mixed pit shakes loose once the shelves settle, and a closer look says why" {
  tab = open_tab("/")
  expect tab.count(css(".loose")) == 0
  pin_pair(tab, "Kiln", "Well")
  sort_fully(tab)
  expect tab.texts(css(".loose .name")) == ["Badger Sett"]
  expect tab.texts(css(".misfit p")) == ["Badger Sett spoils the Cord-marked spindle"]

  tab.click("Look at why Badger Sett is loose")
  expect tab.texts(css("dialog h2")) == ["Badger Sett 176 sherds"]
  expect tab.has_text(
    css(".finding"),
    "Cord-marked makes up 23% of this pit, against 0% in Well and 0% in Long Ditch.",
  )
  expect tab.texts(css("dialog thead th"))
    == ["Style", "Sherds", "Above: Well", "Here", "Below: Long Ditch"]
  expect tab.texts(css("dialog tbody tr:nth-child(3) > *")) == ["Zigzag", "15", "2%", "9%", "26%"]
}

test "a pit that's set aside leaves the fit, and can be put back" {
  tab = open_tab("/")
  sort_fully(tab)
  before = shelves(tab)
  helpers.set_aside(tab, "Badger Sett")
  expect shelves(tab) == before.filter(name => name != "Badger Sett") and score(tab) == "100.0%"
  expect tab.is_visible("No single pit, or pair of neighbors, fits badly enough to shake loose.")
  tab.click("Put back Badger Sett")
  expect shelves(tab) == before and score(tab) == "94.1%"
}

test "when alike misfits hide each other, the page says only what it has checked" {
  tab = open_tab("/")
  import_table(
    tab,
    "Pit,A,B,C\nP1,50,0,50\nP2,60,20,20\nP3,70,10,20\nP4,70,30,0\nP5,40,50,10\nP6,10,70,20",
  )
  expect score(tab) == "86.3%" and tab.is_visible("Settled. The search finds no better order.")
  expect tab.count(css(".loose")) == 0
  expect tab.texts(css("[aria-label='Shaken loose'] p"))
    == ["No single pit, or pair of neighbors, fits badly enough to shake loose."]
}

test "a pit goes back where it fits best, though the shelves have moved, in one step of Undo" {
  tab = open_five_pits()
  helpers.set_aside(tab, "M")
  tab.click("Turn over")
  tab.click("Put back M")
  expect shelves(tab) == ["S", "Q", "M", "O", "N"] and score(tab) == "100.0%"
  tab.click("Undo")
  expect shelves(tab) == ["S", "Q", "O", "N"] and tab.is_visible("Put back M")
}

test "a pit goes back only where the pins allow" {
  tab = open_five_pits()
  pin_pair(tab, "S", "N")
  helpers.set_aside(tab, "M")
  pin_pair(tab, "M", "S")
  tab.click("Put back M")
  expect shelves(tab) == ["N", "O", "Q", "S", "M"] and score(tab) == "77.9%"
}

test "a pit goes back to its old place if that's as good as any" {
  tab = open_tab("/")
  import_table(tab, "Pit,A,B\nN,9,1\nX,5,5\nY,5,5\nS,1,9")
  helpers.set_aside(tab, "Y")
  tab.click("Put back Y")
  expect shelves(tab) == ["N", "X", "Y", "S"]
}

test "it keeps its old place through a pin that moves no shelf, and a reload" {
  tab = open_tab("/")
  import_table(tab, "Pit,A,B\nN,9,1\nX,5,5\nY,5,5\nZ,5,5\nS,1,9")
  pin_pair(tab, "S", "N")
  helpers.set_aside(tab, "Y")
  pin_pair(tab, "Y", "S")
  tab.click("Unpin Y before S")
  tab.reload()
  tab.click("Put back Y")
  expect shelves(tab) == ["N", "X", "Y", "Z", "S"]
}

test "a closer look pauses the sorting, and the top pit has nothing above it" {
  tab = open_tab("/")
  tab.click("Sort the shelves")
  before = shelves(tab)
  tab.click("Look at Kiln")
  expect tab.texts(css("dialog thead th")) == ["Style", "Sherds", "Here", "Below: Old Ford"]
  wait(5s)
  tab.press("escape")
  expect shelves(tab) == before and tab.count(css("dialog")) == 0
}

test "a closer look ends if another tab takes the pit off the shelves" {
  (first, second) = (open_tab("/"), open_tab("/"))
  first.click("Look at Kiln")
  helpers.set_aside(second, "Kiln")
  wait(1s)
  expect first.count(css("dialog")) == 0
}

test "a closer look draws each style to scale, and warns of a small sample" {
  tab = open_tab("/")
  import_table(tab, "Pit,Plain,Glazed\nScrape,1,3\nMidden,10,20")
  tab.click("Look at Scrape")
  expect tab.attribute(css("dialog tr:nth-child(2) .strip"), "width") == "172.5"
  expect tab.has_text(css(".finding"), "With so few sherds")
  tab.press("escape")
  tab.click("Look at Midden")
  expect tab.texts(css(".finding")) == ["This pit hasn't shaken loose."]
}

test "a closer look gives the margin, from one sherd up to the most that a pit can have" {
  tab = open_tab("/")
  expect_margin(tab, "Badger Sett", "11.30")
  import_table(
    tab,
    "Pit,A,B,C,D,E,F,G,H,I,J,K,L\nLeast,1{",0".repeat(11)}\nMost{",999999".repeat(12)}",
  )
  expect_margin(tab, "Least", "150.00")
  expect_margin(tab, "Most", "0.04")
}

fn expect_judged(tab: BrowserTab, loose: [Text], may_be_chance: [Text]) {
  expect tab.texts(css("[aria-label='Shaken loose'] .misfit strong")) == loose
  expect tab.texts(css(".loose .name")).sorted() == loose.sorted()
  expect tab.texts(css("[aria-label='May be chance'] .misfit strong")) == may_be_chance
  expect tab.is_visible(css("h2", text: "May be chance")) == not may_be_chance.is_empty()
}

test "a misfit shakes loose only if it saves more than its margin" {
  (row, fit, margin, is_loose) = each(
    ("X,5,0,15,5", "95.2%", "30.00", false),
    ("X,20,0,60,20", "95.2%", "15.00", true),
    ("X,15,0,60,25", "96.3%", "15.00", false),
    ("X,16,0,60,24", "96.1%", "15.00", true),
  )
  tab = open_tab("/")
  import_table(tab, the_eight(row))
  expect score(tab) == fit and tab.is_disabled("Sort the shelves")
  if is_loose { expect_judged(tab, ["X"], []) } else { expect_judged(tab, [], ["X"]) }
  expect_margin(tab, "X", margin)
  finding = look_up(tab, "X", ".finding")
  expect finding.contains("mixed") == is_loose
  expect finding.contains("too few sherds to judge") == not is_loose
}

test "two neighbors are each judged on half of what they save, against their own margins" {
  tab = open_tab("/")
  import_table(tab, the_eight("X,32,0,48,20\nY,8,0,8,9"))
  expect score(tab) == "92.5%"
  expect_judged(tab, ["X"], ["Y"])
  expect_margin(tab, "Y", "30.00")
  expect look_up(tab, "Y", ".finding")
    == "A makes up 32% of this pit, against 32% in X and 0% in T. That may be chance, since it has too few sherds to judge."
}

test "a pit that may be chance is listed only while the shelves are settled, and can be set aside" {
  tab = open_tab("/")
  import_table(tab, the_eight("X,5,0,15,5"))
  tab.drag("Move N", "Move Q")
  expect tab.is_enabled("Sort the shelves")
  expect_judged(tab, [], [])
  tab.click("Undo")
  expect tab.texts(css(".misfit p")) == ["X has too few sherds to judge"]
  helpers.set_aside(tab, "why X may be chance")
  expect_judged(tab, [], [])
  expect score(tab) == "100.0%" and tab.is_visible("Put back X")

  // The list has gone, and the focus stays near where it was.
  expect tab.is_focused(css("aside"))
}

test "the neighbors' names fit a closer look on a phone, however long they are" {
  tab = open_tab("/")
  tab.resize(360, 740)
  (above, below) = ("Trench_14_context_2031_lower_fill", "The ditch behind the old granary wall")
  import_table(tab, "Pit,Plain,Glazed\n{above},9,1\nWell,5,5\n{below},1,9")
  tab.click("Look at Well")
  expect tab.texts(css("dialog thead th"))[2..] == ["Above: {above}", "Here", "Below: {below}"]
  expect not tab.overflows_horizontally(css("dialog"))
  expect not tab.overflows_horizontally(css("dialog .data-table"))
}

test "each of two loose neighbors is blamed for a style that it spoils, either way up" {
  tab = open_tab("/")
  import_table(
    tab,
    "Pit,A,B,C,D,E\nN,300,0,0,0,0\nO,150,150,0,0,0\nP,0,300,0,0,0\nQ,0,150,150,0,0\nR,0,0,300,0,0\nS,0,0,0,300,0\nX,70,25,0,120,85\nY,0,66,20,70,144\nT,0,0,0,0,300",
  )
  blame: List<Text> = ["X spoils the A spindle", "Y spoils the B spindle"]
  expect score(tab) == "90.5%" and tab.texts(css(".misfit p")) == blame
  expect look_up(tab, "Y", ".finding")
    .starts_with("B makes up 22% of this pit, against 8% in X and 0% in T.")
  tab.click("Turn over")
  expect tab.texts(css(".misfit p")) == blame.reversed()
}

test "two pits are too few to order, and a closer look tells a tiny share from none" {
  tab = open_tab("/")
  import_table(tab, "Pit,A,B,C\nN,999,1,0\nS,1,7,0")
  expect tab.texts(css(".verdict")) == ["It takes three pits before one order can beat another."]
  tab.click("Look at N")
  expect tab.texts(css("dialog thead th")) == ["Style", "Sherds", "Here", "Below: S"]
  expect tab.texts(css("dialog tbody tr > :nth-child(3)")) == ["100%", "<1%", "0%"]
  expect tab.texts(css("dialog tbody tr > :nth-child(4)")) == ["13%", "88%", "0%"]
}

test "a closer look suspects a pin only if the misfit has one" {
  tab = open_tab("/")
  sort_fully(tab)
  pin_pair(tab, "Kiln", "Well")
  mixed = "Its fill may be mixed, or the pit may have had a special use."
  expect look_up(tab, "Badger Sett", ".finding").ends_with(mixed)
  pin_pair(tab, "Badger Sett", "Well")
  expect look_up(tab, "Badger Sett", ".finding")
    .ends_with("{mixed} A pin may also be holding it out of place.")
}
