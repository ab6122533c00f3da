import test_tabs { BrowserTab, css, wait }

pub fn shelves(tab: BrowserTab) -> List<Text> { tab.texts(css(".shelf .name")) }

pub fn score(tab: BrowserTab) -> Text { tab.texts(css(".score")).join("") }

pub fn sort_fully(tab: BrowserTab) {
  tab.click("Sort the shelves")
  wait(30s)
  expect tab.is_disabled("Sort the shelves")
}

pub fn pin_pair(tab: BrowserTab, earlier: Str, later: Str) {
  tab.type("Earlier", earlier)
  tab.type("Later", later)
  tab.click("Pin")
}

// Rows and columns count from 1, and the first column has the pits' names.
pub fn cell(row: Int, column: Int) -> Text {
  css("tbody tr[aria-rowindex='{row + 1}'] > :nth-child({column})")
}

pub fn type_in_cell(tab: BrowserTab, row: Int, column: Int, text: Str) {
  tab.double_click(cell(row, column))
  tab.type(css("tbody input"), text)
  tab.press("enter")
}

// The rows under Counts, with commas between cells and slashes between rows, and no totals.
pub fn table_of(tab: BrowserTab) -> Text {
  width = tab.count(css("thead th"))
  rows = tab.texts(css("tbody tr[aria-rowindex] > :not(:last-child)")).chunks(width - 1)
  rows.map(row => row[..width - 2].join(",")).join(" / ")
}

pub fn notices(tab: BrowserTab) -> List<Text> {
  tab.texts(css("[aria-label=Notifications] [data-kind]")).map(text => text.replace(" ×", ""))
}

pub fn choose_from_digs(tab: BrowserTab, item: Str) {
  tab.click(css("#digs"))
  tab.click(item)
}

pub fn import_table(tab: BrowserTab, text: Str) {
  choose_from_digs(tab, "Import a table…")
  tab.type("Table", text)
  tab.click("Import")
}

// These fit at 100%, as they are or upside down.
pub const five_pits = "Pit,A,B,C\nN,90,10,0\nO,60,35,5\nM,30,50,20\nQ,5,45,50\nS,0,10,90"

// These rows lie between S and T, in a table that's otherwise a perfect fit.
pub fn the_eight(rows: Str) -> Text {
  "Pit,A,B,C,D\nN,300,0,0,0\nO,200,100,0,0\nP,100,200,0,0\nQ,0,300,0,0\nR,0,150,150,0\nS,0,0,300,0\n{rows}\nT,0,0,0,300"
}

pub fn set_aside(tab: BrowserTab, name: Str) {
  tab.click("Look at {name}")
  tab.click("Set it aside")
}

// Reads one part of a pit's closer look, and closes it again.
pub fn look_up(tab: BrowserTab, name: Str, part: Str) -> Text {
  tab.click("Look at {name}")
  found = tab.texts(css("dialog {part}")).join("")
  tab.press("escape")
  found
}

pub fn expect_margin(tab: BrowserTab, name: Str, points: Str) {
  expect look_up(tab, name, ".margin") == "Its margin for chance is {points} percentage points."
}

pub fn latest_download(tab: BrowserTab) -> Text {
  file = tab.downloads().last() else panic("nothing was downloaded")
  file.body.utf8() else panic("a download is text")
}
