// What the page's tests share. Those of the rules have rules/helpers.tests.
import test_tabs { BrowserTab, css, open_tab, wait }

pub fn shelves(tab: BrowserTab) -> List<Text> { tab.texts(css(".shelf .name")) }

pub fn score(tab: BrowserTab) -> Text { tab.texts(css(".score")).join("") }

pub fn pins_of(tab: BrowserTab) -> List<Text> { tab.texts(css(".pins li")) }

pub fn sort_fully(tab: BrowserTab) {
  tab.click("Sort the shelves")
  wait(30s)
  expect tab.is_disabled("Sort the shelves")
}

pub fn pin_pair(tab: BrowserTab, earlier: Str, later: Str) {
  tab.type("Earlier", earlier)
  tab.type("Later", later)
  tab.click("Pin")
}

// A negative number of shelves moves it up.
pub fn move_by_keys(tab: BrowserTab, name: Str, down: Int) {
  tab.press_in("Move {name}", "space")
  for _ in 0..down.abs() {
    tab.press(if down > 0 { "down" } else { "up" })
  }

  tab.press("space")
}

// Rows and columns count from 1, and the first column has the pits' names.
pub fn cell(row: Int, column: Int) -> Text {
  css("tbody tr[aria-rowindex='{row + 1}'] > :nth-child({column})")
}

pub fn type_in_cell(tab: BrowserTab, row: Int, column: Int, text: Str) {
  tab.double_click(cell(row, column))
  tab.type(css("tbody input"), text)
  tab.press("enter")
}

// The rows under Counts, with commas between cells and slashes between rows, and no totals.
pub fn table_of(tab: BrowserTab) -> Text {
  width = tab.count(css("thead th"))
  rows = tab.texts(css("tbody tr[aria-rowindex] > :not(:last-child)")).chunks(width - 1)
  rows.map(row => row[..width - 2].join(",")).join(" / ")
}

pub fn notices(tab: BrowserTab) -> List<Text> {
  tab.texts(css("[aria-label=Notifications] [data-kind]")).map(text => text.replace(" ×", ""))
}

pub fn choose_from_digs(tab: BrowserTab, item: Str) {
  tab.click(css("#digs"))
  tab.click(item)
}

pub fn import_table(tab: BrowserTab, text: Str) {
  choose_from_digs(tab, "Import a table…")
  tab.type("Table", text)
  tab.click("Import")
}

// Midden belongs between the other two.
pub const three_pits = "Pit,Plain,Glazed\nNorth,9,1\nSouth,2,8\nMidden,5,5"

// These fit at 100%, as they are or upside down.
pub const five_pits = "Pit,A,B,C\nN,90,10,0\nO,60,35,5\nM,30,50,20\nQ,5,45,50\nS,0,10,90"

pub fn open_five_pits(browser: Str = "tab") -> BrowserTab {
  tab = open_tab("/", browser: browser)
  import_table(tab, five_pits)
  tab
}

// Q is like both P and R, and E is empty.
pub const three_alike = "Pit,A,B\nN,95,5\nP,60,40\nQ,50,50\nR,40,60\nS,5,95\nE,0,0"

// These rows lie between S and T, in a table that's otherwise a perfect fit.
pub fn the_eight(rows: Str) -> Text {
  "Pit,A,B,C,D\nN,300,0,0,0\nO,200,100,0,0\nP,100,200,0,0\nQ,0,300,0,0\nR,0,150,150,0\nS,0,0,300,0\n{rows}\nT,0,0,0,300"
}

pub fn set_aside(tab: BrowserTab, name: Str) {
  tab.click("Look at {name}")
  tab.click("Set it aside")
}

// Reads one part of a pit's closer look, and closes it again.
pub fn look_up(tab: BrowserTab, name: Str, part: Str) -> Text {
  tab.click("Look at {name}")
  found = tab.texts(css("dialog {part}")).join("")
  tab.press("escape")
  found
}

pub fn expect_margin(tab: BrowserTab, name: Str, points: Str) {
  expect look_up(tab, name, ".margin") == "Its margin for chance is {points} percentage points."
}

pub fn latest_download(tab: BrowserTab) -> Text {
  file = tab.downloads().last() else panic("nothing was downloaded")
  file.body.utf8() else panic("a download is text")
}

// The file's lines, with slashes between them.
pub fn download_sequence(tab: BrowserTab) -> Text {
  count = tab.downloads().size
  choose_from_digs(tab, "Download the sequence")
  expect tab.downloads().size == count + 1
  text = latest_download(tab).strip_suffix("\n") else panic("the last line is ended too")
  text.replace("\n", " / ")
}

// Saves the other's dig behind this tab's back. The other has to be in a browser of its own, or
// this tab would have heard of its changes.
pub fn miss_change(tab: BrowserTab, other: BrowserTab) {
  tab.store(:local, "study", other.stored(:local, "study"), is_heard: false)
}

pub const other_tab_notice = "Another tab had changed the dig. Here it is now, so please try again."
