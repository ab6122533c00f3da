import test_tabs { BrowserTab, css, wait }

pub fn shelves(tab: BrowserTab) -> List<Text> { tab.texts(css(".shelf .name")) }

pub fn score(tab: BrowserTab) -> Text { tab.texts(css(".score")).join("") }

pub fn sort_fully(tab: BrowserTab) {
  tab.click("Sort the shelves")
  wait(30s)
  expect tab.is_disabled("Sort the shelves")
}

pub fn pin_pair(tab: BrowserTab, earlier: Str, later: Str) {
  tab.type("Earlier", earlier)
  tab.type("Later", later)
  tab.click("Pin")
}
