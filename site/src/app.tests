import test_tabs { css, open_tab }

with test_tabs

test "the page opens on a jumbled sample" {
  tab = open_tab("/")
  expect tab.count(css(".shelf")) == 13 and tab.count(css(".spindles path")) == 7
  expect tab.texts(css(".style"))[..2] == ["Cord-marked", "Punctate"]
}
