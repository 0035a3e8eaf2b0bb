import test_tabs { css, open_tab }

with test_tabs

// These figures were worked out separately, by trying every rate.
test "the page opens on a solved example" {
  tab = open_tab("/")
  expect tab.texts(css(".rates dt + dd")) == ["12.333", "11.705", "14.250"]
}
