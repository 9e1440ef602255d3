import test_tabs { css, open_tab }

with test_tabs

test "the garden starts with one shoot, and each season adds its vigor in new ones" {
  tab = open_tab("/")
  expect tab.texts(css(".figures li")) == ["Year 1", "1 shoot", "1 voice"]
  tab.click("Let a season pass")
  expect tab.texts(css(".figures li")) == ["Year 2", "4 shoots", "3 voices"]
  expect tab.count(css(".wood")) == 4 and tab.count(css(".wood.young")) == 3
  expect tab.count(css(".leaf")) == 16
}
