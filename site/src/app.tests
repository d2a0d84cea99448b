import test_tabs { css, open_tab }

test "a day passes" with test_tabs {
  tab = open_tab("/")
  tab.click("Come back tomorrow")
  expect tab.texts(css("h1")) == ["Day 1"]
}
