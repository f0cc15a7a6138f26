import test_tabs { css, open_tab }

test "the page has its title" with test_tabs {
  tab = open_tab("/")
  expect tab.title() == "Steering with a Delay"
  expect tab.texts(css("h1")) == ["Steering with a Delay"]
}
