import test_tabs { open_tab, role }

test "the page shows the tundra" with test_tabs {
  tab = open_tab("/")
  expect tab.is_visible(role(:img, "The tundra"))
}
