import test_tabs { open_tab }

with test_tabs

test "an address that leads nowhere says so" {
  tab = open_tab("/?appointment=gone&section=call")
  expect tab.is_visible("There’s no appointment here")
}
