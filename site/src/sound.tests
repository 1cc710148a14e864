import test_tabs { open_tab }

test "muting is remembered" with test_tabs {
  tab = open_tab("/")
  tab.click("Mute")
  tab.reload()
  tab.click("Unmute")
  expect tab.is_visible("Mute")
}
