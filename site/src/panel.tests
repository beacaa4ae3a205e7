import test_tabs
import ./viewer { open_page }

with test_tabs

test "the gusts stay off if their key is held a little too long" {
  set_time_limit(10m)
  tab = open_page()
  tab.key_down("g")
  tab.key_repeat("g")
  tab.key_up("g")
  expect tab.attribute("Gusts", "aria-pressed") == "false"
}
