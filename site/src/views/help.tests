import test_tabs
import ../helpers { open_by_touch, open_game }

with test_tabs

test "the title's help speaks of a finger on a touch screen, and otherwise of the mouse" {
  has_touch_screen = each(false, true)
  tab = if has_touch_screen { open_by_touch() } else { open_game() }
  expect tab.screen().contains("Hold a finger where you want to go") == has_touch_screen
  expect tab.screen().contains("mouse") != has_touch_screen
}
