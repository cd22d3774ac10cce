// Tapping a button while other fingers are down.
import test_tabs { BrowserTab, css, role, wait }
import ./helpers { hatch_by_touch, is_paused, leaves, panel, stage, tap_with }

with test_tabs

fn is_muted(tab: BrowserTab) -> Bool { tab.attribute("Mute", "aria-pressed") == "true" }

test "Mute and Pause answer a tap while another finger leads the caterpillar" {
  set_time_limit(120s)
  tab = hatch_by_touch()
  wait(2s)
  tab.finger_down(role(:img, stage), 370.0, 350.0)
  tap_with(tab, "Mute", finger: 2)
  wait(3s)
  expect is_muted(tab) and leaves(tab) > 0
  tap_with(tab, "Mute", finger: 2)
  expect not is_muted(tab)
  tap_with(tab, "Pause", finger: 2)
  expect is_paused(tab)
  tab.finger_up()
  wait(2s)
  expect is_paused(tab) and panel(tab, "Calendar")[0] == "June 20"
}
