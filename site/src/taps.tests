// Tapping a button while other fingers are down.
import test_tabs { css, role, wait }
import ./helpers { date, degrees, hatch_by_touch, is_muted, is_paused, leaves, stage, tap_with }

with test_tabs

test "Mute and Pause answer a tap while another finger leads the caterpillar" {
  set_time_limit(120s)
  tab = hatch_by_touch()
  wait(2s)
  tab.finger_down(role(:img, stage), 370.0, 350.0)
  tap_with(tab, "Mute", finger: 2)
  wait(3s)
  expect is_muted(tab) and leaves(tab) > 0
  tap_with(tab, "Mute", finger: 2)
  expect not is_muted(tab)
  tap_with(tab, "Pause", finger: 2)
  expect is_paused(tab)
  tab.finger_up()
  wait(2s)
  expect is_paused(tab) and date(tab) == "June 20"
}

// What each finger does, in order. The first taps a button, and the second is somewhere else.
type Step = tap_down | tap_up | other_down | other_up

const orders: List<List<Step>> = [
  [:tap_down, :tap_up],
  [:other_down, :tap_down, :tap_up, :other_up],
  [:other_down, :tap_down, :other_up, :tap_up],
  [:tap_down, :other_down, :tap_up, :other_up],
  [:tap_down, :other_down, :other_up, :tap_up],
  [:other_down, :other_up, :tap_down, :tap_up],
]

test "each tap acts once and does nothing else, wherever and whenever another finger is down" {
  set_time_limit(300s)
  tab = hatch_by_touch()
  (in_play, in_pause) = each((role(:img, stage), css("dialog h1")), (css(".curl"), css(".prose")))
  for order in orders {
    for button in ["Mute", "Pause", "Mute", "Resume"] {
      (was_muted, was_paused) = (is_muted(tab), is_paused(tab))
      elsewhere = if was_paused { in_pause } else { in_play }
      for step in order {
        match step {
          :tap_down => tab.finger_down(button, 22.0, 22.0)
          :tap_up => tab.finger_up()
          :other_down => tab.finger_down(elsewhere, 15.0, 15.0, finger: 2)
          :other_up => tab.finger_up(finger: 2)
        }
      }

      wait(750ms)
      expect is_muted(tab) == (was_muted != (button == "Mute"))
      expect is_paused(tab) == (was_paused != (button != "Mute"))
      expect tab.count(css("dialog")) == (if is_paused(tab) { 1 } else { 0 })
    }
  }
}

test "Mute and Resume answer while another finger scrolls the help" {
  tab = hatch_by_touch(width: 568, height: 280)
  tab.tap("Pause")
  wait(1s)
  tab.finger_down(css(".prose"), 100.0, 70.0)
  tab.finger_move(css(".prose"), 100.0, 20.0)
  tap_with(tab, "Mute", finger: 2)
  tap_with(tab, "Resume", finger: 2)
  expect is_muted(tab) and not is_paused(tab)
}

test "fingers that linger on the buttons each act, and none steers" {
  set_time_limit(120s)
  (tab, untouched) = (hatch_by_touch(), hatch_by_touch())
  tab.finger_down("Pause", 22.0, 22.0)
  for finger in [2, 3, 4] { tab.finger_down("Mute", 22.0, 22.0, finger: finger) }
  wait(3s)
  for finger in [2, 3, 4, 1] { tab.finger_up(finger: finger) }
  expect is_muted(tab) and is_paused(tab) and degrees(tab) == degrees(untouched)
}

test "a finger that slides off a button hasn't tapped it" {
  tab = hatch_by_touch()
  if each(false, true) { tab.finger_down("Hold to curl", 15.0, 15.0, finger: 2) }
  for button in ["Mute", "Pause"] {
    tab.finger_down(button, 22.0, 22.0)
    tab.finger_move(button, 22.0, 90.0)
    tab.finger_up()
  }

  expect not is_muted(tab) and not is_paused(tab)
}
