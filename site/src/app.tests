import test_tabs { BrowserTab, TestColor, open_tab, role, wait }

with test_tabs

fn hatch() -> BrowserTab {
  tab = open_tab("/")
  tab.resize(880, 880)
  tab.set_frame_rate(5)
  tab.click("Hatch")
  tab
}

fn is_dark(color: TestColor) -> Bool { color.r < 90 and color.g < 60 and color.b < 60 }

test "the caterpillar uncurls in the middle of the screen, and turns with the keys" {
  tab = hatch()
  wait(2s)
  stage = role(:img, "The tundra")
  expect is_dark(tab.color_at(stage, 420.0, 442.0))
    and not is_dark(tab.color_at(stage, 460.0, 442.0))
  tab.key_down("left")
  wait(800ms)
  tab.key_up("left")
  wait(2s)
  expect not is_dark(tab.color_at(stage, 420.0, 442.0))
}
