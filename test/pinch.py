#!/usr/bin/env python3
"""Pinches the built page on a touch screen. In a page test, a zoom ends as the fingers lift."""
from support.chromium import open_browser

WIDTH, HEIGHT = 390, 700

SETUP = """
localStorage.clear()
const winter = { end: { place: { x: 2000, y: 1300 }, heading: 0 }, leaves: 0, trail: [] }
if (location.search) localStorage.checkpoint = JSON.stringify({ seed: 7, seasons: [winter] })

// An element's left, top, right and bottom on the glass, however far the page is enlarged.
window.edges = selector => {
  const box = document.querySelector(selector).getBoundingClientRect(), view = visualViewport
  const x = at => (at - view.offsetLeft) * view.scale, y = at => (at - view.offsetTop) * view.scale
  return [x(box.left), y(box.top), x(box.right), y(box.bottom)]
}
"""

SUMMER = [".calendar", ".meals", ".warmth", ".forecast", ".curl", ".pause", ".mute"]


class Phone:
    def __init__(self, browser):
        self.browser = browser
        browser.call("Emulation.setDeviceMetricsOverride",
                     width=WIDTH, height=HEIGHT, deviceScaleFactor=1, mobile=True)
        browser.call("Emulation.setTouchEmulationEnabled", enabled=True, maxTouchPoints=5)

    def open(self, has_save=False):
        self.browser.visit("?saved" if has_save else "")
        self.browser.call("Emulation.setPageScaleFactor", pageScaleFactor=1)
        self.wait_for(".title")

    def wait_for(self, selector):
        self.browser.wait_until(f"document.querySelector('{selector}')")
        self.browser.wait_for_frames(3)

    def scale(self):
        return self.browser.evaluate("visualViewport.scale")

    def edges(self, selector):
        return self.browser.evaluate(f"edges('{selector}')")

    def middle(self, selector):
        left, top, right, bottom = self.edges(selector)
        return (left + right) / 2, (top + bottom) / 2

    def touch(self, kind, points):
        scale = self.scale()
        fingers = [{"id": i, "x": x / scale, "y": y / scale} for i, (x, y) in enumerate(points)]
        self.browser.call("Input.dispatchTouchEvent", type=kind, touchPoints=fingers)

    def slide(self, starts, ends):
        self.touch("touchStart", starts)
        for step in range(1, 7):
            self.touch("touchMove", [(x + (to_x - x) * step / 6, y + (to_y - y) * step / 6)
                                     for (x, y), (to_x, to_y) in zip(starts, ends)])
        self.touch("touchEnd", [])
        self.browser.wait_for_frames(3)

    def pinch(self, middle, start_gap, end_gap):
        x, y = middle
        self.slide(*[[(x - gap / 2, y), (x + gap / 2, y)] for gap in (start_gap, end_gap)])

    def tap(self, selector):
        self.touch("touchStart", [self.middle(selector)])
        self.touch("touchEnd", [])

    def expect_whole_summer(self, when):
        for part in SUMMER:
            left, top, right, bottom = self.edges(part)
            is_in_view = 0 <= left and right <= WIDTH and 0 <= top and bottom <= HEIGHT
            assert is_in_view, f"{when}, {part} is off the screen, at {self.scale():.2f} times"
        self.tap(".pause")
        self.wait_for("dialog")


def enlarged_title_can_be_undone(phone):
    phone.open()
    x, y = phone.middle(".title .primary")
    phone.pinch((x, y - 45), 100, 260)
    assert phone.scale() > 1.9, "the title's card enlarges"
    phone.tap(".title .primary")
    phone.wait_for(".hud")
    phone.pinch((WIDTH / 2, 100), 340, 60)
    phone.expect_whole_summer("after a pinch on the title")


def main():
    with open_browser(SETUP, seconds=300) as browser:
        phone = Phone(browser)
        enlarged_title_can_be_undone(phone)


if __name__ == "__main__":
    main()
