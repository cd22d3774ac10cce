#!/usr/bin/env python3
"""Pinches the built page on a touch screen. In a page test, a zoom ends as the fingers lift."""
import itertools, math
from support.chromium import open_browser
from support.snippets import saved_life

WIDTH, HEIGHT = 390, 700

SETUP = """
// An element's left, top, right and bottom on the glass, however far the page is enlarged.
window.edges = selector => {
  const box = document.querySelector(selector).getBoundingClientRect(), view = visualViewport
  const x = at => (at - view.offsetLeft) * view.scale, y = at => (at - view.offsetTop) * view.scale
  return [x(box.left), y(box.top), x(box.right), y(box.bottom)]
}
"""

SUMMER = [".calendar", ".meals", ".warmth", ".forecast", ".curl", ".pause", ".mute"]


class Phone:
    def __init__(self, browser):
        self.browser = browser

    def open(self, winters=0):
        self.browser.visit(saved_life(winters) + SETUP, touch_screen=(WIDTH, HEIGHT))
        self.wait_for(".title")

    def wait_for(self, selector):
        self.browser.wait_until(f"document.querySelector('{selector}')")
        self.browser.wait_for_frames(3)

    def scale(self):
        return self.browser.evaluate("visualViewport.scale")

    def edges(self, selector):
        return self.browser.evaluate(f"edges('{selector}')")

    def middle(self, selector):
        left, top, right, bottom = self.edges(selector)
        return (left + right) / 2, (top + bottom) / 2

    def touch(self, kind, points):
        scale = self.scale()
        fingers = [{"id": i, "x": x / scale, "y": y / scale} for i, (x, y) in enumerate(points)]
        self.browser.call("Input.dispatchTouchEvent", type=kind, touchPoints=fingers)

    def slide(self, starts, ends):
        self.touch("touchStart", starts)
        for step in range(1, 7):
            self.touch("touchMove", [(x + (to_x - x) * step / 6, y + (to_y - y) * step / 6)
                                     for (x, y), (to_x, to_y) in zip(starts, ends)])

            # `touch` needs the new scale, which reaches the page a frame or two late.
            self.browser.wait_for_frames(3)
        self.touch("touchEnd", [])
        self.browser.wait_for_frames(3)

    def pinch(self, middle, start_gap, end_gap):
        x, y = middle
        self.slide(*[[(x - gap / 2, y), (x + gap / 2, y)] for gap in (start_gap, end_gap)])

    def tap(self, selector):
        self.touch("touchStart", [self.middle(selector)])
        self.touch("touchEnd", [])

    def expect_whole_summer(self, when):
        for part in SUMMER:
            left, top, right, bottom = self.edges(part)
            is_in_view = 0 <= left and right <= WIDTH and 0 <= top and bottom <= HEIGHT
            assert is_in_view, f"{when}, {part} is off the screen, at {self.scale():.2f} times"
        self.tap(".pause")
        self.wait_for("dialog")


def enlarged_title_can_be_undone(phone):
    phone.open()
    x, y = phone.middle(".title .primary")
    phone.pinch((x, y - 45), 100, 260)
    assert phone.scale() > 1.9, "the title's card enlarges"
    phone.tap(".title .primary")
    phone.wait_for(".hud")
    phone.pinch((WIDTH / 2, 100), 340, 60)
    phone.expect_whole_summer("after a pinch on the title")


# For each card that a summer follows: the winters that are saved, the way there, and its button.
CARDS = {
    "title": (0, [], ".title .primary"),
    "winter": (1, [(".title .primary", ".winter")], ".winter button"),
    "pause": (0, [(".title .primary", ".hud"), (".pause", "dialog")], "dialog .primary"),
}


def any_enlarged_card_can_be_undone(phone):
    for (card, (winters, taps, button)), gap in itertools.product(CARDS.items(), [135, 260, 380]):
        phone.open(winters)
        for target, result in taps:
            phone.tap(target)
            phone.wait_for(result)
        _, y = phone.middle(button)
        phone.pinch((WIDTH / 2, y - 45), 100, gap)
        assert phone.scale() > 1, f"the {card} card enlarges"
        phone.browser.evaluate(f"document.querySelector('{button}').click()")
        phone.wait_for(".hud")

        # One pinch across this screen shrinks the page by no more than 2.8 times.
        for _ in range(math.ceil(math.log(phone.scale(), 2.8))):
            phone.pinch((WIDTH / 2, 100), 380, 60)
        phone.expect_whole_summer(f"after a pinch to {gap} pixels on the {card} card")


def start_summer(phone):
    """Hatches and curls up, so that every button is there for as long as it's wanted."""
    phone.open()
    phone.tap(".title .primary")
    phone.wait_for(".hud")
    phone.browser.call("Input.dispatchKeyEvent", type="keyDown", key="s", code="KeyS")
    phone.wait_for(".take-back")


def nothing_blocks_a_pinch_once_enlarged(phone):
    """Any one thing may fill the screen, if the page is enlarged far enough."""
    start_summer(phone)
    phone.browser.call("Emulation.setPageScaleFactor", pageScaleFactor=5)
    phone.browser.wait_for_frames(3)
    blockers = phone.browser.evaluate("""[...document.querySelectorAll("*")]
      .filter(it => !/auto|manipulation|pinch-zoom/.test(getComputedStyle(it).touchAction))
      .map(it => it.id || it.className)""")
    assert not blockers, f"a pinch can't begin on {blockers}"


def two_fingers_never_zoom_a_summer(phone):
    start_summer(phone)
    phone.browser.evaluate("addEventListener('pointercancel', () => window.hasLetGo = true)")

    # "Take back" comes last, since it goes once it's touched.
    places = {part: phone.middle(part) for part in ["#stage", *SUMMER, ".take-back"]}
    pairs = [(part, part) for part in places] + [("#stage", ".pause"), (".mute", ".curl")]
    for first, second in sorted(pairs, key=lambda pair: ".take-back" in pair):
        (x, y), (other_x, other_y) = places[first], places[second]
        phone.slide([(x - 8, y), (other_x + 8, other_y)], [(5, 5), (WIDTH - 5, HEIGHT - 5)])
        assert phone.scale() == 1, f"fingers on {first} and {second} zoomed the page"
        assert not phone.browser.evaluate("window.hasLetGo"), f"{first} or {second} was let go"


def main():
    with open_browser(seconds=300) as browser:
        phone = Phone(browser)
        enlarged_title_can_be_undone(phone)
        any_enlarged_card_can_be_undone(phone)
        nothing_blocks_a_pinch_once_enlarged(phone)
        two_fingers_never_zoom_a_summer(phone)


if __name__ == "__main__":
    main()
