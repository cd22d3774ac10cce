#!/usr/bin/env python3
"""Restarts Chromium's graphics process under the built page, as a driver's reset does.

The page gets a frame only when the script gives it one, so two summers can be compared pixel for
pixel.
"""
from support.chromium import open_browser
from support.snippets import STEPPING, saved_life

# These put the canvases on a GPU that's drawn in software, and let it crash any number of times.
FLAGS = ["--enable-gpu", "--enable-gpu-rasterization", "--ignore-gpu-blocklist", "--use-gl=angle",
         "--use-angle=swiftshader", "--enable-unsafe-swiftshader", "--window-size=440,440",
         "--disable-gpu-process-crash-limit"]

SETUP = STEPPING + """
// A hidden stage is one pixel wide, so this is much quicker.
window.skipUntil = async isThere => {
  stage.style.display = "none"
  while (!isThere()) await pass(1)
  stage.style.display = ""
  await pass(4)
}

window.key = type => document.querySelector("main").dispatchEvent(
  new KeyboardEvent(type, { key: "ArrowUp", code: "ArrowUp", bubbles: true, cancelable: true }))

window.restorations = 0
addEventListener("contextrestored", event => restorations += event.target.id == "stage", true)

// The page's words, and a small copy of each canvas. Reading one directly would take it off the GPU.
window.look = async () => {
  await pass(1)
  await sleep(400)
  const pictures = [...document.querySelectorAll("canvas")].map(canvas => {
    const pen = new OffscreenCanvas(110, 80).getContext("2d", { willReadFrequently: true })
    pen.drawImage(canvas, 0, 0, 110, 80)
    return [...pen.getImageData(0, 0, 110, 80).data]
  })
  return { words: document.body.innerText, pictures }
}
"""

# Each stop has the steps that come before a reset, and those that come after it.
FIRST_SUMMER = {
    "four days after a pause": (
        "await choose('.title .primary'); await pass(4); await choose('.pause')",
        "await choose('dialog .primary'); key('keydown'); await pass(16)"),
    "after a second reset, during play": ("", "await pass(4)"),
}

LAST_SUMMER = {
    "on the title": ("await pass(2)", ""),
    "on a winter's card": ("await choose('.title .primary'); await pass(4)", ""),
    "after waking": ("", "await choose('.winter button'); key('keydown'); await pass(8)"),
    "in autumn": (
        "await skipUntil(() => /August/.test(document.querySelector('.calendar').innerText))", ""),
    "in the frost": ("await skipUntil(() => !document.querySelector('.hud'))", ""),
    "in the flight": ("await pass(10); await choose('.winter button'); await pass(12)", ""),
    "at the ending": ("await choose('.caption button'); await pass(4)", ""),
}


def play(browser, winters, stops, has_resets):
    browser.visit(saved_life(winters) + SETUP)
    browser.wait_until("document.querySelector('.title')")
    for when, (before, after) in stops.items():
        browser.evaluate(f"(async () => {{ {before} }})()")
        if has_resets:
            reset(browser)
        browser.evaluate(f"(async () => {{ {after} }})()")
        yield when, browser.evaluate("look()")


def reset(browser):
    """Returns half a second after the browser can draw again."""
    before = browser.evaluate("restorations")
    browser.call("Browser.crashGpuProcess")
    browser.wait_until(f"restorations > {before}")
    browser.evaluate("sleep(500)")


def expect_same(when, seen, expected):
    assert seen["words"] == expected["words"], f"{when}, the page says {seen['words']!r}"
    for name, picture, right in zip(["tundra", "map"], seen["pictures"], expected["pictures"]):
        wrong = sum(a != b for a, b in zip(picture, right))
        assert wrong == 0, f"{when}, {100 * wrong / len(right):.1f}% of the {name} is wrong"


def main():
    with open_browser(seconds=300, flags=FLAGS) as browser:
        for winters, stops in [(0, FIRST_SUMMER), (6, LAST_SUMMER)]:
            expected = dict(play(browser, winters, stops, has_resets=False))
            for when, seen in play(browser, winters, stops, has_resets=True):
                expect_same(when, seen, expected[when])


if __name__ == "__main__":
    main()
