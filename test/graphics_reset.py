#!/usr/bin/env python3
"""Restarts Chromium's graphics process under the built page, as a driver's reset does.

The page gets a frame only when the script gives it one, so two summers can be compared pixel for
pixel.
"""
from support.chromium import open_browser

# These put the canvases on a GPU that's drawn in software, and let it crash any number of times.
FLAGS = ["--enable-gpu", "--enable-gpu-rasterization", "--ignore-gpu-blocklist", "--use-gl=angle",
         "--use-angle=swiftshader", "--enable-unsafe-swiftshader", "--window-size=440,440",
         "--disable-gpu-process-crash-limit"]

SETUP = """
localStorage.clear()
const sleep = time => new Promise(done => setTimeout(done, time))

let waiting = [], now = 0
window.requestAnimationFrame = wake => waiting.push(wake)

// Each frame is a quarter of a day.
window.frames = async count => {
  for (let i = 0; i < count; i++) {
    now += 250
    for (const wake of waiting.splice(0)) wake(now)
    await sleep(0)
  }
}

window.choose = async selector => {
  while (!document.querySelector(selector)) await sleep(20)
  document.querySelector(selector).click()
  await sleep(0)
}

window.key = type => document.querySelector("main").dispatchEvent(
  new KeyboardEvent(type, { key: "ArrowUp", code: "ArrowUp", bubbles: true, cancelable: true }))

window.restorations = 0
addEventListener("contextrestored", event => restorations += event.target.id == "stage", true)

// The page's words, and a small copy of each canvas. Reading one directly would take it off the GPU.
window.look = async () => {
  await frames(1)
  await sleep(400)
  const pictures = [...document.querySelectorAll("canvas")].map(canvas => {
    const pen = new OffscreenCanvas(110, 80).getContext("2d", { willReadFrequently: true })
    pen.drawImage(canvas, 0, 0, 110, 80)
    return [...pen.getImageData(0, 0, 110, 80).data]
  })
  return { words: document.body.innerText, pictures }
}
"""


def reset(browser):
    """Returns half a second after the browser can draw again."""
    before = browser.evaluate("restorations")
    browser.call("Browser.crashGpuProcess")
    browser.wait_until(f"restorations > {before}")
    browser.evaluate("sleep(500)")


def summer(browser, at_risk):
    browser.visit(SETUP)
    browser.evaluate("choose('.title .primary').then(() => frames(4)).then(() => choose('.pause'))")
    at_risk()
    browser.evaluate("choose('dialog .primary').then(() => key('keydown')).then(() => frames(16))")
    yield "four days after a pause", browser.evaluate("look()")


def expect_same(when, seen, expected):
    assert seen["words"] == expected["words"], f"{when}, the page says {seen['words']!r}"
    for name, picture, right in zip(["tundra", "map"], seen["pictures"], expected["pictures"]):
        wrong = sum(a != b for a, b in zip(picture, right))
        assert wrong == 0, f"{when}, {100 * wrong / len(right):.1f}% of the {name} is wrong"


def main():
    with open_browser(seconds=300, flags=FLAGS) as browser:
        for story in [summer]:
            expected = dict(story(browser, at_risk=lambda: None))
            for when, seen in story(browser, at_risk=lambda: reset(browser)):
                expect_same(when, seen, expected[when])


if __name__ == "__main__":
    main()
