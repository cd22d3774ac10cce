#!/usr/bin/env python3
"""Records what the built page really plays, which the page tests' fake speaker can't.

The page is given an offline audio context, so that nothing here depends on timing.
"""
from support.chromium import open_browser
from support.snippets import saved_life

SETUP = saved_life(7) + """
window.AudioContext = function () { return window.audio = new OfflineAudioContext(1, 40000, 8000) }

window.choose = async label => {
  const find = () => [...document.querySelectorAll("button")].find(it => it.textContent == label)
  while (!find()) await new Promise(done => setTimeout(done, 20))
  find().click()
}

window.pressM = () => document.activeElement.dispatchEvent(
  new KeyboardEvent("keydown", { key: "m", code: "KeyM", bubbles: true, cancelable: true }))

// Takes wing, takes these steps half a second into the tune, and says which seconds have sound.
window.record = async steps => {
  await choose("Continue from winter 7")
  await choose("Take wing")
  audio.suspend(0.5).then(steps).then(() => audio.resume())
  const samples = (await audio.startRendering()).getChannelData(0)
  return [0, 1, 2, 3].map(second => samples.slice(8000 * second, 8000 * (second + 1)).some(Boolean))
}
"""

CASES = [
    ("", [True, True, True, True]),
    ("pressM()", [True, False, False, False]),
    ("pressM(); pressM()", [True, False, False, False]),
    ("pressM(); pressM(); await choose('Skip'); await choose('Fly again')", [True] * 4),
]


def main():
    with open_browser(seconds=120) as browser:
        for steps, expected in CASES:
            browser.visit(SETUP)
            heard = browser.evaluate(f"record(async () => {{ {steps} }})")
            assert heard == expected, f"after `{steps}`, the seconds with sound were {heard}"


if __name__ == "__main__":
    main()
