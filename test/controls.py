#!/usr/bin/env python3
"""Holds what a page test can't: the right mouse button, and a key of another keyboard layout."""
from support.chromium import open_browser
from support.snippets import STEPPING, saved_life


def moves_while_holding(browser, method, **event):
    """Hatches, sends this event, and says whether it has left its 55 cm of snow four days later."""
    browser.visit(saved_life(0) + STEPPING)
    browser.evaluate("choose('.title .primary').then(() => pass(8))")
    browser.call(method, **event)
    browser.evaluate("pass(16)")
    return "55 cm of snow" not in browser.evaluate("document.querySelector('.forecast').innerText")


def moves_by_mouse(browser, button):
    """The press is far to the east, which is the way that it faces."""
    x, y = browser.evaluate("[innerWidth / 2 + 250, innerHeight / 2]")
    return moves_while_holding(
        browser, "Input.dispatchMouseEvent", type="mousePressed", button=button, x=x, y=y)


def moves_by_key(browser, code, letter):
    return moves_while_holding(
        browser, "Input.dispatchKeyEvent", type="keyDown", code=code, key=letter)


def main():
    with open_browser(seconds=120, flags=["--window-size=1100,600"]) as browser:
        assert moves_by_key(browser, "KeyW", "z"), "the key in W's place crawls, whatever it types"
        assert not moves_by_key(browser, "KeyZ", "w"), "a W in another place doesn't crawl"
        assert moves_by_mouse(browser, "left"), "the left button leads it"
        assert not moves_by_mouse(browser, "right"), "the right button doesn't lead it"


if __name__ == "__main__":
    main()
