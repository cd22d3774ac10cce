#!/usr/bin/env python3
"""Compares whole pictures of a winter, with and without a request for reduced motion."""
from support.chromium import open_browser
from support.snippets import STEPPING, saved_life


def picture_after(browser, seconds):
    return browser.evaluate(f"pass({4 * seconds}).then(() => stage.toDataURL())")


def date_after(browser, frames):
    return browser.evaluate(
        f"pass({frames}).then(() => document.querySelector('.calendar .figure').innerText)")


def check(is_reduced):
    flags = ["--window-size=440,440"] + (["--force-prefers-reduced-motion"] if is_reduced else [])
    with open_browser(seconds=120, flags=flags) as browser:
        browser.visit(saved_life(1) + STEPPING)
        browser.evaluate("choose('.title .primary')")
        is_still = picture_after(browser, seconds=4) == picture_after(browser, seconds=1)
        assert is_still == is_reduced, f"the winter {'is still' if is_still else 'moves'}"

        # A day is four frames, which is a second.
        browser.evaluate("choose('.winter button')")
        dates = [date_after(browser, frames) for frames in [3, 1, 3, 1]]
        assert dates == ["June 23", "June 24", "June 24", "June 25"], dates


def main():
    check(is_reduced=True)
    check(is_reduced=False)


if __name__ == "__main__":
    main()
