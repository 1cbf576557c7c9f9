#!/usr/bin/env python3
"""Checks that a child's work outlasts a browser that's killed, as by a flat battery.

A browser may keep what a page has saved in memory for a minute, which no page test can see.
"""
import time

from chromium import run_check

HELPERS = """
const shown = () => ({
  parts: all(".stroke").map(it => it.dataset.part).join(" "),
  words: all("#said .word").map(it => it.textContent).join(" "),
  voice: all("[aria-label=Voice] [aria-pressed=true]").map(it => it.textContent).join(),
  tone: all("[aria-label='Its tone'] [aria-pressed=true]").map(it => it.textContent).join(),
})
"""


def wait_until(is_done):
    deadline = time.monotonic() + 20
    while not is_done() and time.monotonic() < deadline:
        time.sleep(0.1)


def tap_with(browser, tool, point):
    browser.press(tool)
    browser.draw("#face", [point])


# The taps are on the nose, an ear and the hair.
CHANGES = {
    "a stroke": lambda browser: browser.draw("#face", [(30, 30)]),
    "a correction": lambda browser: tap_with(browser, "Mouth", (300, 352)),
    "an erasure": lambda browser: tap_with(browser, "Eraser", (60, 315)),
    "a snip": lambda browser: tap_with(browser, "Snip", (300, 55)),
    "a voice": lambda browser: browser.press("Robot"),
    "a tone": lambda browser: browser.press("Complaint"),
    "a line that Undo brought back": lambda browser: browser.press("Another line", "Another line", "Undo"),
}


def check_page(browser):
    for name, make_change in CHANGES.items():
        before = browser.run("shown()")
        make_change(browser)
        time.sleep(3)
        after = browser.run("shown()")
        assert after != before, f"Nothing was changed by {name}."
        browser.kill()
        browser.start()
        browser.open_tab()
        wait_until(lambda: browser.run("shown()") == after)
        assert browser.run("shown()") == after, f"The kill lost {name}."


if __name__ == "__main__":
    run_check(check_page, HELPERS)
