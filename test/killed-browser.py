#!/usr/bin/env python3
"""Checks that a child's work outlasts a browser that's killed, as by a flat battery.

A browser may keep what a page has saved in memory for a minute, which no page test can see.
"""
import os
import signal
import tempfile
import time

from chromium import Chromium, find_or_skip, serve

HELPERS = """
const all = selector => [...document.querySelectorAll(selector)]
const press = label => all("button").find(it => it.textContent === label).click()
const shown = () => ({
  parts: all(".stroke").map(it => it.dataset.part).join(" "),
  words: all("#said .word").map(it => it.textContent).join(" "),
  voice: all("[aria-label=Voice] [aria-pressed=true]").map(it => it.textContent).join(),
  tone: all("[aria-label='Its tone'] [aria-pressed=true]").map(it => it.textContent).join(),
})
"""


def wait_until(is_done):
    deadline = time.monotonic() + 20
    while not is_done() and time.monotonic() < deadline:
        time.sleep(0.1)


def open_page(program, profile, url):
    browser = Chromium(program, profile)
    browser.open(url)
    browser.run(HELPERS)
    wait_until(lambda: browser.run("shown()")["words"])
    return browser


def tap_face(browser, x, y):
    paper = browser.run("all('#face')[0].getBoundingClientRect().toJSON()")
    x, y = paper["x"] + x * paper["width"] / 600, paper["y"] + y * paper["height"] / 600
    for event in ["mousePressed", "mouseReleased"]:
        browser.call("Input.dispatchMouseEvent", type=event, x=x, y=y, button="left", clickCount=1)


def choose_the_nose(browser):
    browser.run("press('Mouth')")
    tap_face(browser, 300, 352)


def erase_an_ear(browser):
    browser.run("press('Eraser')")
    tap_face(browser, 60, 315)


def snip_the_hair(browser):
    browser.run("press('Snip')")
    tap_face(browser, 300, 55)


def change_and_undo(browser):
    browser.run("press('Another line'); press('Another line'); press('Undo')")


CHANGES = {
    "a stroke": lambda browser: tap_face(browser, 30, 30),
    "a correction": choose_the_nose,
    "an erasure": erase_an_ear,
    "a snip": snip_the_hair,
    "a voice": lambda browser: browser.run("press('Robot')"),
    "a tone": lambda browser: browser.run("press('Complaint')"),
    "a line that Undo brought back": change_and_undo,
}


def main():
    program, url = find_or_skip(), serve(os.environ["SITE"])
    signal.alarm(300)
    with tempfile.TemporaryDirectory(ignore_cleanup_errors=True) as profile:
        browser = open_page(program, profile, url)
        try:
            for name, make_change in CHANGES.items():
                before = browser.run("shown()")
                make_change(browser)
                time.sleep(3)
                after = browser.run("shown()")
                assert after != before, f"Nothing was changed by {name}."
                browser.kill()
                browser = open_page(program, profile, url)
                wait_until(lambda: browser.run("shown()") == after)
                assert browser.run("shown()") == after, f"The kill lost {name}."
        finally:
            browser.close()


if __name__ == "__main__":
    main()
