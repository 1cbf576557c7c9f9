#!/usr/bin/env python3
"""Checks that however the page misses the pen's lift, it ends up as if it had heard of it.

A page test can't let go of the mouse's button without telling the page.
"""
import os
import signal
import tempfile

from chromium import Chromium, find_or_skip, serve

HELPERS = """
const frame = () => new Promise(requestAnimationFrame)
const all = selector => [...document.querySelectorAll(selector)]
const press = label => all("button").find(it => it.textContent === label).click()

let sounds = 0
const start = AudioBufferSourceNode.prototype.start
AudioBufferSourceNode.prototype.start = function (when) { sounds++; start.call(this, when) }

async function until(condition) {
  while (!condition()) await new Promise(resolve => setTimeout(resolve, 10))
}

// Undo is enabled by a change that's kept.
async function shown() {
  await frame()
  await frame()
  return {
    ink: all("#face .stroke, #face > .ink, #speech .piece").map(it => it.getAttribute("d")),
    words: all("#said, #reply").map(it => it.textContent),
    disabled: all("button:disabled").map(it => it.textContent),
  }
}
"""

# Each has the button that's pressed first, a paper, its width, and the way that the mouse goes.
GESTURES = [
    (None, "#face", 600, [(40, 40), (140, 40)]),
    ("Eraser", "#face", 600, [(270, 421), (330, 419)]),
    (None, "#speech", 800, [(100, 220), (160, 100), (220, 220)]),
]

OFF_PAPER = (5, 5)


def mouse(browser, event, place, is_held):
    button = "left" if is_held or event != "mouseMoved" else "none"
    options = {"x": place[0], "y": place[1], "button": button, "buttons": int(is_held)}
    browser.call("Input.dispatchMouseEvent", type=event, clickCount=1, **options)


def lift(browser, end, _elsewhere):
    mouse(browser, "mouseReleased", end, False)


def change_tabs(browser, _end, elsewhere):
    this_tab = browser.call("Target.getTargetInfo")["targetInfo"]["targetId"]
    other_tab = browser.call("Target.createTarget", url="about:blank")
    browser.run("until(() => document.hidden)")
    browser.run("new Promise(resolve => setTimeout(resolve, 300))")
    assert browser.run("sounds") == 0, "A hidden tab made a sound."
    browser.call("Target.activateTarget", targetId=this_tab)
    browser.call("Target.closeTarget", **other_tab)
    mouse(browser, "mouseMoved", elsewhere, False)


def come_back_over_paper(browser, _end, elsewhere):
    mouse(browser, "mouseMoved", elsewhere, False)


def come_back_off_paper(browser, _end, _elsewhere):
    mouse(browser, "mouseMoved", OFF_PAPER, False)


def press_again(browser, _end, _elsewhere):
    mouse(browser, "mousePressed", OFF_PAPER, True)
    mouse(browser, "mouseReleased", OFF_PAPER, False)


def outcome(browser, gesture, ending):
    tool, paper, width, points = gesture

    # Each server is a new site to the browser, so this is a first visit.
    browser.open(serve(os.environ["SITE"]))
    browser.run(HELPERS)
    browser.run("until(() => all('.stroke').length)")
    if tool:
        browser.run(f"press({tool!r})")
    before = browser.run("shown()")
    box = browser.run(f"all({paper!r})[0].getBoundingClientRect().toJSON()")
    scale = box["width"] / width
    *places, elsewhere = [(box["x"] + x * scale, box["y"] + y * scale) for x, y in [*points, (500, 60)]]
    mouse(browser, "mousePressed", places[0], True)
    for place in places[1:]:
        mouse(browser, "mouseMoved", place, True)
    ending(browser, places[-1], elsewhere)

    # A line is said as the pen lifts, and a talking face isn't as it was drawn.
    if paper == "#speech" and ending is not change_tabs:
        browser.run("shown()")
        assert browser.run("all('.subtitle').length"), f"Nothing was said after {ending.__name__}."
        browser.run("press('Shush!')")
    after = browser.run("shown()")
    assert after != before, f"Nothing was kept on {paper} after {ending.__name__}."
    browser.run("press('Say it!'); shown()")
    assert browser.run("all('.subtitle').length"), f"Say it did nothing after {ending.__name__}."
    browser.call("Page.close")
    browser.session = {}
    return after


def main():
    program = find_or_skip()
    signal.alarm(300)
    with tempfile.TemporaryDirectory(ignore_cleanup_errors=True) as profile:
        browser = Chromium(program, profile)
        try:
            for gesture in GESTURES:
                lifted = outcome(browser, gesture, lift)
                for ending in [change_tabs, come_back_over_paper, come_back_off_paper, press_again]:
                    missed = outcome(browser, gesture, ending)
                    assert missed == lifted, f"{ending.__name__} wasn't like a lift, on {gesture[1]}."
        finally:
            browser.close()


if __name__ == "__main__":
    main()
