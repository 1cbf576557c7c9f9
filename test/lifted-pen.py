#!/usr/bin/env python3
"""Checks that however the page misses the pen's lift, it ends up as if it had heard of it.

A page test can't let go of the mouse's button without telling the page.
"""
from chromium import run_check

HELPERS = """
let sounds = 0
const start = AudioBufferSourceNode.prototype.start
AudioBufferSourceNode.prototype.start = function (when) { sounds++; start.call(this, when) }

// Undo is enabled by a change that's kept.
async function shown() {
  await frame()
  await frame()
  return {
    ink: all("#face .stroke, #face > .ink, #speech .piece").map(it => it.getAttribute("d")),
    words: all("#said, #reply").map(it => it.textContent),
    disabled: all("button:disabled").map(it => it.textContent),
  }
}
"""

# Each has the button that's pressed first, a paper, and the way that the mouse goes.
GESTURES = [
    (None, "#face", [(40, 40), (140, 40)]),
    ("Eraser", "#face", [(270, 421), (330, 419)]),
    (None, "#speech", [(100, 220), (160, 100), (220, 220)]),
]

OFF_PAPER = (5, 5)


def lift(browser, end, _elsewhere):
    browser.mouse("mouseReleased", end, is_held=False)


def change_tabs(browser, _end, elsewhere):
    this_tab = browser.call("Target.getTargetInfo")["targetInfo"]["targetId"]
    other_tab = browser.call("Target.createTarget", url="about:blank")
    browser.run("until(() => document.hidden)")
    browser.run("sleep(300)")
    assert browser.run("sounds") == 0, "A hidden tab made a sound."
    browser.call("Target.activateTarget", targetId=this_tab)
    browser.call("Target.closeTarget", **other_tab)
    browser.mouse("mouseMoved", elsewhere, is_held=False)


def come_back_over_paper(browser, _end, elsewhere):
    browser.mouse("mouseMoved", elsewhere, is_held=False)


def come_back_off_paper(browser, _end, _elsewhere):
    browser.mouse("mouseMoved", OFF_PAPER, is_held=False)


def press_again(browser, _end, _elsewhere):
    browser.mouse("mousePressed", OFF_PAPER, is_held=True)
    browser.mouse("mouseReleased", OFF_PAPER, is_held=False)


def outcome(browser, gesture, ending):
    tool, paper, points = gesture
    browser.close_tab()
    browser.open_first_visit()
    if tool:
        browser.press(tool)
    before = browser.run("shown()")
    *places, elsewhere = browser.places_on(paper, [*points, (500, 60)])
    browser.begin_line(places)
    ending(browser, places[-1], elsewhere)

    # A line is said as the pen lifts, and a talking face isn't as it was drawn.
    if paper == "#speech" and ending is not change_tabs:
        browser.run("shown()")
        assert browser.run("all('.subtitle').length"), f"Nothing was said after {ending.__name__}."
        browser.press("Shush!")
    after = browser.run("shown()")
    assert after != before, f"Nothing was kept on {paper} after {ending.__name__}."
    browser.run("press('Say it!'); shown()")
    assert browser.run("all('.subtitle').length"), f"Say it did nothing after {ending.__name__}."
    return after


def check_page(browser):
    for gesture in GESTURES:
        lifted = outcome(browser, gesture, lift)
        for ending in [change_tabs, come_back_over_paper, come_back_off_paper, press_again]:
            missed = outcome(browser, gesture, ending)
            assert missed == lifted, f"{ending.__name__} wasn't like a lift, on {gesture[1]}."


if __name__ == "__main__":
    run_check(check_page, HELPERS)
