#!/usr/bin/env python3
"""Checks that a face is at rest from the first frame after the pen comes down on it.

A face eases from one pose to the next, which no page test can see. A quick stroke that joined a
face on its way back to rest would be shown away from where it was drawn.
"""
import os
import signal
import tempfile

from chromium import Chromium, find_or_skip, serve

HELPERS = """
const frame = () => new Promise(requestAnimationFrame)
const sleep = ms => new Promise(resolve => setTimeout(resolve, ms))
const find = selector => document.querySelector(selector)
const press = label =>
  [...document.querySelectorAll("button")].find(it => it.textContent === label)?.click()

// How far any stroke is from its place on the paper. The eyes are left out, since they blink at rest.
function displacement() {
  const toPaper = find("#face").getScreenCTM().inverse()
  return Math.max(...[...document.querySelectorAll(".stroke:not([data-part=eye])")].map(stroke => {
    const drawn = stroke.getPointAtLength(0)
    const shown = drawn.matrixTransform(toPaper.multiply(stroke.getScreenCTM()))
    return Math.hypot(shown.x - drawn.x, shown.y - drawn.y)
  }))
}

async function findPaper() {
  while (!find("#face")) await frame()
  return find("#face").getBoundingClientRect().toJSON()
}

// A slow machine may miss the pose, and then has the line said again.
async function strikePose(tone, expression) {
  const shown = () => find(".puppet").dataset.expression
  while (shown() !== expression || displacement() < 5) {
    if (shown() === "resting") press(tone)
    await frame()
  }

  await sleep(300)
}

async function worstAfterPenDown() {
  await new Promise(resolve => addEventListener("pointerdown", resolve, { once: true }))
  let worst = 0
  for (let i = 0; i < 30; i++) {
    await frame()
    worst = Math.max(worst, displacement())
  }

  return worst
}
"""

POSES = [("Contrary", "talking"), ("Question", "question"), ("Complaint", "complaint")]


def check_tap(browser, tone, expression, is_shushed):
    paper = browser.run("findPaper()")
    x, y = paper["x"] + paper["width"] / 4, paper["y"] + paper["height"] / 4
    browser.run(f"strikePose({tone!r}, {expression!r})")
    browser.run("void (window.worst = worstAfterPenDown())")
    if is_shushed:
        browser.run("press('Shush!')")
    for event in ["mousePressed", "mouseReleased"]:
        browser.call("Input.dispatchMouseEvent", type=event, x=x, y=y, button="left", clickCount=1)
    worst = browser.run("window.worst")
    assert worst < 0.1, f"A stroke was {worst:.0f} out of place, after the pose '{expression}'."


def main():
    program = find_or_skip()
    signal.alarm(300)
    with tempfile.TemporaryDirectory(ignore_cleanup_errors=True) as profile:
        browser = Chromium(program, profile)
        try:
            browser.open(serve(os.environ["SITE"]))
            browser.run(HELPERS)
            for tone, expression in POSES:
                for is_shushed in [False, True]:
                    check_tap(browser, tone, expression, is_shushed)
        finally:
            browser.close()


if __name__ == "__main__":
    main()
