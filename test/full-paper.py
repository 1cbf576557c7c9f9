#!/usr/bin/env python3
"""Draws the biggest face that the paper takes, and checks that it can be saved and snipped."""
import os
import signal
import tempfile

from chromium import Chromium, find_or_skip, serve

HELPERS = """
const frame = () => new Promise(requestAnimationFrame)
const all = selector => [...document.querySelectorAll(selector)]
const press = label => all("button").find(it => it.textContent === label).click()

async function shown() {
  while (!all(".stroke").length) await frame()
  await frame()
  const points = all(".stroke").map(it => it.getAttribute("d").split("L").length - 1)
  return {
    strokes: points.length,
    points: points.reduce((a, b) => a + b),
    is_full: all(".advice")[0].textContent.startsWith("The paper is full!"),
  }
}

function snipLastInHalf() {
  all(".target").at(-1).dispatchEvent(new KeyboardEvent("keydown", { key: "Enter", bubbles: true }))
  return shown()
}

// It's saved as an earlier version saved it, which then goes on taking up room too.
function saveNearlyFull() {
  const strokes = Array.from({ length: 50 }, (_, row) => ({
    line: Array.from({ length: row ? 2000 : 1999 }, (_, i) => ({ x: 100 + i % 2 * 9, y: 100 + row })),
  }))
  const speech = [{ x: 100, y: 100 }, { x: 250, y: 100 }]
  localStorage.setItem("doodle", JSON.stringify({ face: { strokes }, speech }))
}
"""


def open_page(browser, url):
    browser.open(url)
    browser.run(HELPERS)
    return browser.run("shown()")


def draw(browser, points):
    paper = browser.run("all('#face')[0].getBoundingClientRect().toJSON()")
    moves = [("mouseMoved", point) for point in points[1:]]
    for event, (x, y) in [("mousePressed", points[0]), *moves, ("mouseReleased", points[-1])]:
        x, y = paper["x"] + x * paper["width"] / 600, paper["y"] + y * paper["height"] / 600
        browser.call("Input.dispatchMouseEvent", type=event, x=x, y=y, button="left", clickCount=1)
    return browser.run("shown()")


def check_page(browser, url):
    nearly_full = {"strokes": 50, "points": 99_999, "is_full": False}
    biggest = {"strokes": 51, "points": 101_999, "is_full": True}
    open_page(browser, url)
    browser.run("saveNearlyFull()")
    assert open_page(browser, url) == nearly_full
    assert draw(browser, [(300 + i % 2 * 9, 400) for i in range(2000)]) == biggest
    assert draw(browser, [(300, 500)]) == biggest, "A full paper took a stroke."
    assert open_page(browser, url) == biggest, "The biggest face wasn't saved."

    # With Snip in hand, the page doesn't call this paper full, since it can still be snipped.
    browser.run("press('Snip')")
    assert draw(browser, [(304, 400)]) == {**biggest, "points": 101_997, "is_full": False}
    browser.run("press('Undo')")
    assert browser.run("snipLastInHalf()") == {"strokes": 52, "points": 101_997, "is_full": False}
    browser.run("press('Undo'); press('Snip')")
    assert browser.run("shown()") == biggest

    browser.run("press('Eraser')")
    assert draw(browser, [(304, 400)]) == nearly_full
    browser.run("press('Eraser')")
    assert draw(browser, [(300, 500)]) == {"strokes": 51, "points": 100_000, "is_full": True}


def main():
    program = find_or_skip()
    signal.alarm(300)
    with tempfile.TemporaryDirectory(ignore_cleanup_errors=True) as profile:
        browser = Chromium(program, profile)
        try:
            check_page(browser, serve(os.environ["SITE"]))
        finally:
            browser.close()


if __name__ == "__main__":
    main()
