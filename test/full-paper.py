#!/usr/bin/env python3
"""Draws the biggest face that the paper takes, and checks that it can be saved and snipped."""
from chromium import run_check

HELPERS = """
async function shown() {
  await frame()
  const points = all(".stroke").map(it => it.getAttribute("d").split("L").length - 1)
  return {
    strokes: points.length,
    points: points.reduce((a, b) => a + b),
    is_full: find(".advice").textContent.startsWith("The paper is full!"),
  }
}

function snipLastInHalf() {
  all(".target").at(-1).dispatchEvent(new KeyboardEvent("keydown", { key: "Enter", bubbles: true }))
  return shown()
}

// It's saved as an earlier version saved it, which then goes on taking up room too.
function saveNearlyFull() {
  const strokes = Array.from({ length: 50 }, (_, row) => ({
    line: Array.from({ length: row ? 2000 : 1999 }, (_, i) => ({ x: 100 + i % 2 * 9, y: 100 + row })),
  }))
  const speech = [{ x: 100, y: 100 }, { x: 250, y: 100 }]
  localStorage.setItem("doodle", JSON.stringify({ face: { strokes }, speech }))
}
"""


def reopen(browser):
    browser.open_tab()
    return browser.run("shown()")


def draw(browser, points):
    browser.draw("#face", points)
    return browser.run("shown()")


def check_page(browser):
    nearly_full = {"strokes": 50, "points": 99_999, "is_full": False}
    biggest = {"strokes": 51, "points": 101_999, "is_full": True}
    browser.run("saveNearlyFull()")
    assert reopen(browser) == nearly_full
    assert draw(browser, [(300 + i % 2 * 9, 400) for i in range(2000)]) == biggest
    assert draw(browser, [(300, 500)]) == biggest, "A full paper took a stroke."
    assert reopen(browser) == biggest, "The biggest face wasn't saved."

    # With Snip in hand, the page doesn't call this paper full, since it can still be snipped.
    browser.press("Snip")
    assert draw(browser, [(304, 400)]) == {**biggest, "points": 101_997, "is_full": False}
    browser.press("Undo")
    assert browser.run("snipLastInHalf()") == {"strokes": 52, "points": 101_997, "is_full": False}
    browser.press("Undo", "Snip")
    assert browser.run("shown()") == biggest

    browser.press("Eraser")
    assert draw(browser, [(304, 400)]) == nearly_full
    browser.press("Eraser")
    assert draw(browser, [(300, 500)]) == {"strokes": 51, "points": 100_000, "is_full": True}


if __name__ == "__main__":
    run_check(check_page, HELPERS)
