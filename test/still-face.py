#!/usr/bin/env python3
"""Checks that a face is at rest from the first frame after the pen comes down on it.

A face eases from one pose to the next, which no page test can see. A quick stroke that joined a
face on its way back to rest would be shown away from where it was drawn.
"""
from chromium import run_check

HELPERS = """
// How far any stroke is from its place on the paper. The eyes are left out, since they blink at rest.
function displacement() {
  const toPaper = find("#face").getScreenCTM().inverse()
  return Math.max(...all(".stroke:not([data-part=eye])").map(stroke => {
    const drawn = stroke.getPointAtLength(0)
    const shown = drawn.matrixTransform(toPaper.multiply(stroke.getScreenCTM()))
    return Math.hypot(shown.x - drawn.x, shown.y - drawn.y)
  }))
}

// A slow machine may miss the pose, and then has the line said again.
async function strikePose(tone, expression) {
  const shown = () => find(".puppet").dataset.expression
  while (shown() !== expression || displacement() < 5) {
    if (shown() === "resting") press(tone)
    await frame()
  }

  await sleep(300)
}

async function worstAfterPenDown() {
  await new Promise(resolve => addEventListener("pointerdown", resolve, { once: true }))
  let worst = 0
  for (let i = 0; i < 30; i++) {
    await frame()
    worst = Math.max(worst, displacement())
  }

  return worst
}
"""

POSES = [("Contrary", "talking"), ("Question", "question"), ("Complaint", "complaint")]


def check_tap(browser, tone, expression, is_shushed):
    tap = browser.places_on("#face", [(150, 150)])
    browser.run(f"strikePose({tone!r}, {expression!r})")
    browser.run("void (window.worst = worstAfterPenDown())")
    if is_shushed:
        # On a slow machine, the show may be over already.
        browser.run("button('Shush!')?.click()")
    browser.drag(tap)
    worst = browser.run("window.worst")
    assert worst < 0.1, f"A stroke was {worst:.0f} out of place, after the pose '{expression}'."


def check_page(browser):
    for tone, expression in POSES:
        for is_shushed in [False, True]:
            check_tap(browser, tone, expression, is_shushed)


if __name__ == "__main__":
    run_check(check_page, HELPERS)
