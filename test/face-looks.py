#!/usr/bin/env python3
"""Checks what the style sheet makes of a face: its blink and its tint.

A page test sees which classes a face has, but not the sizes and colors that they give it.
"""
import math

from chromium import run_check

HELPERS = """
const eyeHeight = () => find(".stroke[data-motion=eyeball]").getBoundingClientRect().height

// A slow machine may miss a blink, and then waits for the next.
async function watchBlink() {
  await until(() => !find(".blinking"))
  const open = eyeHeight()
  await until(() => eyeHeight() < 0.3 * open)
  await until(() => eyeHeight() > 0.9 * open)
}

async function tints() {
  await frame()
  return all(".tint").map(it => getComputedStyle(it)).map(it => [it.fill, it.fillOpacity])
}
"""

TURN = [math.tau * step / 48 for step in range(49)]
HEAD = [(300 + 200 * math.sin(angle), 300 - 200 * math.cos(angle)) for angle in TURN]
SMILE = [(300 - 100 * math.cos(angle), 380 + 45 * math.sin(angle)) for angle in TURN[:25]]

# These are #ffc400 and #e5383b.
TINTS = {"black": "rgb(255, 196, 0)", "red": "rgb(229, 56, 59)"}


def check_page(browser):
    assert browser.run("Promise.race([watchBlink().then(() => true), sleep(60000)])"), "It didn't blink."
    for crayon, color in TINTS.items():
        browser.open_first_visit()
        browser.press("Blank page", f"{crayon} crayon")
        browser.draw("#face", HEAD)
        browser.draw("#face", SMILE)
        tints = browser.run("tints()")
        assert tints == [[color, "0.16"]], f"A {crayon} head's tints were {tints}."


if __name__ == "__main__":
    run_check(check_page, HELPERS)
