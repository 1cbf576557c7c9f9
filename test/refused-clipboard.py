#!/usr/bin/env python3
"""Checks that the page says so when the browser won't let it copy a link.

A page test's clipboard never refuses.
"""
from chromium import run_check

HELPERS = """
async function notices() {
  await until(() => find(".toast"))

  // The second line of each is the button that closes it.
  return all(".toast").map(it => it.innerText.split("\\n")[0])
}
"""


def check_page(browser):
    browser.call("Browser.setPermission", permission={"name": "clipboard-write"}, setting="denied")
    browser.press("Copy link")
    notices = browser.run("notices()")
    assert notices == ["This browser wouldn't copy the link."], f"The page said {notices}."


if __name__ == "__main__":
    run_check(check_page, HELPERS)
