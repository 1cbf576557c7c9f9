import test_tabs { open_tab }
import ./helpers { parts, words }

with test_tabs

test "the page opens with a face and a line, and offers others" {
  tab = open_tab("/")
  expect parts(tab) == "other other other other eye eye eye eye brow brow other mouth"
  first_line = words(tab, "#said")
  tab.click("Another face")
  tab.click("Another face")
  expect parts(tab) == "other other other eye eye brow mouth" and words(tab, "#said") == first_line
  tab.click("Another line")
  expect words(tab, "#said") != first_line
}
