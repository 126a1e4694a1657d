import test_tabs { css, wait }
import ./steps { knot, open_page }

with test_tabs

test "the book fills in just the encounters that a pull brings about" {
  set_time_limit(2m)
  tab = open_page()
  tab.click("Sample book 0/24")
  expect tab.count(css(".book li")) == 24 and tab.count(css(".found")) == 0

  // The book keeps its keys to itself.
  tab.press("right")
  tab.press("escape")
  expect tab.is_disabled("Unpick")

  knot(tab, ["5P"])
  tab.click("Pull")
  wait(12s)
  tab.click("Sample book 3/24")
  expect tab.texts(css(".found b"))
    == ["Bathtub + committee", "Hen house + dance class", "Table for one + table for one"]
}
