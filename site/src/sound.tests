import test_tabs
import ./steps { knot, open_page }

test "sound is off until it's asked for, and sewing goes on with it" with test_tabs {
  set_time_limit(2m)
  tab = open_page()
  expect tab.attribute("Sound", "aria-pressed") == "false"
  tab.click("Sound")
  knot(tab, ["5P"])
  expect tab.attribute("Sound", "aria-pressed") == "true" and tab.is_enabled("Pull")
}
