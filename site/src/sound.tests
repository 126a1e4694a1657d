import test_tabs
import ./steps { open_page, sew }

test "sound is off until it's asked for, and sewing goes on with it" with test_tabs {
  set_time_limit(2m)
  tab = open_page()
  expect tab.attribute("Sound", "aria-pressed") == "false"
  tab.click("Sound")
  sew(tab, 9, 14)
  expect tab.attribute("Sound", "aria-pressed") == "true" and tab.is_enabled("Pull")
}
