import test_tabs { css, open_tab, wait }

with test_tabs

test "the whole cloth is in view at first, and zooming in fills the stage with it" {
  tab = open_tab("/")
  tab.set_frame_rate(2)
  wait(1s)
  expect tab.is_disabled("Zoom out") and tab.color_at(css("canvas"), 4.0, 200.0).a == 0
  tab.click("Zoom in")
  wait(1s)
  expect tab.is_enabled("Zoom out") and tab.color_at(css("canvas"), 4.0, 200.0).a == 255
}
