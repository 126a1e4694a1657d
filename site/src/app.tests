import test_tabs { css, open_tab }

with test_tabs

test "the shaft is printed in ink, under a pale thread of the weave" {
  tab = open_tab("/")
  tab.resize(2400, 1200)
  color = tab.color_at(css("canvas"), 1200.0, 180.0)
  expect (color.r, color.g, color.b) == (22, 27, 68)
}
