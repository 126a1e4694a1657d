import test_tabs { wait }
import ./steps { open_page }

with test_tabs

test "holding P down pulls the cloth tight, and holding an arrow keeps steering" {
  set_time_limit(2m)
  tab = open_page()
  for (key, repeats) in [("right", 4), ("p", 1)] {
    tab.key_down(key)
    for _ in 0..repeats { tab.key_repeat(key) }
    tab.key_up(key)
  }

  wait(3s)
  expect steps.hint(tab).starts_with("9 doorways")
}
