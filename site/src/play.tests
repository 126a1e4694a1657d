import json
import test_tabs { open_tab, wait }
import ./life/census { living_in }
import ./rules/helpers { room }
import ./steps { has_blue_patch, open_page, sew, tally }

with test_tabs

test "friendships outlast a reload, and go only when a fresh cloth is confirmed" {
  set_time_limit(2m)
  tab = open_page()
  sew(tab, 9, 14)
  tab.click("Pull")
  wait(12s)
  friendships = tally(tab)[3]
  tab.reload()
  wait(2s)
  expect tally(tab)[1] == 0 and tally(tab)[3] == friendships and has_blue_patch(tab)

  tab.click("Sample book 3/24")
  tab.click("Cut a fresh cloth")
  tab.click("Cancel")
  expect tally(tab)[3] == friendships
  tab.click("Cut a fresh cloth")
  tab.click("Forget everything")
  wait(2s)
  expect tally(tab)[3] == 0 and not has_blue_patch(tab)
  tab.reload()
  wait(2s)
  expect tally(tab)[3] == 0 and tab.is_visible("Sample book 0/24")
}

test "another tab's friendships are added to these, and nonsense is ignored" {
  set_time_limit(2m)
  tab = open_page()
  tab.store(:local, "memories", `{"friendships": [[0, 50]], "encounters": ["beard"]}`)
  tab.store(:local, "memories", `{"friendships": [[9, 70], [0, 1], [4, 4], [-1, 3], [2, 431]]}`)
  expect tally(tab)[3] == 2 and tab.is_visible("Sample book 1/24")
  tab.store(:local, "memories", "not JSON")
  expect tally(tab)[3] == 2
}

test "a fresh cloth in another tab is a fresh cloth here, and a save that's just empty isn't" {
  set_time_limit(2m)
  tab = open_page()
  tab.store(:local, "memories", `{"friendships": [[0, 50]]}`)
  expect tally(tab)[3] == 1
  tab.store(:local, "memories", `{"friendships": []}`)
  expect tally(tab)[3] == 1
  tab.store(:local, "memories", `{"friendships": [], "cuts": 1}`)
  expect tally(tab)[3] == 0
}

test "two tabs share what's made on a fresh cloth, even one that couldn't be saved at first" {
  set_time_limit(3m)
  (tab, other) = (open_page(), open_page())
  tab.store(:local, "memories", `{"friendships": [[0, 50]]}`)
  tab.set_storage_full(true)
  for label in ["Sample book 0/24", "Cut a fresh cloth", "Forget everything"] { tab.click(label) }
  tab.set_storage_full(false)
  sew(tab, 9, 14)
  tab.press("p")
  wait(5s)
  tab.press("p")
  pairs = json.decode<Memories>(tab.stored(:local, "memories") else "").friendships
  expect pairs.size > 0 and not pairs.has((0, 50))
  expect tally(tab)[3] == pairs.size and tally(other)[3] == pairs.size
}

test "a tab that hasn't heard of a fresh cloth finds out when it saves" {
  set_time_limit(2m)
  tab = open_page()
  sew(tab, 9, 14)
  tab.click("Pull")
  tab.store(:local, "memories", `{"friendships": [[0, 50]], "cuts": 1}`, is_heard: false)
  wait(6s)
  expect tally(tab)[3] == 1 and tab.is_disabled("Unpick")
}

// What a tab saves once it has cut a fresh cloth, and two residents have met on it.
fn save_after_fresh_cloth() -> Text {
  tab = open_tab("/", browser: "elsewhere")
  for label in ["Sample book 0/24", "Cut a fresh cloth", "Forget everything"] { tab.click(label) }
  text = tab.stored(:local, "memories") else panic("nothing was saved")
  tab.close()
  text.replace(`"friendships":[]`, `"friendships":[[9,70]]`)
}

test "a hidden tab brings nothing back from before a fresh cloth, even if it slept through that" {
  set_time_limit(2m)
  later = save_after_fresh_cloth()
  tab = open_page()
  (bather, member) = (living_in(room(10, 4))[0], living_in(room(14, 4))[0])
  tab.store(:local, "memories", "\{\"friendships\": [[{bather}, {member}]]}")
  wait(2s)
  expect has_blue_patch(tab)

  tab.hide()
  tab.store(:local, "memories", later.replace("[9,70]", ""), is_heard: each(false, true))
  tab.store(:local, "memories", later)
  tab.show()
  wait(2s)
  expect tab.stored(:local, "memories") == later and tally(tab)[3] == 1
  expect not has_blue_patch(tab)
}

test "a save keeps what another tab has just saved, even before this one hears of it" {
  set_time_limit(2m)
  tab = open_page()
  sew(tab, 9, 14)
  tab.click("Pull")
  tab.store(:local, "memories", `{"friendships": [[0, 50], [50, 0]]}`, is_heard: false)
  wait(8s)
  tab.click("Let go")
  wait(2s)
  pairs = json.decode<Memories>(tab.stored(:local, "memories") else "").friendships
  expect pairs[..2] == [(0, 50), (50, 0)] and pairs.size > 20

  // Those two are one friendship.
  tab.reload()
  wait(2s)
  expect tally(tab)[3] == pairs.size - 1
}

test "a save from a version with more encounters still has its friendships" {
  set_time_limit(2m)
  tab = open_page()
  tab.store(:local, "memories", `{"friendships": [[0, 50]], "encounters": ["beard", "picnic"]}`)
  tab.reload()
  wait(2s)
  expect tally(tab)[3] == 1 and tab.is_visible("Sample book 1/24")
}

type Departure = reload | close | switch_away

test "however the page is left, it saves the friendships that were made while the storage was full" {
  set_time_limit(2m)
  tab = open_page()
  tab.set_storage_full(true)
  sew(tab, 9, 14)
  tab.click("Pull")
  wait(6s)
  tab.click("Let go")
  friendships = tally(tab)[3]
  tab.set_storage_full(false)
  match each(Departure.all) {
    :reload => tab.reload()
    :close => tab.close()
    // A phone may discard a hidden tab with no further warning.
    :switch_away => tab.hide()
  }

  expect friendships > 0 and tally(open_page())[3] == friendships
}
