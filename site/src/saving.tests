import json
import test_tabs { BrowserTab, becomes_true, css, open_tab, role, wait }
import ./life/census { living_in }
import ./life/playing { friends_for }
import ./life/wishes { first_wishes }
import ./rules/helpers { room }
import ./steps {
  first_three, forget_everything, granted, has_blue_patch, hint, knot, load, open_page, open_wishes,
  saved_in, tally,
}

with test_tabs

test "friendships outlast a reload, and go only when a fresh cloth is confirmed" {
  set_time_limit(2m)
  tab = open_page()
  knot(tab, ["5P"])
  tab.click("Pull")
  wait(12s)
  friendships = tally(tab).friendships
  tab.reload()
  wait(2s)
  expect tally(tab).visiting == 0 and tally(tab).friendships == friendships and has_blue_patch(tab)

  tab.click("Sample book 3/24")
  tab.click("Cut a fresh cloth")
  tab.click("Cancel")
  expect tally(tab).friendships == friendships
  tab.click("Cut a fresh cloth")
  tab.click("Forget everything")
  wait(2s)
  expect tally(tab).friendships == 0 and not has_blue_patch(tab)
  tab.reload()
  wait(2s)
  expect tally(tab).friendships == 0 and tab.is_visible("Sample book 0/24")
}

test "another tab's friendships are added to these, and nonsense is ignored" {
  set_time_limit(2m)
  tab = open_page()
  tab.store(:local, "memories", `{"friendships": [[0, 50]], "encounters": ["beard"]}`)
  tab.store(:local, "memories", `{"friendships": [[9, 70], [0, 1], [4, 4], [-1, 3], [2, 431]]}`)
  expect tally(tab).friendships == 2 and tab.is_visible("Sample book 1/24")
  tab.store(:local, "memories", "not JSON")
  expect tally(tab).friendships == 2
}

test "a fresh cloth in another tab is a fresh cloth here, and a save that's just empty isn't" {
  set_time_limit(2m)
  tab = open_page()
  tab.store(:local, "memories", `{"friendships": [[0, 50]]}`)
  expect tally(tab).friendships == 1
  tab.store(:local, "memories", `{"friendships": []}`)
  expect tally(tab).friendships == 1
  tab.store(:local, "memories", `{"friendships": [], "cuts": 1}`)
  expect tally(tab).friendships == 0
}

test "two tabs share what's made on a fresh cloth, even one that couldn't be saved at first" {
  set_time_limit(3m)
  (tab, other) = (open_page(), open_page())
  tab.store(:local, "memories", `{"friendships": [[0, 50]]}`)
  tab.set_storage_full(true)
  expect tab.is_visible("Sample book 0/24")
  forget_everything(tab)
  tab.set_storage_full(false)
  knot(tab, ["5P"])
  tab.press("p")
  wait(5s)
  tab.press("p")
  pairs = saved_in(tab).friendships
  expect pairs.size > 0 and not pairs.has((0, 50))
  expect tally(tab).friendships == pairs.size and tally(other).friendships == pairs.size
}

test "a tab that hasn't heard of a fresh cloth finds out when it saves" {
  set_time_limit(2m)
  tab = open_page()
  knot(tab, ["5P"])
  tab.click("Pull")
  tab.store(:local, "memories", `{"friendships": [[0, 50]], "cuts": 1}`, is_heard: false)
  wait(6s)
  expect tally(tab).friendships == 1 and tab.is_disabled("Unpick")
}

// What a tab saves once it has cut a fresh cloth, and two residents have met on it.
fn save_after_fresh_cloth() -> Text {
  tab = open_tab("/", browser: "elsewhere")
  expect tab.is_visible("Sample book 0/24")
  forget_everything(tab)
  text = tab.stored(:local, "memories") else panic("nothing was saved")
  tab.close()
  text.replace(`"friendships":[]`, `"friendships":[[9,70]]`)
}

test "a hidden tab brings nothing back from before a fresh cloth, even if it slept through that" {
  set_time_limit(2m)
  later = save_after_fresh_cloth()
  tab = open_page()
  (bather, member) = (living_in(room(10, 4))[0], living_in(room(14, 4))[0])
  tab.store(:local, "memories", "\{\"friendships\": [[{bather}, {member}]]}")
  wait(2s)
  expect has_blue_patch(tab)

  tab.hide()
  tab.store(:local, "memories", later.replace("[9,70]", ""), is_heard: each(false, true))
  tab.store(:local, "memories", later)
  tab.show()
  wait(2s)
  expect tab.stored(:local, "memories") == later and tally(tab).friendships == 1
  expect not has_blue_patch(tab)
}

test "a fresh cloth that's cut during another window's pull is bare in both, whichever saves last" {
  set_time_limit(4m)
  (first, second) = (open_page(), open_page())
  second.click("Sample book 0/24")
  second.click("Cut a fresh cloth")
  knot(first, ["5K", "5P"])
  first.click("Pull")
  wait(4s)
  expect tally(second).friendships > 0
  older = first.stored(:local, "memories")
  second.click("Forget everything")

  // A browser has no lock on its storage, so a save that the first had begun can land afterward.
  if each(false, true) { second.store(:local, "memories", older) }
  for _ in 0..2 {
    wait(2s)
    for tab in [first, second] {
      expect tally(tab).friendships == 0 and granted(tab) == "0 granted"
      expect tab.is_visible("Sample book 0/24") and open_wishes(tab) == first_three
      tab.reload()
    }
  }
}

test "an older cloth's save that's put back adds nothing to the fresh one, and takes nothing away" {
  set_time_limit(4m)
  tab = open_page()
  older = Memories { friendships: [friends_for(first_wishes[0])], granted: [first_wishes[0]] }
  load(tab, older)
  expect tally(tab).friendships == 1 and granted(tab) == "1 granted"
  forget_everything(tab)
  has_sewn = each(false, true)
  if has_sewn {
    knot(tab, ["8C", "2R"])
    tab.click("Pull")
    expect becomes_true(20s, () => granted(tab) == "1 granted")
    tab.click("Let go")
    wait(2s)
  }

  friendships = if has_sewn { tally(tab).friendships } else { 0 }
  tab.store(:local, "memories", json.encode(older))
  for _ in 0..2 {
    wait(1s)
    expect tally(tab).friendships == friendships and open_wishes(tab)[0] == "5K–5P"
    expect granted(tab) == if has_sewn { "1 granted" } else { "0 granted" }
    tab.reload()
  }
}

test "whichever earlier save lands last, heard or not, the newest cloth is left just as it was" {
  set_time_limit(4m)
  tab = open_page()
  newest = Memories { friendships: [(9, 70), (12, 90)], encounters: [:navy], cloth_number: 2 }
  load(tab, newest)
  for earlier in [
    Memories { friendships: [(0, 50)], encounters: [:beard] },
    Memories {
      friendships: [friends_for(first_wishes[0])],
      granted: [first_wishes[0]],
      cloth_number: 1,
    },
    Memories { cloth_number: 2 },
    Memories { ..newest, encounters: [] },
  ] {
    for is_heard in [true, false] {
      tab.store(:local, "memories", json.encode(earlier), is_heard: is_heard)
      if not is_heard { tab.reload() }
      wait(1s)
      expect saved_in(tab) == newest
      expect tally(tab).friendships == 2
        and granted(tab) == "0 granted"
        and tab.is_visible("Sample book 1/24")
    }
  }
}

test "a fresh cloth is newer than any that's saved, even one that this tab hasn't heard of" {
  set_time_limit(2m)
  tab = open_page()
  unheard = json.encode(Memories { friendships: [(0, 50)], cloth_number: each(1, 3) })
  tab.store(:local, "memories", unheard, is_heard: false)
  forget_everything(tab)

  // The window that has that cloth saves it again.
  tab.store(:local, "memories", unheard)
  expect tally(tab).friendships == 0 and saved_in(tab).friendships.is_empty()
}

test "a save keeps what another tab has just saved, even before this one hears of it" {
  set_time_limit(2m)
  tab = open_page()
  knot(tab, ["5P"])
  tab.click("Pull")
  tab.store(:local, "memories", `{"friendships": [[0, 50], [50, 0]]}`, is_heard: false)
  wait(8s)
  tab.click("Let go")
  wait(2s)
  pairs = saved_in(tab).friendships
  expect pairs[..2] == [(0, 50), (50, 0)] and pairs.size > 20

  // Those two are one friendship.
  tab.reload()
  wait(2s)
  expect tally(tab).friendships == pairs.size - 1
}

test "a save from a version with more encounters still has its friendships" {
  set_time_limit(2m)
  tab = open_page()
  tab.store(:local, "memories", `{"friendships": [[0, 50]], "encounters": ["beard", "picnic"]}`)
  tab.reload()
  wait(2s)
  expect tally(tab).friendships == 1 and tab.is_visible("Sample book 1/24")
}

type Departure = reload | close | switch_away

test "however the page is left, it saves the friendships that were made while the storage was full" {
  set_time_limit(2m)
  tab = open_page()
  tab.set_storage_full(true)
  knot(tab, ["5P"])
  tab.click("Pull")
  wait(6s)
  tab.click("Let go")
  friendships = tally(tab).friendships
  expect tab.texts(role(:alert)).any(text => not text.is_empty())
  tab.set_storage_full(false)
  match each(Departure.all) {
    :reload => tab.reload()
    :close => tab.close()
    // A phone may discard a hidden tab with no further warning.
    :switch_away => tab.hide()
  }

  expect friendships > 0 and tally(open_page()).friendships == friendships
}

test "a fresh cloth's save has nothing but its number" {
  set_time_limit(2m)
  tab = open_page()
  forget_everything(tab)
  expect tab.stored(:local, "memories")
    == `{"friendships":[],"encounters":[],"cuts":1,"granted":[]}`
}

fn open_with_save(text: Str) -> BrowserTab {
  tab = open_page()
  tab.store(:local, "memories", text, is_heard: false)
  tab.reload()
  wait(2s)
  tab
}

test "a second cloth's save opens with its friendship, its encounter and its own next wish" {
  set_time_limit(2m)
  tab = open_with_save(
    `{"friendships":[[209,220]],"encounters":["point_of_order"],"cuts":1,"granted":`
      + `[{"left":{"column":10,"floor":4},"right":{"column":14,"floor":4}}]}`
  )
  expect tally(tab).friendships == 1 and granted(tab) == "1 granted"
  expect tab.is_visible("Sample book 1/24") and open_wishes(tab) == ["8C–2R", "9A–4T", "8G–5P"]
  expect tab.texts(css(".wish i"))[2] == "The chair has a medal to pin on the sleeper."
  expect hint(tab) == "Tap a home to see who they know, or sew again."
}

test "a save that's cut short is passed over with no message, and the next one is kept" {
  set_time_limit(2m)
  tab = open_with_save(`{"friendships":[[1,200],[2,`)
  expect tally(tab).friendships == 0 and open_wishes(tab) == first_three
  expect tab.texts(role(:alert)).all(text => text.is_empty())
  knot(tab, ["5K", "5P"])
  tab.click("Pull")
  wait(12s)
  tab.click("Let go")
  wait(2s)
  friendships = tally(tab).friendships
  tab.reload()
  wait(2s)
  expect friendships > 0 and tally(tab).friendships == friendships and granted(tab) == "1 granted"
}
