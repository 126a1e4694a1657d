import test_tabs { BrowserTab, becomes_true, css, wait }
import ./life/memories { Memories }
import ./life/playing { friends_for }
import ./life/wishes { all_wishes, first_wishes }
import ./steps {
  canvas, click_home, color_in, first_three, forget_everything, granted, is_gold, knot, load,
  open_page, open_wishes, tally,
}

with test_tabs

fn embroidered(tab: BrowserTab) -> List<Str> {
  ["7C", "8C", "2R", "5K"].filter(address => is_gold(color_in(tab, address, 38.0, 93.0)))
}

fn has_banner(tab: BrowserTab) -> Bool {
  color = tab.color_at(canvas(), 500.0, 66.0)
  (color.r, color.g, color.b) == (255, 217, 46)
}

test "a granted wish is celebrated, counted and embroidered, and that lasts until a fresh cloth" {
  set_time_limit(3m)
  tab = open_page()
  expect open_wishes(tab) == first_three and granted(tab) == "0 granted"
  knot(tab, ["8C", "2R"])
  tab.click("Pull")
  expect becomes_true(20s, () => granted(tab) == "1 granted")
  expect has_banner(tab)
  tab.click("Let go")
  wait(6s)
  expect embroidered(tab) == ["8C", "2R"] and not has_banner(tab)
  (open, reasons) = (open_wishes(tab), tab.texts(css(".wish i")))
  expect open[..2] == ["5K–5P", "9A–4T"] and not first_three.has(open[2])

  tab.reload()
  wait(2s)
  expect open_wishes(tab) == open and tab.texts(css(".wish i")) == reasons
  expect granted(tab) == "1 granted" and embroidered(tab) == ["8C", "2R"] and not has_banner(tab)
  click_home(tab, "8C")
  expect tab.texts(css(".wished")) == ["They wished to meet 2R, and they did."]
  tab.click(css(".friends button"))
  expect tab.texts(css(".wished")) == ["They wished to meet 8C, and they did."]
  tab.click("Close the card")

  forget_everything(tab)
  wait(2s)
  expect open_wishes(tab) == first_three and granted(tab) == "0 granted" and embroidered(tab) == []
}

test "a save from before there were wishes keeps its friendship, and has none granted" {
  set_time_limit(2m)
  tab = open_page()
  (bather, member) = friends_for(first_wishes[0])
  tab.store(
    :local,
    "memories",
    "\{\"friendships\":[[{bather},{member}]],\"encounters\":[],\"cuts\":0}",
  )
  for _ in 0..2 {
    tab.reload()
    wait(1s)
    expect tally(tab).friendships == 1 and granted(tab) == "0 granted"
    expect open_wishes(tab)[..2] == first_three[1..] and not first_three.has(open_wishes(tab)[2])
  }
}

test "once the last pair has met, the page says that nobody has a wish left" {
  set_time_limit(5m)
  tab = open_page()
  load(tab, Memories {
    friendships: all_wishes().filter(it => title(it) != "5J–5K").map(friends_for),
  })

  expect open_wishes(tab) == ["5J–5K"] and tab.count(css(".wishes p")) == 0
  knot(tab, ["5J", "5K"])
  tab.click("Pull")
  expect becomes_true(20s, () => granted(tab) == "1 granted")
  expect open_wishes(tab) == [] and tab.has_text(css(".wishes p"), "Nobody has a wish left.")
}

test "two tabs share their wishes, and one that both bring about counts once" {
  set_time_limit(5m)
  (one, other) = (open_page(), open_page())
  knot(one, ["5K", "5P"])
  knot(other, ["8C", "2R"])
  for tab in [one, other] { tab.click("Pull") }
  expect becomes_true(20s, () => granted(other) == "2 granted")
  for tab in [one, other] { tab.click("Let go") }
  wait(4s)
  knot(other, ["5K", "5P"])
  other.click("Pull")
  wait(10s)
  for _ in 0..2 {
    for tab in [one, other] {
      expect granted(tab) == "2 granted" and open_wishes(tab) == open_wishes(one)
      expect open_wishes(tab).filter(wish => first_three.has(wish)) == ["9A–4T"]
      tab.reload()
      wait(1s)
    }
  }
}

test "a granted wish is put back if an older version's tab saves without it" {
  set_time_limit(2m)
  tab = open_page()
  (bather, member) = friends_for(first_wishes[0])
  load(tab, Memories { friendships: [(bather, member)], granted: [first_wishes[0]] })
  tab.store(:local, "memories", "\{\"friendships\":[[{bather},{member}]]}")
  tab.reload()
  wait(1s)
  expect granted(tab) == "1 granted"
}

test "a wish says so when nobody is in at one of its homes" {
  set_time_limit(2m)
  tab = open_page()
  expect tab.count(css(".wish small")) == 0
  knot(tab, ["5K", "5R"])
  tab.click("Pull")
  expect becomes_true(
    20s,
    () => tab.texts(css(".wish:first-of-type small")) == ["Nobody's in at 5K"],
  )
}

test "on a phone, every wish is whole, and the cloth has most of the screen" {
  set_time_limit(2m)
  tab = open_page()
  for (width, height) in [(390, 800), (360, 740), (800, 390)] {
    tab.resize(width, height)
    stage = tab.bounding_box(canvas())
    expect stage.width * stage.height > 0.55 * F64(width * height)
    expect not tab.overflows_horizontally(css("html"))
      and not tab.overflows_horizontally(css(".wishes"))
    expect first_wishes.all(wish => tab.is_visible(reason(wish)))
  }
}
