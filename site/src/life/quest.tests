import ../rules/helpers { sewn_through }
import ./households { address }
import ./memories { Memories }
import ./playing { friends_for, home_at, pull_through, run }
import ./wishes { first_wishes }
import ./world { World }

// The addresses with solid rings, and those with dashed ones.
fn ringed(quest: Quest, knots: [Str]) -> (List<Text>, List<Text>) {
  rings = quest.rings(if knots.is_empty() { [] } else { sewn_through(knots.map(home_at)).stitches })
  (
    rings.filter(it => not it.is_dashed).map(it => address(it.home)),
    rings.filter(it => it.is_dashed).map(it => address(it.home)),
  )
}

test "a knot in a goat pen leaves it ringed, with the committees that could be joined to it" {
  (pens, committees) = ringed(:encounter(:agenda), [])
  expect (pens.size, committees.size) == (10, 13)
  expect ringed(:encounter(:agenda), ["5C"]) == (pens, committees)

  partners = committees.filter(it => it != "5A" and it != "3B")
  expect partners.size == 11 and ringed(:encounter(:agenda), ["5B"]) == (["5B"], partners)
  expect ringed(:encounter(:agenda), ["5B", "5P"]) == (["5B"], partners)
  expect ringed(:encounter(:agenda), ["5B", "5C"]) == (["5B"], partners)
}

// A knot that holds counts before one that it undid.
expect ringed(:encounter(:agenda), ["5B", "5A"]).1 == ["5A"]

expect ringed(:wish(first_wishes[2]), ["5B"]) == (["9A", "4T"], [])

test "two of a kind have the same rings, and partners may face each other across the shaft" {
  (solid, dashed) = ringed(:encounter(:table_for_two), ["9J"])
  expect dashed == [] and solid.has("9J") and solid.has("4K") and not solid.has("7H")
}

test "a choice ends when it comes about, even if that's not for the first time, and not before" {
  (quest, comes_about) = each(
    (Quest.wish(first_wishes[0]), true),
    (Quest.wish(first_wishes[1]), false),
    (Quest.encounter(:chicken_step), true),
    (Quest.encounter(:point_of_order), true),
    (Quest.encounter(:agenda), false),
  )
  var world = World(1)
  world.remember(Memories { encounters: [:point_of_order, :agenda] })
  world.quest = quest
  world.remember(world.memories())
  expect world.quest == quest
  pull_through(edit world, first_wishes[0].homes())
  run(edit world, 12.0)
  expect (world.quest is none) == comes_about
}

test "a choice ends when it comes about in another tab" {
  var world = World(1)
  world.quest = each(Quest.wish(first_wishes[0]), Quest.encounter(:point_of_order))
  world.remember(Memories {
    friendships: [friends_for(first_wishes[0])],
    encounters: [:point_of_order],
    granted: [first_wishes[0]],
  })

  expect world.quest is none
}
