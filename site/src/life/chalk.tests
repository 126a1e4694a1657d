import ./households { address }
import ./memories { Memories }
import ./playing { home_at, pulled, run }

fn name(it: Mark) -> Text { "{address(it.left)}–{address(it.right)}" }
fn knotted(addresses: [Str]) -> World { pulled(addresses.map(home_at), effort: 0.0) }

test "knots at 8C and 2R mark three pairs, and the same come back after half a pull" {
  var world = knotted(["8C", "2R"])
  chalk = Chalk(world)
  expect chalk.marks.map(name) == ["7C–1R", "8C–2R", "9C–3R"]
  expect chalk.marks.map(it => it.is_wish) == [false, true, false]
  expect chalk.marks.map(it => it.new_encounter) == [:pruning, none, none]
  expect chalk.summary() == "3 doorways, 1 wish and 1 new encounter"

  world.needle.pull(0.5)
  run(edit world, 10.0)
  world.needle.let_go()
  run(edit world, 2.0)
  expect Chalk(world) == chalk and world.wishes.granted == []
}

test "an encounter that's marked twice counts once, and one that's in the book not at all" {
  var world = knotted(["5C", "5J"])
  expect Chalk(world).marks.filter_map(it => it.new_encounter) == [:pajamas, :navy, :comet, :navy]
  expect Chalk(world).summary() == "9 doorways, 0 wishes and 3 new encounters"
  world.remember(Memories { encounters: [:navy] })
  expect Chalk(world).summary() == "9 doorways, 0 wishes and 2 new encounters"
}
