import ./households { address }
import ./memories { Memories }
import ./playing { home_at, pulled, run }

fn name(it: Mark) -> Text { "{address(it.left)}–{address(it.right)}" }
fn knotted(addresses: [Str]) -> World { pulled(addresses.map(home_at), effort: 0.0) }

test "knots at 8C and 2R mark three pairs, and the same come back after half a pull" {
  var world = knotted(["8C", "2R"])
  chalk = Chalk(world)
  expect chalk.marks.map(name) == ["7C–1R", "8C–2R", "9C–3R"]
  expect chalk.marks.map(it => it.is_wish) == [false, true, false]
  expect chalk.marks.map(it => it.new_encounter) == [:pruning, none, none]
  expect chalk.summary() == "3 doorways, 1 wish and 1 new encounter"

  world.needle.pull(0.5)
  run(edit world, 10.0)
  world.needle.let_go()
  run(edit world, 2.0)
  expect Chalk(world) == chalk and world.wishes.granted == []
}

test "an encounter that's marked twice counts once, and one that's in the book not at all" {
  var world = knotted(["5C", "5J"])
  expect Chalk(world).marks.filter_map(it => it.new_encounter) == [:pajamas, :navy, :comet, :navy]
  expect Chalk(world).summary() == "9 doorways, 0 wishes and 3 new encounters"
  world.remember(Memories { encounters: [:navy] })
  expect Chalk(world).summary() == "9 doorways, 0 wishes and 2 new encounters"
}

test "of knots at 1D and then 9D, the first comes undone, and a pull opens just what's marked" {
  var world = knotted(["1D", "9D"])
  chalk = Chalk(world)
  expect chalk.warning() == "1D and 9D are too close: 1D came undone."
  expect chalk.marks.size > 0 and chalk.marks.all(it => it.left.column != it.right.column)
  world.needle.pull(1.0)
  run(edit world, 2.0)
  expect world.needle.cloth.doorways() == chalk.marks.map(it => (it.left, it.right))
  world.needle.let_go()
  expect Chalk(world).clashes == [] and Chalk(world).marks == []
}

fn too_close(addresses: [Str]) -> List<Text> {
  Chalk(knotted(addresses)).clashes.map(it => "{address(it.undone)} {address(it.held)}")
}

expect too_close(["5J", "5K"]) == []
expect too_close(["5K", "5P", "5K"]) == []
expect too_close(["1D", "9D", "1D", "9D"]) == ["1D 9D"]
expect too_close(["1A", "5P", "6P", "2B"]) == ["1A 2B", "5P 6P"]

// The first knot holds again once the second has come undone.
expect too_close(["1C", "2D", "3E"]) == ["2D 3E"]
