import ../rules/helpers { room }
import ../rules/resident { Place }
import ./census { living_in, people }
import ./households
import ./playing { home_at, pulled, run }
import ./whereabouts { absence, whereabouts }
import ./wishes { first_wishes }
import ./world { World, send_out }

const kojo = living_in(room(10, 4))[0]

// A world in which someone has gone on an outing, and has got as far as this place on a journey to
// `goal`.
fn caught_out(id: Int, outing: Str, place: Place, goal: Str) -> World {
  var world = World(1)
  send_out(edit world, id, home_at(outing))
  while world.block.residents[id].place != place
      or world.block.residents[id].goal != home_at(goal) {
    if world.time > 138.0 { panic("they never got there") }
    world.advance(0.1)
  }

  world
}

fn tie(edit world: World, address: Str) {
  world.needle.steer(layout.middle(home_at(address)))
  world.needle.put_down()
}

// Plays until someone is in a room. Returns each thing that their card says meanwhile, and the
// seconds after which it first does.
fn follow(edit world: World, id: Int) -> Map<Text, F64> {
  var card = Map<Text, F64>()
  for tenth in 0..400 {
    _ = card.get_or_insert(whereabouts(world, id), F64(tenth) / 10.0)
    if world.block.residents[id].room() is not none { break }
    world.advance(0.1)
  }

  card
}

test "Kojo gives up on the first floor's queue, and climbs home with the needle still out" {
  var world = caught_out(kojo, "1L", :queuing(0), "5K")
  world.advance(each(0.0, 0.5, 0.9))
  tie(edit world, "5L")
  card = follow(edit world, kojo)
  expect card.keys()
    == ["queuing for the elevator home", "taking the stairs home", "on the way home", "at home"]
  expect card.values()[1] <= 2.0 and 4.0 < card.values()[3] < 10.0
  expect layout.nearest_cell(world.needle.position) == home_at("5L")
}

test "if the elevator comes back as Kojo passes the second floor, he's home on foot just as soon" {
  var world = caught_out(kojo, "1L", :queuing(0), "5K")
  tie(edit world, "5L")
  while world.figures[kojo].feet.y > gallery_y(1) { world.advance(0.1) }
  var unpicked = copy world
  unpicked.needle.rewind()
  card = follow(edit unpicked, kojo)
  expect card.keys() == ["taking the stairs home", "on the way home", "at home"]
  expect card == follow(edit world, kojo)
  expect unpicked.needle.phase == :in_shaft and unpicked.block.stop != world.block.stop
}

test "from the queue on his own floor, Kojo just walks home" {
  var world = caught_out(kojo, "5P", :queuing(4), "5K")
  tie(edit world, "5L")
  card = follow(edit world, kojo)
  expect card.keys() == ["queuing for the elevator home", "on the way home", "at home"]
  expect card.values()[2] <= 5.0
}

test "the diner of 9A walks from 1T to the shaft, and climbs eight floors without queuing" {
  diner = living_in(home_at("9A"))[0]
  var world = caught_out(diner, "1T", :leaving(home_at("1T")), "9A")
  tie(edit world, "5L")
  card = follow(edit world, diner)
  expect card.keys() == ["on the way home", "taking the stairs home", "at home"]
  expect card.values()[2] <= 35.0
  expect layout.nearest_cell(world.figures[diner].feet) == home_at("9A")
}

test "a tailor takes the stairs down on an errand, stays there and makes no friend" {
  tailor = living_in(home_at("9B"))[0]
  var world = caught_out(tailor, "1G", :queuing(8), "1G")
  tie(edit world, "5L")
  card = follow(edit world, tailor)
  expect card.keys()[1..] == ["taking the stairs to 1G", "on the way to 1G", "visiting 1G"]
  expect card.values()[3] <= 20.0
  run(edit world, 35.0 - card.values()[3])
  expect whereabouts(world, tailor) == "visiting 1G" and world.block.friendships.count() == 0
}

test "a rider holds on in the needle" {
  var world = caught_out(kojo, "1L", :riding, "5K")
  tie(edit world, "5L")
  run(edit world, 30.0)
  expect whereabouts(world, kojo) == "in the needle, holding on"
}

test "those who are stranded in rooms by a pull still queue and ride home" {
  var world = World(1)
  for address in ["5K", "5P"] { tie(edit world, address) }
  world.needle.pull(1.0)
  run(edit world, 17.0)
  world.needle.let_go()
  var stranded = census.ids.filter(id => whereabouts(world, id).starts_with("visiting"))
  var queued = Set<Int>(), rode = Set<Int>()
  count = stranded.size
  for _ in 0..138 {
    world.advance(1.0)
    for id in stranded {
      place = world.block.residents[id].place
      expect place is not :on_stairs(_)
      if place is :queuing(_) { queued.add(id) }
      if place == :riding { rode.add(id) }
    }

    stranded.retain(id => not world.block.residents[id].is_home())
  }

  expect count > 5 and stranded.is_empty() and queued.size == count and rode.size == count
}

test "Kojo climbs home to a flat seam, and his wish is granted with no unpicking" {
  var world = caught_out(kojo, "1L", :queuing(0), "5K")
  wish = first_wishes[0]
  expect absence(world, wish.homes()) == "Nobody's in at 5K"
  for address in ["5K", "5P"] { tie(edit world, address) }
  run(edit world, 10.0)
  expect absence(world, wish.homes()) is none and world.wishes.granted.is_empty()
  world.needle.pull(1.0)
  run(edit world, 10.0)
  expect world.wishes.granted == [wish]
}

data Seam { after_seconds: Int, knot: grid.Room, is_pulled: Bool } where 0 <= after_seconds <= 25
type Seams = List<Seam> where 1 <= it.size <= 3

test "from one seam to the next, nobody is seen waiting outdoors while the needle is out" (
  seams: Seams,
  seed: u8,
) {
  set_time_limit(3m)
  var world = pulled([room(0, 7), room(4, 2), room(8, 6), room(13, 3), room(18, 5)], seed: seed)
  run(edit world, 8.0)
  for seam in seams {
    world.needle.rewind()
    while world.needle.phase != :in_shaft { world.advance(0.5) }
    run(edit world, F64(seam.after_seconds))
    tie(edit world, households.address(seam.knot))
    if seam.is_pulled { world.needle.pull(1.0) }
    var idle_tenths = List.filled(people.size, 0)
    for _ in 0..100 {
      world.advance(0.1)
      for id, resident in world.block.residents {
        is_idle = resident.place is not :inside(_) | :riding and not world.figures[id].is_walking
        idle_tenths[id] = if is_idle { idle_tenths[id] + 1 } else { 0 }
      }

      expect idle_tenths.all(tenths => tenths <= 20)
    }
  }
}
