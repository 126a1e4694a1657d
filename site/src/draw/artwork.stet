// All that's kept on sheets, and so all that has to be made again after a graphics reset.
import ../life/wishes { Wish }
import ../life/world { World }
import ./emblems { Emblems }
import ./print { Print }
import ./residents { Troupe }
import ./sheets { Painter }

pub type Artwork {
  pub readonly print: Print,
  pub readonly troupe: Troupe,
  pub readonly emblems: Emblems,
  // The friendships and the granted wishes that the print and the clothes were last updated to.
  friendships_shown: List<(Int, Int)>? = none,
  wishes_shown: List<Wish> = [],
}

// The rooms and the dolls are blank until the first `update`.
pub fn Artwork.new(doll_painter: Painter) -> Artwork {
  Artwork { print: Print(), troupe: Troupe(doll_painter), emblems: Emblems() }
}

pub fn Artwork.is_wiped(self) -> Bool {
  @print.is_wiped() or @troupe.is_wiped() or @emblems.is_wiped()
}

pub fn Artwork.update(edit self, world: World) {
  friendships = world.block.friendships
  if @friendships_shown == friendships.history and @wishes_shown == world.wishes.granted { return }
  @friendships_shown = friendships.history
  @wishes_shown = world.wishes.granted
  @print.update(friendships, world.wishes)
  @troupe.dress(friendships)
}
