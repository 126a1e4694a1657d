// Who is drawn where in one frame. The code in draw/ only goes through these lists.
import ../rules/cloth { Cloth }
import ../rules/grid { Room, floor_count }
import ./drape { Drape }
import ./figures { Figure }
import ./layout { Point, corner, headroom, nearest_cell, room_width }
import ./pockets { Pocket }

// Faces start to pop out of a fold when the cloth is this tight.
const peeking_tightness = 0.6

const window_size = 38.0

// A resident's head, drawn in a square of this size.
pub data Face { id: Int, center: Point, size: F64 }

pub data Picture {
  in_front: List<Int>,
  // Those who are drawn whole inside a fold, since it's still open.
  in_folds: List<Int>,
  pockets: List<Pocket>,
  at_seams: List<Face>,
  // These are placed from the middle of the elevator's window.
  riders: List<Face>,
}

spec fn times(ids: [Int], id: Int) -> Int { ids.count(other => other == id) }
spec fn owners(faces: [Face]) -> [Int] { faces.map(face => face.id) }

pub fn Picture.new(figures: [Figure], cloth: Cloth, drape: Drape) -> Picture {
  // Everyone is shown just once, except that a face may set off for a seam before its fold shuts.
  claim every id in 0..figures.size {
    at_seam = if cloth.is_tight() { times(owners(result.at_seams), id) } else { 0 }
    whole = times(result.in_front, id) + times(result.in_folds, id)
    whole + at_seam + times(owners(result.riders), id) == 1
  }

  // Nobody is drawn inside a fold that has shut.
  claim if cloth.is_tight() {
    result.in_folds.is_empty() and every id in result.in_front {
      0 <= id < figures.size
        and every pleat in cloth.pleats { not pleat.folds(nearest_cell(figures[id].feet).column) }
    }
  }

  var in_front = List<Int>(), folded = List<Int>(), aboard = List<Int>()
  for id, figure in figures {
    invariant every who in 0..figures.size {
      times(in_front, who) + times(folded, who) + times(aboard, who)
        == (if who < id { 1 } else { 0 })
    }

    if figure.is_aboard {
      aboard.push(id)
    } else if cloth.is_flat() or pocket_of(figure, cloth) is none {
      in_front.push(id)
    } else {
      folded.push(id)
    }
  }

  var picture = Picture {
    in_front,
    in_folds: [],
    pockets: [],
    at_seams: [],
    riders: fill_window(aboard),
  }

  share = (cloth.tightness() - peeking_tightness) / (1.0 - peeking_tightness)
  if cloth.is_tight() or share > 0.0 {
    (picture.pockets, picture.at_seams) = fill_pockets(folded, figures, cloth, drape, share)
  }

  if not cloth.is_tight() { picture.in_folds = folded }
  picture
}

// Each pleat has a pocket for each floor. They're numbered upward, from the leftmost pleat.
fn pocket_of(figure: Figure, cloth: Cloth) -> Int? {
  cell = nearest_cell(figure.feet)
  pleat = try cloth.pleats.find_where(it => it.folds(cell.column))
  pleat * floor_count + cell.floor
}

// `share` is how far the faces have come from their places in the folds, from 0 to 1.
fn fill_pockets(
  ids: [Int],
  figures: [Figure],
  cloth: Cloth,
  drape: Drape,
  share: F64,
) -> (List<Pocket>, List<Face>) {
  claim owners(result.1) == ids

  numbers = ids.map(id => pocket_of(figures[id], cloth) else panic("they aren't in a fold"))
  var crowds = List.filled(cloth.pleats.size * floor_count, 0)
  for number in numbers { crowds[number] += 1 }
  all_pockets = List.filled_by(
    crowds.size,
    number => Pocket(
      cloth.pleats[number / floor_count],
      number % floor_count,
      crowds[number],
      cloth,
      drape,
      share,
    ),
  )

  var seated = List.filled(crowds.size, 0), faces = List<Face>()
  for i, id in ids {
    pocket = all_pockets[numbers[i]]
    (head, seat) =
      (drape.place(figures[id].feet - Point(0.0, 40.0)), pocket.seats[seated[numbers[i]]])
    faces.push(Face {
      id,
      center: head + (seat - head) * share,
      size: 9.0 + (pocket.face_size - 9.0) * share,
    })

    seated[numbers[i]] += 1
  }

  (all_pockets.filter(pocket => not pocket.seats.is_empty()), faces)
}

// Fills the elevator's window with faces, however many there are.
fn fill_window(ids: [Int]) -> List<Face> {
  claim owners(result) == ids

  across = F64(ids.size).sqrt().ceil().to_int_clamped(1)
  spacing = window_size / F64(across)
  List.filled_by(ids.size, i => Face {
    id: ids[i],
    center: Point(F64(i % across) + 0.5, F64(i / across) + 0.5) * spacing
      - Point(window_size, window_size) / 2.0,
    size: min(34.0, 1.3 * spacing),
  })
}

// A home's address, on a plate that has been lifted off the gallery. `center` is on the flat cloth.
pub data Plate { home: Room, center: Point }

pub const plate_size = Point(24.0, 12.0)

// Pockets lie along the galleries beside each seam. So as the cloth gathers, the addresses there
// rise to the foot of their rooms, which is above every pocket and below a hen's chin.
pub fn lifted_plates(cloth: Cloth) -> List<Plate> {
  if cloth.is_flat() { return [] }
  y = headroom + 7.5 - 14.0 * min(1.0, cloth.tightness() / peeking_tightness)
  grid.rooms
    .filter(home => cloth.pleats.any(it => [it.left.column, it.right.column].has(home.column)))
    .map(home => Plate { home, center: corner(home) + Point(room_width / 2.0, y) })
}
