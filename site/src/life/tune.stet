// What the sewing sounds like. Notes are steps up a pentatonic scale.
import ../rules/grid { shaft_column }
import ./world { World }

// The little of the world that can be heard.
pub data Audible { stitches: Int = 0, pitch: Int = 0, is_tight: Bool = false, friendships: Int = 0 }

pub fn listen(world: World) -> Audible {
  cloth = world.needle.cloth
  cell = cloth.stitches.last()?.cell
  Audible {
    stitches: cloth.stitches.size,
    pitch: cell.map(it => it.floor / 2 + (it.column - shaft_column).abs()) else 0,
    is_tight: cloth.is_tight(),
    friendships: world.block.friendships.count(),
  }
}

// Each stitch plucks a note, the doorways open on a chord, and a new friendship rings high above.
pub fn notes(before: Audible, after: Audible) -> List<Int> {
  if after.is_tight != before.is_tight {
    return if after.is_tight { [0, 3, 5, 7, 10] } else { [5, 3, 0] }
  }

  if after.stitches != before.stitches { return [after.pitch] }
  if after.friendships > before.friendships { [8 + after.friendships % 6] } else { [] }
}

pub fn frequency(note: Int) -> F64 {
  semitones = 12 * (note / 5) + [0, 2, 4, 7, 9][note % 5]
  220.0 * (F64(semitones) / 12.0).exp2()
}

expect frequency(5) == 440.0
expect notes(Audible {}, Audible {}).is_empty()
expect notes(Audible {}, Audible { stitches: 1, pitch: 4 }) == [4]
expect notes(Audible {}, Audible { is_tight: true }).size == 5
