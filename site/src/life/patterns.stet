// Each home has a pattern, which is on its walls and on its residents' clothes.
import ../rules/grid { Room }
import ./households { Motif, household_in }

// A colorway is named after the dye of its clothes.
pub type Colorway = indigo | orange | blue | gold | green | rust

pub data Pattern { motif: Motif, colorway: Colorway }

pub fn pattern_of(room: Room) -> Pattern {
  // This checkers the block, since the colorways have light and dark walls by turns.
  colorway = Colorway.all[(room.column + 3 * room.floor) % Colorway.all.size]
  Pattern { motif: household_in(room).motif, colorway }
}

pub fn Pattern.title(self) -> Text { "{@colorway.name} {@motif.name}" }
