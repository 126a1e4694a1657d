// The kinds of household in the print, and where each one repeats.
import ../rules/grid { Room, floor_count }

pub type Motif =
  | fish
  | moons
  | records
  | ripples
  | keys
  | eggs
  | swirls
  | spoons
  | leaves
  | diamonds
  | combs
  | suns
  | stars
  | horns

// `shyness` is roughly how many seconds they wait before they try a new doorway.
pub table Household | letter: u8 | title: Str      | motif: Motif | shyness: F64 {
  kitchen           | 'K'        | "kitchen"       | :fish        | 3.5
  nap               | 'N'        | "hammock"       | :moons       | 9.0
  band              | 'M'        | "band practice" | :records     | 1.2
  bath              | 'B'        | "bathtub"       | :ripples     | 0.8
  committee         | 'C'        | "committee"     | :keys        | 7.0
  hens              | 'H'        | "hen house"     | :eggs        | 0.2
  dance             | 'D'        | "dance class"   | :swirls      | 5.0
  diner             | 'L'        | "table for one" | :spoons      | 4.5
  garden            | 'G'        | "indoor garden" | :leaves      | 3.0
  tailor            | 'T'        | "tailor's shop" | :diamonds    | 2.5
  salon             | 'S'        | "hair salon"    | :combs       | 2.0
  playroom          | 'P'        | "playroom"      | :suns        | 0.4
  stargazer         | 'A'        | "observatory"   | :stars       | 1.6
  goat              | 'O'        | "goat pen"      | :horns       | 0.6
}

// The block as it's seen from the street. Saved friendships refer to residents by their order in
// this plan, so changing it would give people's friends to others.
const plan: List<Text> = [
  "LTSNLPMAL|DNLOKHLAT",
  "DMAHTGNDM|KHSAPDCMN",
  "TBGLKCOLG|ALMCSLGBP",
  "HKHTDADKH|HTDGDMHCH",
  "COBKGTCOP|BSKPCANSB",
  "PHLMBDLSA|LMGDLSTHL",
  "BCPGCKHMB|SOCSNPBGO",
  "SLOBALSCK|PBTLOCMLK",
  "GANSPOKHN|MDAHGKONC",
]

const households: List<List<Household?>> =
  plan.map(row => row.bytes.map(letter => Household.all.first_where(kind => kind.letter == letter)))

pub fn household_in(room: Room) -> Household {
  households[floor_count - 1 - room.floor][room.column] else panic("the plan has a gap")
}

// A door number such as 4K: the floor, and then a letter for each room from the left.
pub fn address(room: Room) -> Text {
  letters = "ABCDEFGHJ-KLMNPQRST"
  "{room.floor + 1}{Char(letters[room.column])}"
}

pub fn name_plate(room: Room) -> Text { "{address(room)} · {household_in(room).title}" }
