// Who lives where, and what they do all day.
import ../rules/grid { Room }
import ./households { Household, household_in }

pub type Body = adult | child | hen | goat

pub fn Body.is_animal(self) -> Bool { self is :hen | :goat }

pub type Pastime =
  | stir
  | pound
  | sleep
  | doze
  | drum
  | trumpet
  | sing
  | bathe
  | argue
  | vote
  | sit
  | dance
  | dine
  | water
  | sew
  | pose
  | snip
  | jump
  | gaze
  | graze

// `spot` is how far across the room they like to be, as a percentage.
data Part { body: Body, pastime: Pastime, spot: Int }

pub data Person { name: Text, home: Room, body: Body, pastime: Pastime, spot: Int }

fn adult(pastime: Pastime, spot: Int) -> Part { Part { body: :adult, pastime, spot } }
fn child(pastime: Pastime, spot: Int) -> Part { Part { body: :child, pastime, spot } }
fn animal(body: Body, spot: Int) -> Part { Part { body, pastime: :graze, spot } }

fn cast(household: Household) -> List<Part> {
  match household {
    :kitchen => [adult(:stir, 24), child(:jump, 60), adult(:pound, 86)]
    :nap => [adult(:sleep, 50)]
    :band => [adult(:drum, 18), adult(:sing, 53), adult(:trumpet, 84)]
    :bath => [adult(:bathe, 42)]
    :committee => [16, 37, 63, 84].map(spot => adult(:vote, spot))
    :hens => [16, 33, 49, 67, 84].map(spot => animal(:hen, spot))
    :dance => [adult(:dance, 18), child(:dance, 39), adult(:dance, 61), child(:dance, 82)]
    :diner => [adult(:dine, 24)]
    :garden => [adult(:water, 36), child(:gaze, 68)]
    :tailor => [adult(:sew, 18), adult(:pose, 80)]
    :salon => [adult(:snip, 24), adult(:sit, 45), adult(:argue, 84)]
    :playroom => [child(:jump, 18), child(:dance, 38), child(:jump, 66), child(:pose, 85)]
    :stargazer => [adult(:gaze, 30), child(:pose, 82)]
    :goat => [adult(:argue, 18), animal(:goat, 49)]
  }
}

const given_names: List<Text> = [
  "Abena", "Kofi", "Ngozi", "Yaw", "Fatou", "Sekou", "Adjoa", "Tunde", "Mariam", "Kwame", "Efua",
  "Idris", "Bisi", "Moussa", "Akosua", "Emeka", "Awa", "Femi", "Esi", "Oumar", "Amara", "Kojo",
  "Zainab", "Chidi", "Comfort", "Lamine", "Yaa", "Dayo", "Binta", "Ebo", "Patience", "Malik",
  "Sade", "Kweku", "Aminata", "Obi", "Grace", "Bakary", "Nneka", "Fiifi", "Hawa", "Segun", "Afia",
  "Issa", "Mercy", "Kobina", "Ronke",
]

const hen_names: List<Text> = [
  "Pepper", "Duchess", "Ginger", "Biscuit", "Madam", "Speckle", "Nutmeg", "Auntie", "Pebble",
  "Thursday", "Okra",
]

const goat_names: List<Text> = [
  "Minister", "Bishop", "Professor", "Senator", "Landlord", "Colonel", "Trouble",
]

// A person's position in this list is their id in the block.
pub const people: List<Person> = take_census()

pub const ids: List<Int> = List.filled_by(people.size, id => id)

fn take_census() -> List<Person> {
  var found = List<Person>()
  for home in grid.rooms {
    for part in cast(household_in(home)) {
      name = name_for(part.body, found.size)
      found.push(Person { name, home, body: part.body, pastime: part.pastime, spot: part.spot })
    }
  }

  found
}

fn name_for(body: Body, id: Int) -> Text {
  match body {
    :adult | :child => given_names[id % given_names.size]
    :hen => hen_names[id % hen_names.size]
    :goat => goat_names[id % goat_names.size]
  }
}

pub fn Person.household(self) -> Household { household_in(@home) }

pub fn Person.full_name(self) -> Text {
  if @body.is_animal() { "{@name} the {@body.name}" } else { @name }
}

pub fn living_in(room: Room) -> List<Int> { ids.filter(id => people[id].home == room) }
