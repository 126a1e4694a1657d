// The meetings that go in the sample book. Saved games refer to them by name.
import json { Json }
import ./households { Household }

pub table Encounter | first: Household | second: Household | story: Str {
  point_of_order    | :bath            | :committee        | "A bather raises a point of order, and a sponge."
  chicken_step      | :hens            | :dance            | "The hens file into dance class. They're naturals."
  table_for_two     | :diner           | :diner            | "Two tables for one turn out to be a table for two."
  lullaby           | :band            | :nap              | "The band tries a lullaby, on the trumpet."
  agenda            | :goat            | :committee        | "A goat gets through the whole agenda."
  pruning           | :goat            | :garden           | "The goat offers to help with the pruning."
  awkward           | :hens            | :kitchen          | "The cooks hide the recipe book from the hens."
  ball              | :band            | :dance            | "Two rehearsals add up to one party."
  too_thin          | :kitchen         | :diner            | "Someone is told that they're much too thin."
  election          | :playroom        | :committee        | "A six-year-old is elected treasurer."
  beard             | :salon           | :goat             | "The goat has its beard braided."
  waistcoats        | :tailor          | :hens             | "Five very small waistcoats are ordered."
  lagoon            | :bath            | :garden           | "The bathtub is declared a lagoon."
  night_shift       | :stargazer       | :nap              | "Two people who've never been awake together meet."
  comet             | :stargazer       | :diner            | "A comet is named after a new acquaintance."
  navy              | :playroom        | :bath             | "The bathtub is taken by pirates."
  sequins           | :tailor          | :dance            | "A hem is pinned in mid-twirl."
  acoustics         | :band            | :bath             | "The band discovers bathroom acoustics."
  summit            | :committee       | :committee        | "Each committee learns that it isn't the only one."
  combs             | :salon           | :hens             | "The hens have brought their own combs."
  capricorn         | :stargazer       | :goat             | "Capricorn is much closer than expected."
  posy              | :garden          | :diner            | "At last there's something to put in the vase."
  leak              | :salon           | :committee        | "The confidential minutes are now common knowledge."
  pajamas           | :nap             | :nap              | "Two sleepers find that they snore in harmony."
}

pub Encounter is Json

pub fn between(a: Household, b: Household) -> Encounter? {
  Encounter.all.first_where(
    it => (it.first, it.second) == (a, b) or (it.first, it.second) == (b, a)
  )
}

pub fn Encounter.title(self) -> Text { "{@first.title} + {@second.title}" }
