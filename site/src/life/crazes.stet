// A craze is something that takes over a room for a while. Each household has one of its own, and
// turns certain others into something new, which is how chain reactions start.
import ./census { Pastime }
import ./households { Household }

// `pastime` is what it makes everyone in the room do.
pub table Craze | pastime: Pastime {
  feast         | :dine
  yawns         | :doze
  music         | :sing
  suds          | :jump
  paperwork     | :sit
  eggs          | :pose
  dancing       | :dance
  sighs         | :gaze
  blooms        | :water
  ribbons       | :pose
  gossip        | :argue
  giggles       | :jump
  stardust      | :pose
  romance       | :sing
}

pub table own_craze(household: Household) -> Craze {
  :kitchen or :goat => :feast
  :nap              => :yawns
  :band             => :music
  :bath             => :suds
  :committee        => :paperwork
  :hens             => :eggs
  :dance            => :dancing
  :diner            => :sighs
  :garden           => :blooms
  :tailor           => :ribbons
  :salon            => :gossip
  :playroom         => :giggles
  :stargazer        => :stardust
}

// What a craze turns into when it reaches a household, and what the neighbors say about it.
pub table reaction(craze: Craze, household: Household) -> (Craze, Str)? {
  :suds      | :garden    => (:blooms, "Bathwater reaches the pots, and everything flowers at once.")
  :suds      | :salon     => (:gossip, "Free shampoo! Nobody can stop talking about it.")
  :blooms    | :diner     => (:romance, "Flowers turn up at a table for one. But from whom?")
  :blooms    | :goat      => (:feast, "The goat is given a bouquet, and finds it delicious.")
  :romance   | :band      => (:music, "The band hears that someone's in love, and slows it down.")
  :romance   | :salon     => (:gossip, "The salon knows who's in love. The salon always knows.")
  :romance   | :tailor    => (:ribbons, "The tailor quietly starts on a wedding outfit.")
  :music     | :dance     => (:dancing, "The dance class has live music at last.")
  :music     | :nap       => (:paperwork, "A trumpet ends a nap. A complaint is drafted.")
  :music     | :bath      => (:suds, "Someone in the bath joins in, with actions.")
  :dancing   | :hens      => (:eggs, "All that dancing sets the hens laying.")
  :dancing   | :committee => (:dancing, "A motion to dance is carried.")
  :dancing   | :band      => (:music, "The band can't resist an audience that's on its feet.")
  :eggs      | :kitchen   => (:feast, "Eggs roll into the kitchen. There will be cake.")
  :eggs      | :dance     => (:dancing, "Stepping round the eggs becomes a whole new dance.")
  :feast     | :nap       => (:yawns, "Second helpings lead to a second nap.")
  :feast     | :playroom  => (:giggles, "The children have found the cake.")
  :feast     | :diner     => (:romance, "There's far too much for one. A second plate comes out.")
  :paperwork | :goat      => (:feast, "The goat eats the paperwork. The matter is closed.")
  :paperwork | :playroom  => (:giggles, "The minutes come back as paper planes.")
  :paperwork | :nap       => (:yawns, "Item one is enough to send anyone off.")
  :yawns     | :stargazer => (:stardust, "The stargazer nods off, and dreams a new constellation.")
  :stardust  | :tailor    => (:ribbons, "Stardust gets into the sequins.")
  :stardust  | :diner     => (:romance, "A shooting star passes a table for one. A wish is made.")
  :ribbons   | :salon     => (:gossip, "Have you seen what they're wearing?")
  :ribbons   | :dance     => (:dancing, "New costumes call for a dress rehearsal.")
  :gossip    | :committee => (:paperwork, "A rumor reaches the committee, which forms a subcommittee.")
  :gossip    | :hens      => (:eggs, "The hens hear the news, and drop everything.")
  :giggles   | :bath      => (:suds, "Somebody has poured in the whole bottle.")
  :sighs     | :diner     => (:romance, "Two sighs meet, and cancel out.")
  :sighs     | :kitchen   => (:feast, "The cooks hear a sigh, and know just what it needs.")
  _          | _          => none
}
