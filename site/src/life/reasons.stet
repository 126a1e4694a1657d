// Why two homes want to meet, as the gossip has it.
import ./households { Household, address, household_in }
import ./wishes { Wish, all_wishes }

pub fn title(wish: Wish) -> Text { "{address(wish.left)}–{address(wish.right)}" }

// A wish always has the same reason, so that needn't be saved.
pub fn reason(wish: Wish) -> Text {
  number = wish.left.index() + 3 * wish.right.index() + wish.right.floor
  kinds = wish.homes().map(household_in)
  (asker, other) = (kinds[number % 2], kinds[1 - number % 2])
  them = if other == asker { "the other {nickname(other)}" } else { "the {nickname(other)}" }
  choices = rumors(asker, them)
  choices[number / 2 % choices.size]
}

table nickname(household: Household) -> Str {
  :kitchen   => "cooks"
  :nap       => "sleeper"
  :band      => "band"
  :bath      => "bather"
  :committee => "committee"
  :hens      => "hens"
  :dance     => "dancers"
  :diner     => "diner"
  :garden    => "gardeners"
  :tailor    => "tailor"
  :salon     => "stylists"
  :playroom  => "children"
  :stargazer => "stargazers"
  :goat      => "goat"
}

fn rumors(asker: Household, them: Str) -> List<Text> {
  match asker {
    :kitchen => [
      "The cooks think {them} could use feeding.",
      "Too much jollof again. Send for {them}.",
      "The cooks want their good pot back from {them}.",
      "The new pepper soup must be tried on {them}.",
    ]
    :nap => [
      "The sleeper keeps dreaming of {them}.",
      "The sleeper would get up, but only for {them}.",
      "Out of sheep, the sleeper counts on {them}.",
      "The sleeper wants a bedtime story from {them}.",
    ]
    :band => [
      "The band has written a song about {them}.",
      "Everyone has complained to the band but {them}.",
      "The drummer wants {them} on cowbell.",
      "The band's world tour begins with {them}.",
    ]
    :bath => [
      "The bather lent the only towel to {them}.",
      "The bather has had an idea, and must tell {them}.",
      "The soap was last seen heading for {them}.",
      "The bather's duck has run off with {them}.",
    ]
    :committee => [
      "The committee needs {them} to break a tie.",
      "Item nine on the agenda is {them}. Again.",
      "The chair has a medal to pin on {them}.",
      "There's a form for {them}, in triplicate.",
    ]
    :hens => [
      "The hens have named an egg after {them}.",
      "The hens would cross any road for {them}.",
      "The pecking order has a vacancy for {them}.",
      "The hens are brooding over {them}.",
    ]
    :dance => [
      "The conga line is short. It needs {them}.",
      "The last dance is being saved for {them}.",
      "The dancers stole their best step from {them}.",
      "The dancers bet they could teach {them}.",
    ]
    :diner => [
      "Someone keeps laying a place for {them}.",
      "The diner has bought a second fork for {them}.",
      "The diner has rehearsed a joke for {them}.",
      "The good candle is being saved for {them}.",
    ]
    :garden => [
      "The gardeners grew a yam that looks like {them}.",
      "All the sunflowers have turned toward {them}.",
      "Somebody must take this okra. Why not {them}?",
      "The fern has been asking after {them}.",
    ]
    :tailor => [
      "The tailor is itching to measure {them}.",
      "Six yards of indigo would look lovely on {them}.",
      "The tailor followed a loose thread to {them}.",
      "The tailor has a small bill for {them}.",
    ]
    :salon => [
      "The salon knows nothing about {them}. Unbearable.",
      "The salon has a daring new look for {them}.",
      "The salon owes {them} an apology. A long one.",
      "The salon wants it straight from {them}.",
    ]
    :playroom => [
      "The children need {them} to be the dragon.",
      "The children's treasure map leads to {them}.",
      "The children have forty questions for {them}.",
      "The children want their ball back from {them}.",
    ]
    :stargazer => [
      "The telescope slipped, and discovered {them}.",
      "The stars say it's time to meet {them}.",
      "The stargazers have a spare moon for {them}.",
      "A new constellation looks just like {them}.",
    ]
    :goat => [
      "The goat ate a letter that was meant for {them}.",
      "The goat would like to apologize to {them}.",
      "The goat is running for office, and needs {them}.",
      "The goat bleats all night for {them}.",
    ]
  }
}

test "there are hundreds of reasons, and each is short enough for a phone" {
  reasons = all_wishes().map(reason)
  expect Set.of(reasons).size > 700 and reasons.all(text => text.size <= 64)
}
