test "whatever else a save names, its friendships and the encounters that this version has are read" (
  friendships: List<(Int, Int)>,
  encounters: List<Encounter>,
  others: List<Text>,
  cloth_number: Int,
) {
  unknown = others.filter(name => Encounter.from_name(name) is none)
  names = unknown + encounters.map(it => "{it.name}") + unknown
  text =
    json.fill(`{"friendships": ?, "encounters": ?, "cuts": ?}`, friendships, names, cloth_number)
  expect parse(text) == Memories { friendships, encounters, cloth_number }
}

test "a wish that can't be read costs the save nothing else" {
  wish = wishes.first_wishes[0]
  odd = each(`{"left": {"column": 3, "floor": 0}, "right": {"column": 3, "floor": 8}}`, `"5K"`)
  text = "\{\"friendships\": [[0, 50]], \"granted\": [{odd}, {json.encode(wish)}]}"
  expect parse(text) == Memories { friendships: [(0, 50)], granted: [wish] }
}
