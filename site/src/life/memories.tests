test "whatever else a save names, its friendships and the encounters that this version has are read" (
  friendships: List<(Int, Int)>,
  encounters: List<Encounter>,
  others: List<Text>,
  cuts: Int,
) {
  unknown = others.filter(name => Encounter.from_name(name) is none)
  names = unknown + encounters.map(it => "{it.name}") + unknown
  text = json.fill(`{"friendships": ?, "encounters": ?, "cuts": ?}`, friendships, names, cuts)
  expect parse(text) == Memories { friendships, encounters, cuts }
}
