import ../rules/grid { rooms }
import ../rules/helpers { sewn_through }
import ./households { household_in }

test "every encounter in the book can be sewn" {
  for encounter in Encounter.all {
    first =
      rooms.first_where(room => household_in(room) == encounter.first) else panic("no such room")
    second = rooms.first_where(
      room => household_in(room) == encounter.second and (room.column - first.column).abs() > 1
    ) else panic("no such room")
    var cloth = sewn_through([first, second])
    cloth.pull(1000)
    expect cloth.doorways().has((first, second)) or cloth.doorways().has((second, first))
    expect between(encounter.second, encounter.first) == encounter
  }
}
