fn plan_of(text: Str) -> FloorPlan { FloorPlan.new(Frozen.of(Level.parse(text))) }

// The map, with each tile's room number in its place.
fn numbered(text: Str) -> Text {
  plan = plan_of(text)
  var picture = ""
  for row, tiles in plan.level.rows {
    for column in 0..tiles.size {
      picture.add(plan.room_numbers.get(Spot { column, row }).map(room => "{room}") else "#")
    }

    picture.add("\n")
  }

  picture
}

test "floor that's joined is one room, however it winds" {
  expect numbered("@#.#.\n...#*") == "0#0#1\n000#2\n"
}

test "any other tile is a room by itself" { expect numbered("@aaA1(>*.") == "012345678\n" }

test "doorways are listed by the tile that they enter, and then by direction" {
  plan = plan_of("@.\n.*")
  expect plan.doorways.map(doorway => (doorway.to.row, doorway.to.column, doorway.move))
    == [(0, 1, :up), (1, 0, :left), (1, 1, :down), (1, 1, :right)]
  expect plan.doorways_from == [[2, 3], [0, 1]]
}
