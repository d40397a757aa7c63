import ./helpers { moves, position_after }

fn drawn(text: Str, arrows: Str, size: (Int, Int)) -> Text {
  level = Level.parse(text)
  var frame = Frame.new(size)
  draw(edit frame, level, position_after(level, moves(arrows)), :green)
  frame.text().trim_end()
}

test "tiles are drawn as the player has left them" {
  expect drawn("#@aA1()>*", "", (18, 1)) == "██@ a A 1 ( ))>>**"
  expect drawn("#@aA1()>*", ">>>", (18, 1)) == "██· · · @1))( >>**"
}

test "a small map is centered" { expect drawn("@*", "", (12, 3)) == "\n    @ **" }

test "a large map scrolls with the player, and stops at its edges" {
  expect drawn("@.......*\n123abcdef", "", (6, 2)) == "@ · ·\n1 2 3"
  expect drawn("@.......*\n123abcdef", ">>>>", (6, 2)) == "· @ ·\na b c"
  expect drawn("@.......*\n123abcdef", ">>>>>>>>", (6, 2)) == "· · @*\nd e f"
}
