// How a route is shown when it doesn't fit on its line.
import random
import ./keyboard { enter }
import ./screen { Screen, offered_route }

// Eleven rows of 13 tiles, which are joined at alternate ends.
const zigzag =
  "@{"............\n############.\n.............\n.############\n.".repeat(5)}...........*"

// A corridor that goes right by each of these lengths, and down two tiles after each.
fn staircase(lengths: [Size], behind_start: Str, last_tile: Str) -> Text {
  var text = "{behind_start}@", column = 1
  for index, length in lengths {
    column += length
    indent = " ".repeat(column)
    text.add("{".".repeat(length)}\n{indent}.\n{indent}")
    text.add(if index == lengths.size - 1 { last_tile } else { "." })
  }

  text
}

test "a long route is cut between whole runs" {
  var screen = Screen.new(zigzag)
  screen.session.resize((each(60..=90), 24))
  text = screen.press("x")
  expect text.contains("152 steps") and offered_route(text).starts_with("→×12 ↓×2 ←×12 ↓×2")
  runs = offered_route(text).strip_suffix("…") else panic("it doesn't end with …")
  expect runs.words().all(run => run is "→×12" | "←×12" | "↓×2")
}

test "whatever is shown of a route is its first runs, whole, at any size" (seed: u64) {
  var rng = random.new(seed)
  lengths = List.filled_by(1 + rng.below(16), _ => Size([1, 2, 12, 105][rng.below(4)]))
  runs = lengths.map(length => if length == 1 { "→ ↓×2" } else { "→×{length} ↓×2" }).join(" ")
  (keys, behind_start, last_tile) =
    [("x", "#", "*"), ("d", "*", "v"), ("c{enter}", "*", "v")][rng.below(3)]
  var screen = Screen.new(staircase(lengths, behind_start, last_tile), budget: 10_000)
  screen.press(keys)

  // A refused move adds a notice above the route, and the help may cover it.
  (distraction, rows_needed) = [("", 5), ("k", 6), ("?", 19)][rng.below(3)]
  screen.press(distraction)
  for _ in 0..10 {
    (columns, rows) = (rng.below(130), rng.below(26))
    screen.session.resize((columns, rows))
    frame = screen.render()
    row = frame.lines().find_where(line => line.starts_with(" →")) else {
      expect columns < 40 or rows < rows_needed
      continue
    }

    // On the last row, the margin has a … of its own, for the line of keys that has no room.
    margin = if row == rows - 1 { "…" } else { "" }
    shown = frame.lines()[row].strip_suffix(margin)?.trim() else panic("the margin is blank")
    if 1 + runs.char_count() < columns {
      expect shown == runs
    } else {
      expect shown.strip_suffix(" …") is some(whole) and runs.starts_with("{whole} ")
      expect shown.char_count() > columns - " →×105 ".char_count() - 2
    }
  }
}
