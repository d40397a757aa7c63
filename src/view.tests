// Walking, the sidebar and the help, and what holds of every screen.
import random
import ./keyboard { backspace, ctrl_k, ctrl_o, enter, escape, left }
import ./model { random_level }
import ./playtest { Playtest }
import ./samples { cloister, crypt, keep, treasury }
import ./screen { Screen }

test "the lamp is lit without a key being pressed" {
  var screen = Screen.new("..A@aA*")
  expect screen.render().contains("EXPLORING")
  expect screen.wait().contains(each("ATTAINABLE", "Exit      3 steps", "Dead end  3 steps"))
}

test "the lamp changes in the same frame as the step, and r rewinds" {
  var screen = Screen.new("..A@aA*")
  expect screen.press("l{left}").contains("ATTAINABLE")
  expect screen.press("h").contains("HOPELESS")
  expect screen.press("hh").contains("Spoiled by step 3 (← unlocked door A).")
  expect screen.press("r").contains(each("ATTAINABLE", "Rewound to just before step 3"))
  expect screen.press("ll").contains("Exit      1 step ")
  expect screen.press("l").contains("You reached the exit in 5 steps.")
}

test "u takes back one step, and 0 all of them" {
  var screen = Screen.new("@....*")
  expect screen.press("ulllu").contains("Exit      3 steps")
  expect screen.press("0").contains("Exit      5 steps")
}

test "a refused move says why, until the next key" {
  var screen = Screen.new("a@A*")
  expect screen.press("l").contains("Door A needs key a.")
  expect not screen.press("h").contains("needs key")
}

test "each obstacle has its own words" {
  (source, keys, words) = each(
    ("@#*", "l", "no way through"),
    ("@)*", "l", "That gate is closed."),
    ("@<*", "l", "A drop only goes the way that it points."),
    ("@*.", "ll", "You're out."),
  )
  var screen = Screen.new(source)
  expect screen.press(keys).contains(words)
}

test "the lamp says unknown when the budget runs out" {
  var screen = Screen.new("@....#*", budget: 4)
  expect screen.wait().contains(each("UNKNOWN", "The budget ran out"))
  expect screen.press("r").contains("nothing to rewind")
}

test "a rewind that's in doubt says so" {
  var screen = Screen.new("*@>...>..", budget: 3)
  expect screen.press("llllll").contains("Spoiled by step 5 (→ took a drop) or an earlier one.")
  expect screen.press("r").contains(each("UNKNOWN", "before step 5", "It may have been spoiled"))
}

test "an undo that stays past the spoiling step is hopeless, even on a smaller budget" {
  var screen = Screen.new("*@.............", budget: 16)
  screen.press("l".repeat(12))

  // After an edit, only a few of the steps are surveyed to find the one to blame.
  screen.app.load("*@>............")
  screen.wait()
  screen.press("--u")
  expect screen.wait().contains(each("HOPELESS", "Spoiled by step 1 ", "Dead end  here"))
}

test "+ and - change the budget, within the numbers that it can be" {
  var screen = Screen.new("@....#*", budget: 4)
  expect screen.press("+").contains(each("HOPELESS", "Budget    8 "))
  expect screen.press("-----").contains("Budget    1 ")
  expect screen.press("+".repeat(64)).contains(each("Budget    8,388,608 ", "--budget"))
}

test "+ stops at each budget's limit, and names the option that can set more" {
  var screen = Screen.new("@.*", budget: 200_000, check_budget: 2_000_000)
  expect screen.press("+".repeat(10)).contains(each("Budget    12,800,000 ", "--budget"))
  expect screen.press("c+++").contains(each("Check budget 8,000,000 ", "--check-budget"))
}

test "a refused + leaves the route on show" {
  var screen = Screen.new("@.*", budget: 6_400_001, check_budget: 4_000_001)
  expect screen.press("x{each("", "c")}+")
    .contains(each("+ can't go above", "ATTAINABLE", "Budget    6,400,001 ", "\n →×2"))
}

test "the sidebar shows the keys that she holds, and the steps that mattered" {
  var screen = Screen.new("@aab.A>..\n*")
  screen.wait()
  text = screen.press("llllllll")
  expect text.contains(
    each("a×1 b×1", "✓   0 start", "✓   5 → unlocked door A", "✗   6 → took a drop", "✗   8 →")
  )
  expect not text.contains("4 →")
}

test "the steps say when she flips a switch, and when she leaves it" {
  var screen = Screen.new(".1@(*")
  expect screen.press("hhl").contains(
    each("1 ← flipped switch 1", "2 ← left switch 1", "3 → flipped switch 1", "Exit      3 steps")
  )
}

test "a level that's hopeless from its start has no step to rewind to" {
  var screen = Screen.new("@.A*")
  screen.wait()
  expect screen.press("l")
    .contains(each("HOPELESS", "The level can't be finished even from its start."))
  expect screen.press("r").contains(each("No step is to blame.", "· @ A **"))
}

test "a dead end is only within so many steps while a nearer one may lie past the budget" {
  var screen = Screen.new("####*\n##<.@>..........", budget: 8)
  expect screen.wait().contains(each("Budget    8 ", "Dead end  within 2 steps"))
  expect screen.press("+").contains("Dead end  1 step ")
}

test "the sample levels are what their comments say" {
  var screen = Screen.new(crypt, budget: 200_000)
  expect screen.wait().contains("ATTAINABLE") and screen.wait().contains("Dead end  11 steps")

  screen = Screen.new(cloister, budget: 200_000)
  expect screen.wait().contains("Dead end  none from here")

  screen = Screen.new(treasury, budget: 200_000)
  expect screen.wait().contains("UNKNOWN")
  screen.press("lllllllkkhhhhhhhhhhhhhhhh")
  expect screen.wait().contains("ATTAINABLE")
}

test "the Keep is too large for the usual walking budget" {
  var screen = Screen.new(keep, budget: 200_000)
  expect screen.wait().contains("UNKNOWN")
}

test "the sidebar agrees with the plain model after each key and each edit" (seed: u64) {
  keys = "hjklhjklhjklu+-dx"
  symbols = "...#aA1(>"
  var playtest = Playtest { text: random_level(seed), budget: 12 }, rng = random.new(seed)
  var screen = Screen.new(playtest.text, playtest.budget)
  for _ in 0..25 {
    if rng.below(5) == 0 {
      playtest.overwrite(rng.below(playtest.text.size), symbols[rng.below(symbols.size)])
      screen.app.load(playtest.text)
    } else {
      key = keys[rng.below(keys.size)]
      playtest.press(key)
      screen.press("{Char(key)}")
    }

    text = screen.wait()
    game = playtest.game()
    expect screen.app.stage is :walking(walk) and walk.moves == playtest.moves
    expect text.contains("Budget    {playtest.budget.with_commas()} ")
    for letter in "ab".bytes {
      held = game.pocket.count(key => key == letter)
      expect text.contains("{Char(letter)}×") == (held > 0)
      expect held == 0 or text.contains("{Char(letter)}×{held} ")
    }

    (lamp, exit): (Text, Text) = match game.distance_to_exit() {
      none => ("HOPELESS", "out of reach")
      some(0) => ("ATTAINABLE", "here")
      some(distance) => ("ATTAINABLE", "{distance} step")
    }

    is_too_large = game.continuations().size > playtest.budget
    expect text.contains(lamp) or (is_too_large and text.contains("UNKNOWN"))
    expect text.contains("Exit      {exit}")
      or (is_too_large and text.contains("Exit      not found"))
    expect is_too_large or not text.contains("budget")
  }
}

test "a level with a mistake shows the mistake, and no verdict" {
  var screen = Screen.new("@.*")
  screen.wait()
  screen.app.load("@?*")
  expect screen.wait().contains("Line 1, column 2: ? isn't a tile.")
  expect not screen.press("l").contains("ATTAINABLE")
}

test "? shows the keys and the tiles" {
  var screen = Screen.new("@*")
  expect screen.press("?").contains(each("rewind to before it was spoiled", "switches, which flip"))
  expect not screen.press(escape).contains("switches")
}

test "each screen can be drawn at any size" (seed: u64, columns: u8, rows: u8) {
  var screen = Screen.new(random_level(seed))
  screen.session.resize((Int(columns), Int(rows)))
  screen.press("dc?{escape}e")
  expect screen.app.draft is not none
}

// Each key draws the whole screen, so these keep the next test quick.
type Columns = u8 where it <= 90
type Rows = u8 where it <= 30
type Choices = List<u8> where it.size <= 100

test "any keys can be pressed, even on a tiny screen" (
  seed: u64,
  columns: Columns,
  rows: Rows,
  choices: Choices,
) {
  keys = "hjklur0dxc +-e?#{escape}{backspace}{enter}{ctrl_o}{ctrl_k}"
  var screen = Screen.new(random_level(seed), budget: 8)
  screen.session.resize((Int(columns), Int(rows)))
  for choice in choices { screen.press("{Char(keys[choice % keys.size])}") }
  screen.wait()
  expect screen.app.draft is not none or not screen.app.is_exploring()
}
