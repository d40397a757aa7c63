import random
import ./budget { Budget }
import ./helpers { moves_in }
import ./keyboard { backspace, ctrl_k, ctrl_o, delete, down, end, enter, escape, home, left, up }
import ./model { Game, random_level }
import ./playtest { Playtest }
import ./samples { cloister, crypt, keep, treasury }
import ./screen { Screen, offered_route }

test "the lamp is lit without a key being pressed" {
  var screen = Screen.new("..A@aA*")
  expect screen.render().contains("EXPLORING")
  expect screen.wait().contains(each("ATTAINABLE", "Exit      3 steps", "Dead end  3 steps"))
}

test "the lamp changes in the same frame as the step, and r rewinds" {
  var screen = Screen.new("..A@aA*")
  expect screen.press("l{left}").contains("ATTAINABLE")
  expect screen.press("h").contains("HOPELESS")
  expect screen.press("hh").contains("Spoiled by step 3 (← unlocked door A).")
  expect screen.press("r").contains(each("ATTAINABLE", "Rewound to just before step 3"))
  expect screen.press("ll").contains("Exit      1 step ")
  expect screen.press("l").contains("You reached the exit in 5 steps.")
}

test "u takes back one step, and 0 all of them" {
  var screen = Screen.new("@....*")
  expect screen.press("ulllu").contains("Exit      3 steps")
  expect screen.press("0").contains("Exit      5 steps")
}

test "a refused move says why, until the next key" {
  var screen = Screen.new("a@A*")
  expect screen.press("l").contains("Door A needs key a.")
  expect not screen.press("h").contains("needs key")
}

test "each obstacle has its own words" {
  (source, keys, words) = each(
    ("@#*", "l", "no way through"),
    ("@)*", "l", "That gate is closed."),
    ("@<*", "l", "A drop only goes the way that it points."),
    ("@*.", "ll", "You're out."),
  )
  var screen = Screen.new(source)
  expect screen.press(keys).contains(words)
}

test "the lamp says unknown when the budget runs out" {
  var screen = Screen.new("@....#*", budget: 4)
  expect screen.wait().contains(each("UNKNOWN", "The budget ran out"))
  expect screen.press("r").contains("nothing to rewind")
}

test "a rewind that's in doubt says so" {
  var screen = Screen.new("*@>...>..", budget: 3)
  expect screen.press("llllll").contains("Spoiled by step 5 (→ took a drop) or an earlier one.")
  expect screen.press("r").contains(each("UNKNOWN", "before step 5", "It may have been spoiled"))
}

test "an undo that stays past the spoiling step is hopeless, even on a smaller budget" {
  var screen = Screen.new("*@.............", budget: 16)
  screen.press("l".repeat(12))

  // After an edit, only a few of the steps are surveyed to find the one to blame.
  screen.app.load("*@>............")
  screen.wait()
  screen.press("--u")
  expect screen.wait().contains(each("HOPELESS", "Spoiled by step 1 ", "Dead end  here"))
}

test "+ and - change the budget, within the numbers that it can be" {
  var screen = Screen.new("@....#*", budget: 4)
  expect screen.press("+").contains(each("HOPELESS", "Budget    8 "))
  expect screen.press("-----").contains("Budget    1 ")
  expect screen.press("+".repeat(64)).contains(each("Budget    8,388,608 ", "--budget"))
}

test "+ stops at each budget's limit, and names the option that can set more" {
  var screen = Screen.new("@.*", budget: 200_000, check_budget: 2_000_000)
  expect screen.press("+".repeat(10)).contains(each("Budget    12,800,000 ", "--budget"))
  expect screen.press("c+++").contains(each("Check budget 8,000,000 ", "--check-budget"))
}

test "a refused + leaves the route on show" {
  var screen = Screen.new("@.*", budget: 6_400_001, check_budget: 4_000_001)
  expect screen.press("x{each("", "c")}+")
    .contains(each("+ can't go above", "ATTAINABLE", "Budget    6,400,001 ", "\n →×2"))
}

test "the sidebar shows the keys that she holds, and the steps that mattered" {
  var screen = Screen.new("@aab.A>..\n*")
  screen.wait()
  text = screen.press("llllllll")
  expect text.contains(
    each("a×1 b×1", "✓   0 start", "✓   5 → unlocked door A", "✗   6 → took a drop", "✗   8 →")
  )
  expect not text.contains("4 →")
}

test "the steps say when she flips a switch, and when she leaves it" {
  var screen = Screen.new(".1@(*")
  expect screen.press("hhl").contains(
    each("1 ← flipped switch 1", "2 ← left switch 1", "3 → flipped switch 1", "Exit      3 steps")
  )
}

test "a level that's hopeless from its start has no step to rewind to" {
  var screen = Screen.new("@.A*")
  screen.wait()
  expect screen.press("l")
    .contains(each("HOPELESS", "The level can't be finished even from its start."))
  expect screen.press("r").contains(each("No step is to blame.", "· @ A **"))
}

test "a dead end is only within so many steps while a nearer one may lie past the budget" {
  var screen = Screen.new("####*\n##<.@>..........", budget: 8)
  expect screen.wait().contains(each("Budget    8 ", "Dead end  within 2 steps"))
  expect screen.press("+").contains("Dead end  1 step ")
}

test "the sample levels are what their comments say" {
  var screen = Screen.new(crypt, budget: 200_000)
  expect screen.wait().contains("ATTAINABLE") and screen.wait().contains("Dead end  11 steps")

  screen = Screen.new(cloister, budget: 200_000)
  expect screen.wait().contains("Dead end  none from here")

  screen = Screen.new(treasury, budget: 200_000)
  expect screen.wait().contains("UNKNOWN")
  screen.press("lllllllkkhhhhhhhhhhhhhhhh")
  expect screen.wait().contains("ATTAINABLE")
}

test "the Keep is too large for the usual walking budget" {
  var screen = Screen.new(keep, budget: 200_000)
  expect screen.wait().contains("UNKNOWN")
}

test "d shows the route into a dead end, and Space follows it to its end" {
  var screen = Screen.new("..<..@*")
  expect screen.press("d")
    .contains(each("Shortest route to a dead end: 3 steps.", "\n ←×3", "· · <◆← ← @ **"))
  expect screen.press(" h").contains(each("ATTAINABLE", "dead end: 1 step."))
  expect screen.press("   ").contains(each("HOPELESS", "Spoiled by step 3", "· · @<· · · **"))
}

test "a route's marks stop where it crosses itself, and more appear as she follows it" {
  var screen = Screen.new("a.@A*")
  text = screen.press("x")
  expect offered_route(text) == "←×2 →×4" and text.contains("a→← @ A **")
  expect screen.press("  ").contains("@ → → A→*◆")
}

test "straying from a route plans a new one, and Esc dismisses it" {
  var screen = Screen.new("<.@.*")
  expect screen.press("x").contains("Shortest route to the exit: 2 steps.")
  expect screen.press("h").contains("Shortest route to the exit: 3 steps.")
  expect not screen.press(escape).contains("route")
  expect screen.press("xh").contains("No route reaches the exit. Spoiled by step 2")
}

test "the guide tells a level with no dead end from one that's too large to be sure of" {
  var screen = Screen.new("*@...", budget: 4)
  expect screen.press("d").contains("The budget ran out before a route to a dead end was found.")
  expect screen.press("+d").contains("There's no dead end.")

  screen = Screen.new("####*\n##<.@>..........", budget: 8)
  expect screen.press("d").contains("2 steps, maybe not the shortest")
}

test "the guide tells an exit that's out of reach from one that lies past the budget" {
  var screen = Screen.new("@....#*", budget: 4)
  expect screen.press("x").contains(
    each("The budget ran out before a route to the exit", "Exit      not found in budget")
  )
  expect screen.press("+x").contains("No route reaches the exit.")

  // The lamp remembers what the smaller budget can't show.
  expect screen.press("--x").contains(each("No route reaches the exit.", "Exit      out of reach"))
  screen = Screen.new("@....*", budget: 8)
  screen.wait()
  expect screen.press("-x")
    .contains(each("ATTAINABLE", "The budget ran out before a route to the exit"))
}

test "the arrows on the screen replay in the plain model, key for key" (seed: u64) {
  text = random_level(seed)
  var screen = Screen.new(text)
  for key in ["d", "x"] {
    route = moves_in(offered_route(screen.press(key)))
    if route.is_empty() { continue }

    game = Game.new(text).after_route(route) else panic("the route has an illegal move")
    expect game.distance_to_exit() == if key == "x" { 0 } else { none }
  }
}

test "the sidebar agrees with the plain model after each key and each edit" (seed: u64) {
  keys = "hjklhjklhjklu+-dx"
  symbols = "...#aA1(>"
  var playtest = Playtest { text: random_level(seed), budget: 12 }, rng = random.new(seed)
  var screen = Screen.new(playtest.text, playtest.budget)
  for _ in 0..25 {
    if rng.below(5) == 0 {
      playtest.overwrite(rng.below(playtest.text.size), symbols[rng.below(symbols.size)])
      screen.app.load(playtest.text)
    } else {
      key = keys[rng.below(keys.size)]
      playtest.press(key)
      screen.press("{Char(key)}")
    }

    text = screen.wait()
    game = playtest.game()
    expect screen.app.stage is :walking(walk) and walk.moves == playtest.moves
    expect text.contains("Budget    {playtest.budget.with_commas()} ")
    for letter in "ab".bytes {
      held = game.pocket.count(key => key == letter)
      expect text.contains("{Char(letter)}×") == (held > 0)
      expect held == 0 or text.contains("{Char(letter)}×{held} ")
    }

    (lamp, exit): (Text, Text) = match game.distance_to_exit() {
      none => ("HOPELESS", "out of reach")
      some(0) => ("ATTAINABLE", "here")
      some(distance) => ("ATTAINABLE", "{distance} step")
    }

    is_too_large = game.continuations().size > playtest.budget
    expect text.contains(lamp) or (is_too_large and text.contains("UNKNOWN"))
    expect text.contains("Exit      {exit}")
      or (is_too_large and text.contains("Exit      not found"))
    expect is_too_large or not text.contains("budget")
  }
}

test "a level with a mistake shows the mistake, and no verdict" {
  var screen = Screen.new("@.*")
  screen.wait()
  screen.app.load("@?*")
  expect screen.wait().contains("Line 1, column 2: ? isn't a tile.")
  expect not screen.press("l").contains("ATTAINABLE")
}

test "e edits where she stands, and letters are then tiles and not commands" {
  var screen = Screen.new("; title\n@....*")
  expect screen.press("le").contains(each("Editing level.txt", "Line 2, column 2."))
  expect screen.press("qde").contains("@qde.*") and not screen.session.has_quit()
  expect not screen.render().contains("ATTAINABLE")
}

test "the editor's arrows, Delete and Backspace change the tiles that they point at" {
  var screen = Screen.new("abc\nd@e\nfg*")
  screen.press("e{up}#{down}{delete}{down}{left}{backspace}")
  expect screen.app.draft?.editor.source() == "a#c\nd@\n g*\n"
}

test "a level with a mistake can be edited, but not one whose file can't be read" {
  var screen = Screen.new("")
  screen.app.lose_file("It's gone.")
  expect screen.press("e").contains("can't be edited") and screen.app.draft is none
  screen.app.load("")
  screen.press("e@*")
  expect screen.app.draft?.editor.source() == "@*\n"
}

test "Esc asks before it throws away changes" {
  var screen = Screen.new("@....*")
  expect screen.press("le{escape}").contains("ATTAINABLE")
  expect screen.press("e#{escape}").contains("Press Esc again")
  expect screen.press("#{escape}").contains("Press Esc again")
  expect screen.press(escape).contains("ATTAINABLE")
}

const three_traps = "*A@a..\n###.A."

test "c lists the findings beside the map, and settles the lamp" {
  var screen = Screen.new("; title\n*A.@aA.#b", budget: 1)
  expect screen.wait().contains("UNKNOWN")
  expect screen.press("c").contains(
    each(
      "Exit: attainable",
      "▸ Trap: line 2, column 6, right",
      "  Unreached: line 2, column 9: b",
      "Complete.",
      "**A · @ a A!· ██b?",
      "ATTAINABLE",
      "✓   0 start",
    )
  )
}

test "up and down select a finding, and don't walk" {
  (next, previous) = each((down, up), ("j", "k"))
  var screen = Screen.new("{three_traps}\n##")
  screen.press("llc")
  expect screen.press(next).contains("▸ Trap: line 2, column 5, left")
  expect screen.press(next.repeat(3)).contains("▸ Trap: line 2, column 5, right")
  expect screen.press(previous.repeat(4)).contains("▸ Trap: line 2, column 5, down")
  expect screen.app.stage is :walking(walk) and walk.moves.size == 2
}

test "End and Home select the last finding and the first" {
  var screen = Screen.new("@*abc")
  expect screen.press("c{end}").contains("▸ Unreached: line 1, column 5: c")
  expect screen.press(home).contains("▸ Unreached: line 1, column 3: a")
}

test "up and down don't walk when there's nothing to select, even just after an edit" {
  var screen = Screen.new(".\n@*\n.")
  screen.press("c")
  if each(true, false) { screen.app.load("..\n@*\n..") }
  screen.press(each(up, down, "k", "j"))
  expect screen.app.stage is :walking(walk) and walk.moves.is_empty()
}

test "the list scrolls" {
  var screen = Screen.new("@*{"a".repeat(40)}")
  expect not screen.press("c").contains("column 42")
  expect screen.press(down.repeat(39))
    .contains(each("▸ Unreached: line 1, column 42: a", "Complete.", "Esc close"))
}

test "the other keys work as usual while the list is open" {
  var screen = Screen.new("*@>.")
  expect screen.press("cl").contains(each("Spoiled by step 1", "Complete."))
  expect screen.press("?{escape}").contains("Complete.")
}

test "+ and - change the check's budget, and an incomplete check runs again" {
  var screen = Screen.new("@aa*", check_budget: 2)
  expect screen.press("c").contains(each("Exit: unknown", "so there may be more."))
  expect screen.press("+").contains(each("Complete.", "Check budget 4 ", "Budget    1,000"))
  expect screen.press("---").contains(each("Complete.", "Check budget 1 "))
  expect screen.press("+".repeat(64)).contains(each("Check budget 4,194,304 ", "--check-budget"))
  expect screen.press("{escape}+").contains("Budget    2,000")
}

test "a complete check is kept when the list is closed" {
  var screen = Screen.new(three_traps)
  expect not screen.press("c{down}-----------{escape}").contains("Trap")
  expect screen.press("c").contains(each("Complete.", "▸ Trap: line 2, column 5, left"))
}

test "keys are answered while the check works, and Esc stops it" {
  var screen = Screen.new(keep, check_budget: 2_000_000)
  screen.wait()
  expect screen.press("c").contains(each("Exit: …", "Checking…", "UNKNOWN"))
  expect not screen.render().contains("Press +")
  expect screen.press("?").contains("check the whole level")
  screen.press("{escape}{escape}")
  expect screen.app.stage is :walking(walk) and walk.check is none
  expect not screen.app.is_exploring()
}

test "an edit discards the check and all that it settled, but keeps its budget" {
  var screen = Screen.new("; old\n*....@>.", budget: 1)
  expect screen.press("c+{escape}").contains("ATTAINABLE")
  screen.app.load("; new\n*....@>.")
  expect screen.wait().contains("UNKNOWN") and screen.app.findings().is_empty()
  expect screen.press("c").contains(each("ATTAINABLE", "Check budget 2,000"))
}

test "an open list starts afresh after an edit, even one that broke the level meanwhile" {
  var screen = Screen.new(three_traps)
  screen.press("c{down}")
  if each(true, false) {
    screen.app.load("@")
    expect not screen.wait().contains("Check")
  }

  screen.app.load("b#c#*@")
  expect not screen.render().contains("Trap")
  expect screen.wait().contains("▸ Unreached: line 1, column 1: b")
}

test "Enter offers a trap's route from the start, and its last step is the one to blame" {
  var screen = Screen.new("*.@..>.", budget: 1)
  text = screen.press("hc{enter}")
  expect text.contains("A route into the trap: 3 steps.") and text.contains("\n →×3")
  expect not text.contains("Complete.")
  for _ in 0..2 { expect screen.press(" ").contains("ATTAINABLE") }
  expect screen.press(" ").contains(each("HOPELESS", "Spoiled by step 3 (→ took a drop)."))
  expect screen.press("r").contains(each("ATTAINABLE", "step 3 (→ took a drop), which spoiled it"))
}

test "of the equally short routes into a trap, Enter offers the one that --check prints" {
  var screen = Screen.new("@..\n...\n..v\n*.#")
  expect offered_route(screen.press("c{enter}")) == "↓ →×2 ↓"
}

test "straying dismisses a trap's route, as do Esc and an edit, but a refused move doesn't" {
  var screen = Screen.new("*.@..>.")
  expect screen.press("c{enter}lk").contains("A route into the trap: 2 steps.")
  if each(true, false) { screen.press(each("h", escape)) } else { screen.app.load("*.@..>..") }
  expect not screen.wait().contains("route")
}

test "Enter does nothing without a trap" {
  var screen = Screen.new("@.*b")
  expect screen.press("lc{enter}")
    .contains(each("No walk reaches it", "Complete.", "Exit      1 step"))
  screen = Screen.new("@.*")
  expect screen.press("lc{enter}").contains(each("Complete.", "Exit      1 step"))
}

test "what Enter said of one finding goes when another is selected" {
  var screen = Screen.new("b#*@>.")
  expect screen.press("c{down}{enter}").contains("No walk reaches it")
  expect not screen.press(up).contains("No walk reaches it")
}

test "the list has its keys again after the editor or the help" {
  var screen = Screen.new(three_traps)
  screen.press("c{each("e", "?")}{escape}")
  expect screen.press(down).contains("▸ Trap: line 2, column 5, left")
}

test "an incomplete check offers the routes that it has" {
  var screen = Screen.new(".<@aaaaaaaa\n##*", check_budget: 8)
  expect screen.press("c").contains("so there may be more.")
  expect screen.press("{enter} ").contains("HOPELESS")
}

test "the marks stay when the list is closed, and go at an edit" {
  var screen = Screen.new("b#*@>.")
  expect screen.press("c{escape}").contains("b?██**@ >!·")
  screen.app.load("; a comment\nb#*@>.")
  expect screen.wait().contains("b ██**@ >>·")
}

test "selecting a finding brings it into view, until the list is closed" {
  var screen = Screen.new("b#*@\n{"#\n".repeat(30)}{"#".repeat(60)}c")
  expect screen.press("c").contains("b?██**@") and not screen.render().contains("c?")
  expect screen.press(down).contains("██c?") and not screen.render().contains("b?")
  expect screen.press(escape).contains("b?██**@")
}

// The check is complete and its list is closed.
fn checked_screen(source: Str, budget: Budget = 1) -> Screen {
  var screen = Screen.new(source, budget, check_budget: 10_000)
  screen.press("c")
  screen.wait()
  screen.press(escape)
  screen
}

test "after a complete check, x offers a route past the walking budget, and Space follows it" {
  var screen = checked_screen("@....*")
  expect screen.render().contains("Exit      within 5 steps")
  text = screen.press("x")
  expect offered_route(text) == "→×5" and text.contains("@ → → → → *◆")
  expect text.contains("A route to the exit: 5 steps, maybe not the shortest.")
  for steps in reverse 1..5 {
    expect screen.press(" ").contains("Exit      within {steps} step")
  }

  expect screen.press(" ").contains(each("You reached the exit in 5 steps.", "Exit      here"))
}

test "straying from the check's route plans a new one, and Esc dismisses it" {
  var screen = checked_screen("@....*")
  expect offered_route(screen.press("x  h")) == "→×4"
  expect not screen.press(escape).contains("route")
  expect screen.render().contains("Exit      within 4 steps")
}

test "the check's route takes the place of the message that the budget ran out" {
  var screen = Screen.new("@....*", budget: 1)
  expect screen.press("x").contains("The budget ran out before a route to the exit")
  expect offered_route(screen.press("c")) == "→×5"
  expect offered_route(screen.press(" {escape}")) == "→×4"
}

test "a check offers no route that she has stopped asking for" {
  var screen = Screen.new("@....*", budget: 1)
  expect not screen.press("x{each("l", escape)}c").contains("route to")
}

test "a check that finds her hopeless tells x so" {
  var screen = Screen.new("@...#*", budget: 1)
  expect screen.press("xc").contains("No route reaches the exit.")
}

test "the check's route fetches a key, and the dead end stays beyond the budget" {
  var screen = checked_screen("*A.@aA.")
  expect offered_route(screen.press("x")) == "→ ←×4"
  expect screen.press("d").contains(
    each("The budget ran out before a route to a dead end", "Dead end  not found in budget")
  )
}

test "the check has no route from a hopeless position, and has one after a rewind" {
  var screen = checked_screen("*A.@aA.")
  expect screen.press("ll").contains(each("HOPELESS", "Exit      out of reach"))
  expect screen.press("x").contains("No route reaches the exit.")
  expect offered_route(screen.press("rx")) == "←×4"
}

test "the check's route flips a switch, and goes through its gate" {
  var screen = checked_screen("*)@1")
  expect offered_route(screen.press("x")) == "→ ←×3"
}

test "of the equally short ways across a room, the check's route always takes the same one" {
  var screen = checked_screen("@..\n...\n..a\n##A\n##*")
  expect offered_route(screen.press("x")) == "→ ↓×2 → ↓×2"
}

test "an incomplete check offers no route to the exit, even if it has found one" {
  (source, check_budget, start) =
    each(("@a.A*", 1, "Exit: unknown"), ("*.@aaaa", 4, "Exit: attainable"))
  var screen = Screen.new(source, budget: 1, check_budget: check_budget)
  expect screen.press("c").contains(each(start, "so there may be more."))
  expect screen.press(escape).contains(each("UNKNOWN", "Exit      not found in budget"))
  expect screen.press("{each("", "l")}x").contains("The budget ran out before a route to the exit")
}

test "a walking budget that finds the exit still gives the shortest route" {
  var screen = checked_screen("@a.*\n...")
  expect offered_route(screen.press("x")) == "↓ →×2 ↑ →"
  expect screen.press("+++++x")
    .contains(each("Shortest route to the exit: 3 steps.", "Exit      3 steps"))
}

test "the check's route stays as she follows it, until x asks for the shorter one that's in reach" {
  var screen = checked_screen("@....a.*\n####...", budget: 15)
  expect offered_route(screen.press("x")) == "→×4 ↓ →×2 ↑ →"
  expect screen.press("    ").contains(each("A route to the exit: 5 steps", "Exit      3 steps"))
  expect screen.press("x").contains("Shortest route to the exit: 3 steps.")
}

test "an edit discards the check's route" {
  var screen = checked_screen("@....*")
  screen.press("x")
  screen.app.load("@.....*")
  expect screen.wait().contains("Exit      not found in budget")
  expect screen.press("x").contains("The budget ran out before a route to the exit")
}

test "after a complete check, x and the exit's distance agree with the plain model" (seed: u64) {
  var next = seed, rng = random.new(seed)
  while Game.new(random_level(next)).distance_to_exit() is none { next = next +% 1 }

  keys = "hjklhjklhjklu+-"
  var playtest = Playtest { text: random_level(next), budget: 2 }
  var screen = checked_screen(playtest.text, playtest.budget)
  var unchecked = Screen.new(playtest.text, playtest.budget)
  for _ in 0..12 {
    key = keys[rng.below(keys.size)]
    playtest.press(key)
    before = unchecked.press("{Char(key)}x")
    unasked = screen.press("{escape}{Char(key)}")
    asked = screen.press("x")
    if playtest.game().distance_to_exit() is none {
      expect asked.contains("No route reaches the exit.")
        and unasked.contains("Exit      out of reach")
      continue
    }

    route = moves_in(offered_route(asked))
    expect playtest.game().after_route(route)?.is_won() == true

    if before.contains("Exit      not found in budget") {
      expect unasked.contains("Exit      within {route.size} step")
    } else {
      expect offered_route(asked) == offered_route(before)
      expect unasked.contains(
        "Exit      {if route.is_empty() { "here" } else { "{route.size} step" }}"
      )
    }
  }
}

// Eleven rows of 13 tiles, which are joined at alternate ends.
const zigzag =
  "@{"............\n############.\n.............\n.############\n.".repeat(5)}...........*"

test "a long route is cut between whole runs" {
  var screen = Screen.new(zigzag)
  screen.session.resize((each(60..=90), 24))
  text = screen.press("x")
  expect text.contains("152 steps") and offered_route(text).starts_with("→×12 ↓×2 ←×12 ↓×2")
  runs = offered_route(text).strip_suffix("…") else panic("it doesn't end with …")
  expect runs.words().all(run => run is "→×12" | "←×12" | "↓×2")
}

// A corridor that goes right by each of these lengths, and down two tiles after each.
fn staircase(lengths: [Size], behind_start: Str, last_tile: Str) -> Text {
  var text = "{behind_start}@", column = 1
  for index, length in lengths {
    column += length
    indent = " ".repeat(column)
    text.add("{".".repeat(length)}\n{indent}.\n{indent}")
    text.add(if index == lengths.size - 1 { last_tile } else { "." })
  }

  text
}

test "whatever is shown of a route is its first runs, whole, at any size" (seed: u64) {
  var rng = random.new(seed)
  lengths = List.filled_by(1 + rng.below(16), _ => Size([1, 2, 12, 105][rng.below(4)]))
  runs = lengths.map(length => if length == 1 { "→ ↓×2" } else { "→×{length} ↓×2" }).join(" ")
  (keys, behind_start, last_tile) =
    [("x", "#", "*"), ("d", "*", "v"), ("c{enter}", "*", "v")][rng.below(3)]
  var screen = Screen.new(staircase(lengths, behind_start, last_tile), budget: 10_000)
  screen.press(keys)

  // A refused move adds a notice above the route, and the help may cover it.
  (distraction, rows_needed) = [("", 5), ("k", 6), ("?", 19)][rng.below(3)]
  screen.press(distraction)
  for _ in 0..10 {
    (columns, rows) = (rng.below(130), rng.below(26))
    screen.session.resize((columns, rows))
    frame = screen.render()
    row = frame.lines().find_where(line => line.starts_with(" →")) else {
      expect columns < 40 or rows < rows_needed
      continue
    }

    // On the last row, the margin has a … of its own, for the line of keys that has no room.
    margin = if row == rows - 1 { "…" } else { "" }
    shown = frame.lines()[row].strip_suffix(margin)?.trim() else panic("the margin is blank")
    if 1 + runs.char_count() < columns {
      expect shown == runs
    } else {
      expect shown.strip_suffix(" …") is some(whole) and runs.starts_with("{whole} ")
      expect shown.char_count() > columns - " →×105 ".char_count() - 2
    }
  }
}

test "? shows the keys and the tiles" {
  var screen = Screen.new("@*")
  expect screen.press("?").contains(each("rewind to before it was spoiled", "switches, which flip"))
  expect not screen.press(escape).contains("switches")
}

test "each screen can be drawn at any size" (seed: u64, columns: u8, rows: u8) {
  var screen = Screen.new(random_level(seed))
  screen.session.resize((Int(columns), Int(rows)))
  screen.press("dc?{escape}e")
  expect screen.app.draft is not none
}

// Each key draws the whole screen, so these keep the next test quick.
type Columns = u8 where it <= 90
type Rows = u8 where it <= 30
type Choices = List<u8> where it.size <= 100

test "any keys can be pressed, even on a tiny screen" (
  seed: u64,
  columns: Columns,
  rows: Rows,
  choices: Choices,
) {
  keys = "hjklur0dxc +-e?#{escape}{backspace}{enter}{ctrl_o}{ctrl_k}"
  var screen = Screen.new(random_level(seed), budget: 8)
  screen.session.resize((Int(columns), Int(rows)))
  for choice in choices { screen.press("{Char(keys[choice % keys.size])}") }
  screen.wait()
  expect screen.app.draft is not none or not screen.app.is_exploring()
}
