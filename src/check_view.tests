// The check's list on the screen, and the routes into its traps.
import ./keyboard { down, end, enter, escape, home, up }
import ./samples { keep }
import ./screen { Screen, offered_route }

const three_traps = "*A@a..\n###.A."

test "c lists the findings beside the map, and settles the lamp" {
  var screen = Screen.new("; title\n*A.@aA.#b", budget: 1)
  expect screen.wait().contains("UNKNOWN")
  expect screen.press("c").contains(
    each(
      "Exit: attainable",
      "▸ Trap: line 2, column 6, right",
      "  Unreached: line 2, column 9: b",
      "Complete.",
      "**A · @ a A!· ██b?",
      "ATTAINABLE",
      "✓   0 start",
    )
  )
}

test "up and down select a finding, and don't walk" {
  (next, previous) = each((down, up), ("j", "k"))
  var screen = Screen.new("{three_traps}\n##")
  screen.press("llc")
  expect screen.press(next).contains("▸ Trap: line 2, column 5, left")
  expect screen.press(next.repeat(3)).contains("▸ Trap: line 2, column 5, right")
  expect screen.press(previous.repeat(4)).contains("▸ Trap: line 2, column 5, down")
  expect screen.app.stage is :walking(walk) and walk.moves.size == 2
}

test "End and Home select the last finding and the first" {
  var screen = Screen.new("@*abc")
  expect screen.press("c{end}").contains("▸ Unreached: line 1, column 5: c")
  expect screen.press(home).contains("▸ Unreached: line 1, column 3: a")
}

test "up and down don't walk when there's nothing to select, even just after an edit" {
  var screen = Screen.new(".\n@*\n.")
  screen.press("c")
  if each(true, false) { screen.app.load("..\n@*\n..") }
  screen.press(each(up, down, "k", "j"))
  expect screen.app.stage is :walking(walk) and walk.moves.is_empty()
}

test "the list scrolls" {
  var screen = Screen.new("@*{"a".repeat(40)}")
  expect not screen.press("c").contains("column 42")
  expect screen.press(down.repeat(39))
    .contains(each("▸ Unreached: line 1, column 42: a", "Complete.", "Esc close"))
}

test "the other keys work as usual while the list is open" {
  var screen = Screen.new("*@>.")
  expect screen.press("cl").contains(each("Spoiled by step 1", "Complete."))
  expect screen.press("?{escape}").contains("Complete.")
}

test "+ and - change the check's budget, and an incomplete check runs again" {
  var screen = Screen.new("@aa*", check_budget: 2)
  expect screen.press("c").contains(each("Exit: unknown", "so there may be more."))
  expect screen.press("+").contains(each("Complete.", "Check budget 4 ", "Budget    1,000"))
  expect screen.press("---").contains(each("Complete.", "Check budget 1 "))
  expect screen.press("+".repeat(64)).contains(each("Check budget 4,194,304 ", "--check-budget"))
  expect screen.press("{escape}+").contains("Budget    2,000")
}

test "a complete check is kept when the list is closed" {
  var screen = Screen.new(three_traps)
  expect not screen.press("c{down}-----------{escape}").contains("Trap")
  expect screen.press("c").contains(each("Complete.", "▸ Trap: line 2, column 5, left"))
}

test "keys are answered while the check works, and Esc stops it" {
  var screen = Screen.new(keep, check_budget: 2_000_000)
  screen.wait()
  expect screen.press("c").contains(each("Exit: …", "Checking…", "UNKNOWN"))
  expect not screen.render().contains("Press +")
  expect screen.press("?").contains("check the whole level")
  screen.press("{escape}{escape}")
  expect screen.app.stage is :walking(walk) and walk.check is none
  expect not screen.app.is_exploring()
}

test "an edit discards the check and all that it settled, but keeps its budget" {
  var screen = Screen.new("; old\n*....@>.", budget: 1)
  expect screen.press("c+{escape}").contains("ATTAINABLE")
  screen.app.load("; new\n*....@>.")
  expect screen.wait().contains("UNKNOWN") and screen.app.findings().is_empty()
  expect screen.press("c").contains(each("ATTAINABLE", "Check budget 2,000"))
}

test "an open list starts afresh after an edit, even one that broke the level meanwhile" {
  var screen = Screen.new(three_traps)
  screen.press("c{down}")
  if each(true, false) {
    screen.app.load("@")
    expect not screen.wait().contains("Check")
  }

  screen.app.load("b#c#*@")
  expect not screen.render().contains("Trap")
  expect screen.wait().contains("▸ Unreached: line 1, column 1: b")
}

test "Enter offers a trap's route from the start, and its last step is the one to blame" {
  var screen = Screen.new("*.@..>.", budget: 1)
  text = screen.press("hc{enter}")
  expect text.contains("A route into the trap: 3 steps.") and text.contains("\n →×3")
  expect not text.contains("Complete.")
  for _ in 0..2 { expect screen.press(" ").contains("ATTAINABLE") }
  expect screen.press(" ").contains(each("HOPELESS", "Spoiled by step 3 (→ took a drop)."))
  expect screen.press("r").contains(each("ATTAINABLE", "step 3 (→ took a drop), which spoiled it"))
}

test "of the equally short routes into a trap, Enter offers the one that --check prints" {
  var screen = Screen.new("@..\n...\n..v\n*.#")
  expect offered_route(screen.press("c{enter}")) == "↓ →×2 ↓"
}

test "straying dismisses a trap's route, as do Esc and an edit, but a refused move doesn't" {
  var screen = Screen.new("*.@..>.")
  expect screen.press("c{enter}lk").contains("A route into the trap: 2 steps.")
  if each(true, false) { screen.press(each("h", escape)) } else { screen.app.load("*.@..>..") }
  expect not screen.wait().contains("route")
}

test "Enter does nothing without a trap" {
  var screen = Screen.new("@.*b")
  expect screen.press("lc{enter}")
    .contains(each("No walk reaches it", "Complete.", "Exit      1 step"))
  screen = Screen.new("@.*")
  expect screen.press("lc{enter}").contains(each("Complete.", "Exit      1 step"))
}

test "what Enter said of one finding goes when another is selected" {
  var screen = Screen.new("b#*@>.")
  expect screen.press("c{down}{enter}").contains("No walk reaches it")
  expect not screen.press(up).contains("No walk reaches it")
}

test "the list has its keys again after the editor or the help" {
  var screen = Screen.new(three_traps)
  screen.press("c{each("e", "?")}{escape}")
  expect screen.press(down).contains("▸ Trap: line 2, column 5, left")
}

test "an incomplete check offers the routes that it has" {
  var screen = Screen.new(".<@aaaaaaaa\n##*", check_budget: 8)
  expect screen.press("c").contains("so there may be more.")
  expect screen.press("{enter} ").contains("HOPELESS")
}

test "the marks stay when the list is closed, and go at an edit" {
  var screen = Screen.new("b#*@>.")
  expect screen.press("c{escape}").contains("b?██**@ >!·")
  screen.app.load("; a comment\nb#*@>.")
  expect screen.wait().contains("b ██**@ >>·")
}

test "selecting a finding brings it into view, until the list is closed" {
  var screen = Screen.new("b#*@\n{"#\n".repeat(30)}{"#".repeat(60)}c")
  expect screen.press("c").contains("b?██**@") and not screen.render().contains("c?")
  expect screen.press(down).contains("██c?") and not screen.render().contains("b?")
  expect screen.press(escape).contains("b?██**@")
}
