// The route to the exit that a complete check offers on the screen, past the walking budget.
import random
import ./budget { Budget }
import ./helpers { moves_in }
import ./keyboard { escape }
import ./model { Game, random_level }
import ./playtest { Playtest }
import ./screen { Screen, offered_route }

// The check is complete and its list is closed.
fn checked_screen(source: Str, budget: Budget = 1) -> Screen {
  var screen = Screen.new(source, budget, check_budget: 10_000)
  screen.press("c")
  screen.wait()
  screen.press(escape)
  screen
}

test "after a complete check, x offers a route past the walking budget, and Space follows it" {
  var screen = checked_screen("@....*")
  expect screen.render().contains("Exit      within 5 steps")
  text = screen.press("x")
  expect offered_route(text) == "→×5" and text.contains("@ → → → → *◆")
  expect text.contains("A route to the exit: 5 steps, maybe not the shortest.")
  for steps in reverse 1..5 {
    expect screen.press(" ").contains("Exit      within {steps} step")
  }

  expect screen.press(" ").contains(each("You reached the exit in 5 steps.", "Exit      here"))
}

test "straying from the check's route plans a new one, and Esc dismisses it" {
  var screen = checked_screen("@....*")
  expect offered_route(screen.press("x  h")) == "→×4"
  expect not screen.press(escape).contains("route")
  expect screen.render().contains("Exit      within 4 steps")
}

test "the check's route takes the place of the message that the budget ran out" {
  var screen = Screen.new("@....*", budget: 1)
  expect screen.press("x").contains("The budget ran out before a route to the exit")
  expect offered_route(screen.press("c")) == "→×5"
  expect offered_route(screen.press(" {escape}")) == "→×4"
}

test "a check offers no route that she has stopped asking for" {
  var screen = Screen.new("@....*", budget: 1)
  expect not screen.press("x{each("l", escape)}c").contains("route to")
}

test "a check that finds her hopeless tells x so" {
  var screen = Screen.new("@...#*", budget: 1)
  expect screen.press("xc").contains("No route reaches the exit.")
}

test "the check's route fetches a key, and the dead end stays beyond the budget" {
  var screen = checked_screen("*A.@aA.")
  expect offered_route(screen.press("x")) == "→ ←×4"
  expect screen.press("d").contains(
    each("The budget ran out before a route to a dead end", "Dead end  not found in budget")
  )
}

test "the check has no route from a hopeless position, and has one after a rewind" {
  var screen = checked_screen("*A.@aA.")
  expect screen.press("ll").contains(each("HOPELESS", "Exit      out of reach"))
  expect screen.press("x").contains("No route reaches the exit.")
  expect offered_route(screen.press("rx")) == "←×4"
}

test "the check's route flips a switch, and goes through its gate" {
  var screen = checked_screen("*)@1")
  expect offered_route(screen.press("x")) == "→ ←×3"
}

test "of the equally short ways across a room, the check's route always takes the same one" {
  var screen = checked_screen("@..\n...\n..a\n##A\n##*")
  expect offered_route(screen.press("x")) == "→ ↓×2 → ↓×2"
}

test "an incomplete check offers no route to the exit, even if it has found one" {
  (source, check_budget, start) =
    each(("@a.A*", 1, "Exit: unknown"), ("*.@aaaa", 4, "Exit: attainable"))
  var screen = Screen.new(source, budget: 1, check_budget: check_budget)
  expect screen.press("c").contains(each(start, "so there may be more."))
  expect screen.press(escape).contains(each("UNKNOWN", "Exit      not found in budget"))
  expect screen.press("{each("", "l")}x").contains("The budget ran out before a route to the exit")
}

test "a walking budget that finds the exit still gives the shortest route" {
  var screen = checked_screen("@a.*\n...")
  expect offered_route(screen.press("x")) == "↓ →×2 ↑ →"
  expect screen.press("+++++x")
    .contains(each("Shortest route to the exit: 3 steps.", "Exit      3 steps"))
}

test "the check's route stays as she follows it, until x asks for the shorter one that's in reach" {
  var screen = checked_screen("@....a.*\n####...", budget: 15)
  expect offered_route(screen.press("x")) == "→×4 ↓ →×2 ↑ →"
  expect screen.press("    ").contains(each("A route to the exit: 5 steps", "Exit      3 steps"))
  expect screen.press("x").contains("Shortest route to the exit: 3 steps.")
}

test "an edit discards the check's route" {
  var screen = checked_screen("@....*")
  screen.press("x")
  screen.app.load("@.....*")
  expect screen.wait().contains("Exit      not found in budget")
  expect screen.press("x").contains("The budget ran out before a route to the exit")
}

test "after a complete check, x and the exit's distance agree with the plain model" (seed: u64) {
  var next = seed, rng = random.new(seed)
  while Game.new(random_level(next)).distance_to_exit() is none { next = next +% 1 }

  keys = "hjklhjklhjklu+-"
  var playtest = Playtest { text: random_level(next), budget: 2 }
  var screen = checked_screen(playtest.text, playtest.budget)
  var unchecked = Screen.new(playtest.text, playtest.budget)
  for _ in 0..12 {
    key = keys[rng.below(keys.size)]
    playtest.press(key)
    before = unchecked.press("{Char(key)}x")
    unasked = screen.press("{escape}{Char(key)}")
    asked = screen.press("x")
    if playtest.game().distance_to_exit() is none {
      expect asked.contains("No route reaches the exit.")
        and unasked.contains("Exit      out of reach")
      continue
    }

    route = moves_in(offered_route(asked))
    expect playtest.game().after_route(route)?.is_won() == true

    if before.contains("Exit      not found in budget") {
      expect unasked.contains("Exit      within {route.size} step")
    } else {
      expect offered_route(asked) == offered_route(before)
      expect unasked.contains(
        "Exit      {if route.is_empty() { "here" } else { "{route.size} step" }}"
      )
    }
  }
}
