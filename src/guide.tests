// The routes that d and x offer on the screen, within the walking budget.
import ./helpers { moves_in }
import ./keyboard { escape }
import ./model { Game, random_level }
import ./screen { Screen, offered_route }

test "d shows the route into a dead end, and Space follows it to its end" {
  var screen = Screen.new("..<..@*")
  expect screen.press("d")
    .contains(each("Shortest route to a dead end: 3 steps.", "\n ←×3", "· · <◆← ← @ **"))
  expect screen.press(" h").contains(each("ATTAINABLE", "dead end: 1 step."))
  expect screen.press("   ").contains(each("HOPELESS", "Spoiled by step 3", "· · @<· · · **"))
}

test "a route's marks stop where it crosses itself, and more appear as she follows it" {
  var screen = Screen.new("a.@A*")
  text = screen.press("x")
  expect offered_route(text) == "←×2 →×4" and text.contains("a→← @ A **")
  expect screen.press("  ").contains("@ → → A→*◆")
}

test "straying from a route plans a new one, and Esc dismisses it" {
  var screen = Screen.new("<.@.*")
  expect screen.press("x").contains("Shortest route to the exit: 2 steps.")
  expect screen.press("h").contains("Shortest route to the exit: 3 steps.")
  expect not screen.press(escape).contains("route")
  expect screen.press("xh").contains("No route reaches the exit. Spoiled by step 2")
}

test "the guide tells a level with no dead end from one that's too large to be sure of" {
  var screen = Screen.new("*@...", budget: 4)
  expect screen.press("d").contains("The budget ran out before a route to a dead end was found.")
  expect screen.press("+d").contains("There's no dead end.")

  screen = Screen.new("####*\n##<.@>..........", budget: 8)
  expect screen.press("d").contains("2 steps, maybe not the shortest")
}

test "the guide tells an exit that's out of reach from one that lies past the budget" {
  var screen = Screen.new("@....#*", budget: 4)
  expect screen.press("x").contains(
    each("The budget ran out before a route to the exit", "Exit      not found in budget")
  )
  expect screen.press("+x").contains("No route reaches the exit.")

  // The lamp remembers what the smaller budget can't show.
  expect screen.press("--x").contains(each("No route reaches the exit.", "Exit      out of reach"))
  screen = Screen.new("@....*", budget: 8)
  screen.wait()
  expect screen.press("-x")
    .contains(each("ATTAINABLE", "The budget ran out before a route to the exit"))
}

test "the arrows on the screen replay in the plain model, key for key" (seed: u64) {
  text = random_level(seed)
  var screen = Screen.new(text)
  for key in ["d", "x"] {
    route = moves_in(offered_route(screen.press(key)))
    if route.is_empty() { continue }

    game = Game.new(text).after_route(route) else panic("the route has an illegal move")
    expect game.distance_to_exit() == if key == "x" { 0 } else { none }
  }
}
