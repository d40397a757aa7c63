import random
import ./helpers { moves, position_after }
import ./model { Game, random_level }

// What prevents the last of these moves.
fn last_obstacle(text: Str, arrows: Str) -> Obstacle? {
  level = Level.parse(text)
  var route = moves(arrows)
  last = route.pop() else panic("no moves")
  obstacle(level, position_after(level, route), last)
}

test "walls, blanks and the edges of the map stop the player" {
  expect last_obstacle("@#*\n .", each(">", "v", "<", "^")) == :wall
}

test "a door takes one key of its own letter, and stays open" {
  expect last_obstacle("@bA*", ">>") == :locked_door('a')
  expect last_obstacle("@aA*", ">>") is none
  expect last_obstacle("@aAA*", ">>>") == :locked_door('a')
  expect last_obstacle("@aaAA*", ">>>>") is none
  expect last_obstacle("@aA*", ">><>") is none
}

test "a key can't be picked up twice" {
  expect last_obstacle("@aAA*", "><>>>") == :locked_door('a')
}

test "a level can have more keys and doors than a word has bits" {
  text = "@{"a".repeat(100)}{"A".repeat(101)}*"
  expect last_obstacle(text, ">".repeat(200)) is none
  expect last_obstacle(text, ">".repeat(201)) == :locked_door('a')
}

test "the order that keys are taken in makes no difference to the position" {
  // The last two keys have their bits in different words.
  level = Level.parse("{"a".repeat(63)}*\nb@c")
  expect position_after(level, moves("<>><")) == position_after(level, moves("><<>"))
}

test "each step onto a switch flips the gates of its circuit" {
  expect last_obstacle("@)*", ">") == :closed_gate
  expect last_obstacle("@1)*", ">>") is none
  expect last_obstacle("@1(*", ">>") == :closed_gate
  expect last_obstacle("@1]*", ">>") == :closed_gate
  expect last_obstacle("@1)*", "><>>") == :closed_gate
}

test "a drop is entered and left only along its arrow" {
  expect last_obstacle("@>.*\n...", ">>") is none
  expect last_obstacle("@>.*\n...", each("><", ">v", ">><", "v>^")) == :one_way
}

test "the walk ends at the exit" { expect last_obstacle("@*.", ">>") == :finished }

test "a random walk goes as it does in the plain model" (seed: u64) {
  text = random_level(seed)
  level = Level.parse(text)
  var position = Position.start(level), game = Game.new(text), rng = random.new(seed)
  for _ in 0..100 {
    move = Direction.all[rng.below(4)]
    expect (step(level, position, move) is none) == (game.after(move) is none)

    position = step(level, position, move) else continue
    game = game.after(move) else panic("the model refused the move")
    expect position.spot.column == game.column and position.spot.row == game.row
    for letter in "ab".bytes {
      expect position.keys_held(level, letter) == game.pocket.count(key => key == letter)
    }
  }
}
