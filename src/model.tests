// A slow, plain model of the game, which shares no logic with the program. It plays on the level's
// text, rubbing out keys and doors and rewriting gates.
import random
import ./level { Direction }

pub data Game { rows: List<List<u8>>, column: Int, row: Int, pocket: List<u8> = [] }

pub fn Game.new(text: Str) -> Game {
  rows = text.lines().map(line => copy line.bytes)
  row = rows.find_where(line => line.has('@')) else panic("no start")
  column = rows[row].find('@') else panic("no start")
  Game { rows, column, row }
}

fn Game.underfoot(self) -> u8 { @rows.get(@row)?.get(@column) else '#' }

pub fn Game.is_won(self) -> Bool { @underfoot() == '*' }

fn Game.swap_symbols(edit self, open: u8, closed: u8) {
  for edit line in @rows {
    for edit symbol in line {
      if symbol == open { symbol = closed } else if symbol == closed { symbol = open }
    }
  }
}

pub fn Game.after(self, move: Direction) -> Game? {
  var next = copy self, arrow = u8(0)
  match move {
    :up => (next.row, arrow) = (@row - 1, '^')
    :down => (next.row, arrow) = (@row + 1, 'v')
    :left => (next.column, arrow) = (@column - 1, '<')
    :right => (next.column, arrow) = (@column + 1, '>')
  }

  symbol = next.underfoot()
  if @is_won() or "# )]}".has(symbol) { return none }
  if [@underfoot(), symbol].any(crossed => "^v<>".has(crossed) and crossed != arrow) { return none }

  if symbol == '1' { next.swap_symbols('(', ')') }
  if symbol == '2' { next.swap_symbols('[', ']') }
  if symbol == '3' { next.swap_symbols('{', '}') }
  if symbol.is_letter() and symbol != 'v' {
    if symbol is 'a'..='z' {
      next.pocket.push(symbol)
      next.pocket.sort()
    } else {
      _ = next.pocket.remove(try next.pocket.find(symbol.lower_ascii()))
    }

    next.rows[next.row][next.column] = '.'
  }

  next
}

// A level of five by four tiles, which is crowded enough to have dead ends.
pub fn random_level(seed: u64) -> Text {
  symbols = "..................### aaAAbB112()[]3\{}^v<>^v<>"
  var rng = random.new(seed)
  var cells = List.filled_by(18, _ => symbols[rng.below(symbols.size)])
  cells.extend("@*")
  rng.shuffle(edit cells)
  cells.chunks(5).map(row => row.utf8_lossy()).join("\n")
}

// Every game that can follow from this one, with the fewest moves that reach it.
pub fn Game.continuations(self) -> List<(Game, Int)> {
  var found: List<(Game, Int)> = [(self, 0)], at = 0
  while at < found.size {
    (game, distance) = found[at]
    for next in Direction.all.filter_map(move => game.after(move)) {
      if not found.any(((other, _)) => other == next) { found.push((next, distance + 1)) }
    }

    at += 1
  }

  found
}

pub fn Game.distance_to_exit(self) -> Int? {
  @continuations().filter(((game, _)) => game.is_won()).map(((_, distance)) => distance).min()
}

pub fn Game.after_route(self, route: [Direction]) -> Game? {
  var game = copy self
  for move in route { game = try game.after(move) }
  game
}

// The games that she can get to by moves that change no tile.
fn Game.strolls(self) -> List<Game> {
  var found: List<Game> = [self], at = 0
  while at < found.size {
    for next in Direction.all.filter_map(move => found[at].after(move)) {
      if next.rows == @rows { found.push_unique(next) }
    }

    at += 1
  }

  found
}

pub fn Game.region(self) -> List<Game> { @strolls().filter(game => game.strolls().has(self)) }

// The continuations from which she can still win.
pub fn Game.winnable_continuations(self) -> Set<Game> {
  games = @continuations().map(((game, _)) => game)
  var winnable = Set.of(games.filter(game => game.is_won())), known = 0
  while known < winnable.size {
    known = winnable.size
    for game in reverse games {
      if Direction.all.any(move => game.after(move) is some(next) and winnable.has(next)) {
        winnable.add(game)
      }
    }
  }

  winnable
}

// Where a route ends, if it's legal, repeats no game, and spoils the level with its last step.
pub fn Game.spoiled_by(self, route: [Direction]) -> Game? {
  var games: List<Game> = [self]
  for move in route {
    next = try games[games.size - 1].after(move)
    if games.has(next) { return none }
    games.push(next)
  }

  [.., before, end] = games else return none
  if before.distance_to_exit() is not none and end.distance_to_exit() is none { end } else { none }
}
