// A level's map, and how it's read from text.

pub table Direction | columns: Int | rows: Int | arrow: Str {
  up                | 0            | -1        | "↑"
  down              | 0            | 1         | "↓"
  left              | -1           | 0         | "←"
  right             | 1            | 0         | "→"
}

pub fn Direction.opposite(self) -> Direction {
  match self {
    :up => :down
    :down => :up
    :left => :right
    :right => :left
  }
}

pub data Spot { column: Size, row: Size }

// Returns none past the map's top or left edge.
pub fn Spot.neighbor(self, direction: Direction) -> Spot? {
  spec column = @column + Int(direction == :right) - Int(direction == :left)
  spec row = @row + Int(direction == :down) - Int(direction == :up)
  claim every spot: Spot {
    (result == spot) == (spot.column == column and spot.row == row)
  }

  Spot { column: try Size.of(@column + direction.columns), row: try Size.of(@row + direction.rows) }
}

// A key or a door. A key fits the doors that have its `letter`, which is in lower case for both.
pub data Item { letter: u8, id: u32 }

pub type Circuit = Int where 0 <= it < 3

pub type Tile =
  | outside
  | wall
  | floor
  | exit
  | key(Item)
  | door(Item)
  | switch(Circuit)
  | gate(circuit: Circuit, is_open: Bool)
  | drop(Direction)

pub type Level {
  pub readonly rows: List<List<Tile>>,
  pub readonly start: Spot,
  pub readonly keys: List<Item>,
  pub readonly doors: List<Item>,
  pub readonly has_gates: [Bool; 3],  // for each circuit
}
  claim lists_every_item(@rows, @keys, @doors)
  claim notes_every_gate(@rows, @has_gates)
  claim has_distinct_ids(@rows)
  claim tile_at(@rows, @start) == :floor and is_on_map(@rows, :exit)

pub spec fn tile_at(rows: [List<Tile>], spot: Spot) -> Tile {
  if spot.row < rows.size and spot.column < rows[spot.row].size {
    rows[spot.row][spot.column]
  } else {
    :outside
  }
}

pub spec fn is_on_map(rows: [List<Tile>], tile: Tile) -> Bool {
  any spot: Spot { tile_at(rows, spot) == tile }
}

// Each key and door on the map is listed once, and nothing else is listed.
spec fn lists_every_item(rows: [List<Tile>], keys: [Item], doors: [Item]) -> Bool {
  every item: Item {
    keys.count_of(item) == Int(is_on_map(rows, :key(item)))
      and doors.count_of(item) == Int(is_on_map(rows, :door(item)))
  }
}

spec fn notes_every_gate(rows: [List<Tile>], has_gates: [Bool; 3]) -> Bool {
  every circuit: Circuit {
    has_gates[circuit]
      == (is_on_map(rows, :gate(circuit, true)) or is_on_map(rows, :gate(circuit, false)))
  }
}

pub spec fn Tile.id(self) -> u32? {
  if self is :key(item) | :door(item) { item.id } else { none }
}

spec fn has_distinct_ids(rows: [List<Tile>]) -> Bool {
  every spot: Spot {
    every other: Spot {
      if tile_at(rows, spot).id() is some(id) and other != spot { tile_at(rows, other).id() != id }
    }
  }
}

// Lines and columns count from 1, as a text editor's do.
pub type Mistake =
  | not_a_tile(line: Int, column: Int, symbol: Char)
  | second_start(line: Int, column: Int)
  | no_start
  | no_exit

pub fn Mistake.message(self) -> Text {
  match self {
    :not_a_tile(line, column, symbol) => {
      name = if symbol is '!'..='~' { "{symbol}" } else { "U+{Int(symbol).hex(4).upper_ascii()}" }
      "Line {line}, column {column}: {name} isn't a tile."
    }
    :second_start(line, column) => "Line {line}, column {column}: there's already a start (@)."
    :no_start => "The level needs a start (@)."
    :no_exit => "The level needs an exit (*)."
  }
}

// The legend in README.md.
pub spec fn Tile.is_written_as(self, symbol: Char) -> Bool {
  match self {
    :outside => symbol == ' '
    :wall => symbol == '#'
    :floor => symbol is '.' | '@'
    :exit => symbol == '*'
    :key(key) => symbol is 'a'..='z' and symbol != 'v' and key.letter == Int(symbol)
    :door(door) =>
      symbol is 'A'..='Z' and symbol != 'V' and door.letter == Int(symbol.lower_ascii())
    :switch(circuit) => Int(symbol) == "123"[circuit]
    :gate(circuit, true) => Int(symbol) == "([\{"[circuit]
    :gate(circuit, false) => Int(symbol) == ")]}"[circuit]
    :drop(:up) => symbol == '^'
    :drop(:down) => symbol == 'v'
    :drop(:left) => symbol == '<'
    :drop(:right) => symbol == '>'
  }
}

// `id` is used only if the tile is a key or a door.
pub fn Tile.from_symbol(symbol: Char, id: u32) -> Tile? {
  claim if result is some(tile) { tile.is_written_as(symbol) }
  claim every tile: Tile {
    if tile.is_written_as(symbol) { result is not none }
  }

  byte = try u8.of(Int(symbol))
  match byte {
    ' ' => :outside
    '#' => :wall
    '.' | '@' => :floor
    '*' => :exit
    '^' => :drop(:up)
    'v' => :drop(:down)
    '<' => :drop(:left)
    '>' => :drop(:right)
    'V' => none  // No key could open this door, since v is a drop.
    'a'..='z' => :key(Item { letter: byte, id })
    'A'..='Z' => :door(Item { letter: byte.lower_ascii(), id })
    '1'..='3' => :switch(Int(byte - '1'))
    '(' | ')' => :gate(0, byte == '(')
    '[' | ']' => :gate(1, byte == '[')
    '{' | '}' => :gate(2, byte == '{')
    else => none
  }
}

pub fn source_lines(text: Str) -> List<Str> { text.trim_prefix("\u{feff}").lines() }

pub fn is_comment(line: Str) -> Bool { line.starts_with(";") }

// Where a spot on the map is in the text, whose comments take up lines too.
pub fn spot_in_source(text: Str, spot: Spot) -> Spot {
  var row = spot.row
  for index, line in source_lines(text) {
    if index <= row and is_comment(line) { row += 1 }
  }

  Spot { ..spot, row }
}

// The line that each row of the map is on, counting from 1.
pub fn map_line_numbers(text: Str) -> List<Size> {
  var numbers = List<Size>()
  for index, line in source_lines(text) {
    if not is_comment(line) { numbers.push(index + 1) }
  }

  numbers
}

// There's a row for each line that isn't a comment, with a tile for each of its symbols.
pub spec fn is_map_of(rows: [List<Tile>], lines: [Str]) -> Bool {
  rows.size == map_lines(lines).size
    and every at, line in map_lines(lines) { is_row_of(rows[at], line.chars.remaining()) }
}

pub spec fn map_lines(lines: [Str]) -> [Str] { lines.filter(line => not line.starts_with(";")) }

spec fn is_row_of(row: [Tile], symbols: [Char]) -> Bool {
  row.size == symbols.size and every at, tile in row { tile.is_written_as(symbols[at]) }
}

pub spec fn is_start_in(lines: [Str], spot: Spot) -> Bool {
  map_lines(lines).get(spot.row) is some(line) and line.chars.remaining().get(spot.column) == '@'
}

// The symbol at this line and column, unless it's in a comment. They count from 1.
spec fn map_symbol(lines: [Str], line: Int, column: Int) -> Char? {
  text = try lines.get(line - 1)
  if text.starts_with(";") { none } else { text.chars.remaining().get(column - 1) }
}

spec fn has_symbol(lines: [Str], symbol: Char) -> Bool {
  any line in map_lines(lines) { line.chars.remaining().has(symbol) }
}

pub spec fn Mistake.is_in(self, lines: [Str]) -> Bool {
  match self {
    :not_a_tile(line, column, symbol) => map_symbol(lines, line, column) == symbol
      and every tile: Tile { not tile.is_written_as(symbol) }
    :second_start(line, column) => map_symbol(lines, line, column) == '@'
      and (has_symbol(lines[..line - 1], '@')
        or lines[line - 1].chars.remaining()[..column - 1].has('@'))
    :no_start => not has_symbol(lines, '@')
    :no_exit => not has_symbol(lines, '*')
  }
}

pub fn Level.parse(text: Str) -> Level {
  claim if succeeds {
    is_map_of(result.rows, source_lines(text)) and is_start_in(source_lines(text), result.start)
  }

  // No valid level is refused.
  claim if fails Mistake(mistake) { mistake.is_in(source_lines(text)) }

  lines = source_lines(text)
  var rows = List<List<Tile>>(), keys = List<Item>(), doors = List<Item>()
  var start: Spot? = none, has_gates = [false; 3]
  for index, line in lines {
    invariant is_map_of(rows, lines[..index])
    invariant if start is some(spot) { is_start_in(lines[..index], spot) }
    invariant (start is not none) == has_symbol(lines[..index], '@')
    invariant lists_every_item(rows, keys, doors) and notes_every_gate(rows, has_gates)
    invariant has_distinct_ids(rows) and has_ids_below(rows, keys.size + doors.size)
    invariant if start is some(spot) { tile_at(rows, spot) == :floor }

    prove map_lines(lines[..index + 1])
      == map_lines(lines[..index]) + if is_comment(line) { [] } else { [line] }
    if is_comment(line) { continue }

    proof empty_row_adds_nothing(rows)
    var row = List<Tile>()
    for column, symbol in line.char_list() {
      spec map = rows + [row]

      invariant is_row_of(row, line.chars.remaining()[..column])
      invariant if start is some(spot) { is_start_in(lines[..index + 1], spot) }
      invariant (start is not none)
        == (has_symbol(lines[..index], '@') or line.chars.remaining()[..column].has('@'))
      invariant lists_every_item(map, keys, doors) and notes_every_gate(map, has_gates)
      invariant has_distinct_ids(map) and has_ids_below(map, keys.size + doors.size)

      // A later tile never covers the start.
      invariant if start is some(spot) { tile_at(map, spot) == :floor }

      tile = Tile.from_symbol(symbol, u32(keys.size + doors.size))
        else fail Mistake.not_a_tile(index + 1, column + 1, symbol)
      if tile is :key(key) { keys.push(key) }
      if tile is :door(door) { doors.push(door) }
      if tile is :gate(circuit, _) { has_gates[circuit] = true }
      if symbol == '@' {
        if start is not none { fail Mistake.second_start(index + 1, column + 1) }
        start = Spot { column, row: rows.size }
      }

      proof one_more_tile(rows, row, tile)
      row.push(tile)
    }

    rows.push(row)
  }

  found_start = start else fail Mistake.no_start
  if not rows.any(row => row.has(:exit)) { fail Mistake.no_exit }
  proof row_puts_it_on_map(rows, :exit)
  Level { rows, start: found_start, keys, doors, has_gates }
}

// Everything past the end of a row, or below the last one, is outside.
pub fn Level.tile(self, spot: Spot) -> Tile {
  claim result == tile_at(@rows, spot)

  row = @rows.get(spot.row) else return :outside
  row.get(spot.column) else :outside
}

// Where every tile is, apart from walls and the outside, by row and then by column.
pub fn Level.spots(self) -> List<Spot> {
  claim every spot: Spot {
    result.has(spot) == (tile_at(@rows, spot) is not :wall | :outside)
  }

  var spots = List<Spot>()
  for row, tiles in @rows {
    for column, tile in tiles {
      invariant every spot: Spot {
        spots.has(spot)
          == ((spot.row < row or (spot.row == row and spot.column < column))
            and tile_at(@rows, spot) is not :wall | :outside)
      }

      if tile is not :wall | :outside { spots.push(Spot { column, row }) }
    }
  }

  spots
}

spec fn has_ids_below(rows: [List<Tile>], limit: Int) -> Bool {
  every spot: Spot {
    if tile_at(rows, spot).id() is some(id) { id < limit }
  }
}

proof fn empty_row_adds_nothing(rows: [List<Tile>]) {
  claim every spot: Spot { tile_at(rows + [[]], spot) == tile_at(rows, spot) }
  claim every tile: Tile { is_on_map(rows + [[]], tile) == is_on_map(rows, tile) }
}

proof fn one_more_tile(rows: [List<Tile>], row: [Tile], tile: Tile) {
  require rows.size <= 1 << 48 and row.size <= 1 << 48

  spec before = rows + [row]
  spec after = rows + [row + [tile]]
  spec last = Spot { column: row.size, row: rows.size }
  claim tile_at(before, last) == :outside and tile_at(after, last) == tile
  claim every spot: Spot {
    spot == last or tile_at(after, spot) == tile_at(before, spot)
  }

  claim every other: Tile {
    if other != :outside {
      is_on_map(after, other) == (other == tile or is_on_map(before, other))
    }
  }
}

proof fn row_puts_it_on_map(rows: [List<Tile>], tile: Tile) {
  require rows.size <= 1 << 48 and every row in rows { row.size <= 1 << 48 }
  claim if rows.any(row => row.has(tile)) { is_on_map(rows, tile) }

  if rows.find_where(tiles => tiles.has(tile)) is some(row)
      and rows[row].find(tile) is some(column) {
    prove tile_at(rows, Spot { column, row }) == tile
  }
}
