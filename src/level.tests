fn mistake_in(text: Str) -> Text {
  _ = Level.parse(text) catch mistake { return mistake.message() }
  "none"
}

test "each symbol is read as its tile" {
  level = Level.parse("#@. *\naAb\n1(]3}\n^v<>")
  expect level.start == Spot { column: 1, row: 0 }
  expect level.rows[0] == [:wall, :floor, :floor, :outside, :exit]
  expect level.keys == [Item { letter: 'a', id: 0 }, Item { letter: 'b', id: 2 }]
  expect level.doors == [Item { letter: 'a', id: 1 }]
  expect level.rows[1] == [:key(level.keys[0]), :door(level.doors[0]), :key(level.keys[1])]
  expect level.rows[2] == [:switch(0), :gate(0, true), :gate(1, false), :switch(2), :gate(2, false)]
  expect level.rows[3] == [:drop(:up), :drop(:down), :drop(:left), :drop(:right)]
}

test "a circuit has gates whether they're open or closed, and a switch isn't one" {
  expect Level.parse("@*(2}").has_gates == [true, false, true]
}

test "comments, CR LF and a byte-order mark aren't part of the map" {
  expect Level.parse("\u{feff}; Café @ *\r\n@.\r\n; more\r\n.*\r\n") == Level.parse("@.\n.*")
}

test "past a short row or the last row is outside" {
  level = Level.parse("@\n..*")
  expect level.tile(Spot { column: 1, row: 0 }) == :outside
  expect level.tile(Spot { column: 0, row: 2 }) == :outside
  expect level.tile(Spot { column: 2, row: 1 }) == :exit
}

test "a mistake says where it is in the file" {
  expect mistake_in("; title\n@.?*") == "Line 2, column 3: ? isn't a tile."
  expect mistake_in("@\t*") == "Line 1, column 2: U+0009 isn't a tile."
  expect mistake_in("@█*") == "Line 1, column 2: U+2588 isn't a tile."
  expect mistake_in("@V*") == "Line 1, column 2: V isn't a tile."
  expect mistake_in("@*\n.@") == "Line 2, column 2: there's already a start (@)."
  expect mistake_in("") == "The level needs a start (@)."
  expect mistake_in("@.") == "The level needs an exit (*)."
}

test "any text around a start and an exit is refused, or keeps them" (before: Text, after: Text) {
  level = Level.parse("{before}@*{after}") catch _ { return }
  expect level.tile(level.start) == :floor
  expect level.start.neighbor(:right) is some(next) and level.tile(next) == :exit
}

test "a spot is found in the text, past any comments" {
  expect spot_in_source(";\n@.\n;\n;\n.*\n;", Spot { column: 1, row: 1 })
    == Spot { column: 1, row: 4 }
}
