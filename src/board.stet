// Draws a level's map. A tile is two columns wide, so that it looks square, and shows the symbol
// that it's written with.
import extra/tui { Color, Frame, Run, Style }
import ./check { Finding }
import ./level { Direction, Level, Spot, Tile }
import ./rules { Position }

const tile_width = 2
const key_colors: [Color; 5] = [:yellow, :magenta, :numbered(79), :numbered(208), :numbered(147)]
const circuit_colors: [Color; 3] = [:numbered(39), :numbered(211), :numbered(150)]
pub const route_style = Style { color: :cyan, bold: true }

pub fn key_style(letter: u8) -> Style {
  Style { color: key_colors[(Int(letter) - 'a').floor_mod(key_colors.size)], bold: true }
}

// Doors and closed gates are solid, like walls, which shows even without color.
pub fn picture(tile: Tile) -> Run {
  match tile {
    :outside => Run { text: "  " }
    :wall => Run { text: "██", style: Style { color: :numbered(242) } }
    :floor => Run { text: "· ", style: Style { dim: true } }
    :exit => Run { text: "**", style: Style { color: :green, bold: true } }
    :key(key) => Run { text: "{Char(key.letter)} ", style: key_style(key.letter) }
    :door(door) => Run {
      text: "{Char(door.letter.upper_ascii())} ",
      style: Style { ..key_style(door.letter), reverse: true },
    }
    :switch(circuit) => Run {
      text: "{circuit + 1} ",
      style: Style { color: circuit_colors[circuit], bold: true },
    }
    :gate(circuit, is_open) => Run {
      text: if is_open { ["( ", "[ ", "\{ "][circuit] } else { ["))", "]]", "}}"][circuit] },
      style: Style { color: circuit_colors[circuit], reverse: not is_open },
    }
    :drop(way) => Run { text: ["^^", "vv", "<<", ">>"][Int(way)], style: Style { bold: true } }
  }
}

// The part of a map that's on the screen. This is where the map's top left corner falls in a frame.
pub type Camera { column: Int, row: Int }

// Centers a map of `size` tiles, or scrolls it to keep `focus` in view if it doesn't fit.
pub fn Camera.new(frame: Frame, size: (Size, Size), focus: Spot) -> Camera {
  Camera {
    column: tile_width * offset(frame.columns / tile_width, size.0, focus.column),
    row: offset(frame.rows, size.1, focus.row),
  }
}

fn offset(room: Size, size: Size, focus: Size) -> Int {
  claim if room > 0 and focus < size { 0 <= result + focus < room }

  if size <= room { (room - size) / 2 } else { (room / 2 - focus).clamp(room - size, 0) }
}

pub fn Camera.cell(self, spot: Spot) -> (Int, Int) {
  (@column + tile_width * spot.column, @row + spot.row)
}

pub fn Camera.put(self, edit frame: Frame, spot: Spot, run: Run) {
  (column, row) = @cell(spot)
  frame.put(column, row, run.text, run.style)
}

// Draws only what's in view, so a large level costs no more than a small one.
pub fn Camera.fill(self, edit frame: Frame, picture_at: fn(Spot) -> Run) {
  for row in max(-@row, 0)..frame.rows - @row {
    for column in max(-@column / tile_width, 0)..(frame.columns - @column) / tile_width {
      spot = Spot { column, row }
      @put(edit frame, spot, picture_at(spot))
    }
  }
}

// The view follows the selected finding if there is one, and otherwise the player.
pub fn draw(
  edit frame: Frame,
  level: Level,
  position: Position,
  player_color: Color,
  route: [Direction] = [],
  findings: [Finding] = [],
  selected: Finding? = none,
) {
  width = level.rows.map(row => row.size).max() else 0
  camera = Camera.new(frame, (width, level.rows.size), selected?.spot() else position.spot)
  camera.fill(edit frame, spot => picture(position.tile(level, spot)))
  for finding in findings {
    draw_finding(edit frame, camera, finding, is_selected: false)
  }

  draw_route(edit frame, camera, level, position, route)

  // The player covers half of a tile, so the other half shows what she's standing on.
  underfoot = picture(position.tile(level, position.spot))
  camera.put(edit frame, position.spot, Run {
    ..underfoot,
    text: " {underfoot.text.first_bytes(1)}",
  })

  camera.put(edit frame, position.spot, Run {
    text: "@",
    style: Style { color: player_color, bold: true, reverse: true },
  })

  if selected is some(finding) { draw_finding(edit frame, camera, finding, is_selected: true) }
}

// The mark goes beside the tile's symbol.
fn draw_finding(edit frame: Frame, camera: Camera, finding: Finding, is_selected: Bool) {
  (mark, color): (Str, Color) = match finding {
    :trap(_, _) => ("!", :red)
    :unreached(_) => ("?", :yellow)
  }

  (column, row) = camera.cell(finding.spot())
  frame.put(column + 1, row, mark, Style { color, bold: true, reverse: is_selected })
}

// Marks each tile with the way to leave it. The marks stop where the route first crosses itself,
// since they'd be ambiguous from there on.
fn draw_route(edit frame: Frame, camera: Camera, level: Level, from: Position, route: [Direction]) {
  var spot = from.spot, visited = Set.of([spot])
  for index, move in route {
    spot = spot.neighbor(move) else panic("a suggested route stays on the map")
    if not visited.add(spot) { return }

    // The mark goes beside the symbol of a tile that has one.
    (column, row) = camera.cell(spot)
    shift = if from.tile(level, spot) == :floor { 0 } else { 1 }
    frame.put(column + shift, row, route.get(index + 1)?.arrow else "◆", route_style)
  }
}
