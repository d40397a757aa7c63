// Shorthand for the tests of several modules.
import ./atlas { Atlas }
import ./budget { Budget }
import ./level { Direction, Level }
import ./rules { Position, step }
import ./survey { Survey }

// Reads moves that are written like drops, as in ">>v<".
pub fn moves(arrows: Str) -> List<Direction> {
  arrows.bytes.map(arrow => Direction.all["^v<>".find(arrow) else panic("not an arrow")])
}

// Reads a route as the program writes it, as in "→×3 ↓".
pub fn moves_in(line: Str) -> List<Direction> {
  line.words().list().flat_map(word => {
    (arrow, times) = word.cut_text("×")
    move = Direction.all.first_where(way => way.arrow == arrow) else panic("not an arrow")
    List.filled((times else "1").to_int() else panic("not a count"), move)
  })
}

pub fn position_after(level: Level, route: [Direction]) -> Position {
  var position = Position.start(level)
  for move in route {
    position = step(level, position, move) else panic("an illegal move")
  }

  position
}

pub fn finished_survey(text: Str, budget: Budget = 10_000) -> Survey {
  level = Level.parse(text)
  var survey = Survey.new(Frozen.of(level), Position.start(level), budget)
  while not survey.is_finished() { survey.advance(7) }
  survey
}

pub fn finished_atlas(text: Str, budget: Budget = 10_000) -> Atlas {
  var atlas = Atlas.new(Frozen.of(Level.parse(text)), budget)
  while not atlas.is_finished() { atlas.advance(7) }
  atlas
}
