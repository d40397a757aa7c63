// A designer's session in the plain model.
import ./level { Direction }
import ./model { Game }

pub data Playtest { text: Text, budget: Int, moves: List<Direction> = [] }

pub fn Playtest.game(self) -> Game {
  Game.new(@text).after_route(@moves) else panic("the walk isn't legal")
}

fn Playtest.drop_illegal_moves(edit self) {
  while Game.new(@text).after_route(@moves) is none { _ = @moves.pop() }
}

pub fn Playtest.press(edit self, key: u8) {
  match key {
    'h' => @moves.push(:left)
    'j' => @moves.push(:down)
    'k' => @moves.push(:up)
    'l' => @moves.push(:right)
    'u' => _ = @moves.pop()
    '+' => @budget *= 2
    '-' => @budget -= @budget / 2
    else => {}
  }

  @drop_illegal_moves()
}

// The start, the exit and the ends of the lines are left alone.
pub fn Playtest.overwrite(edit self, at: Size, symbol: u8) {
  if "@*\n".has(@text[at]) { return }
  @text = "{@text[..at]}{Char(symbol)}{@text[at + 1..]}"
  @drop_illegal_moves()
}
