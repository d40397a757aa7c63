// The walk through the level as it now is, or what's kept of it while there's no level.
import ./budget { Budget }
import ./level { Direction, Level }
import ./rules { step }
import ./walk { Walk }

// All that's kept of a walk when the level changes. It has no room for a verdict or a route.
pub data Bookmark { moves: List<Direction>, budget: Budget }

pub type Stage = walking(Walk) | no_level(problem: Text, Bookmark)

// It has the bookmark's budget, and its moves up to the first that isn't legal any more. While
// there's no level, it keeps them all.
pub spec fn Stage.resumes(self, bookmark: Bookmark) -> Bool {
  match self {
    :walking(walk) => walk.budget() == bookmark.budget
      and walk.moves.is_prefix_of(bookmark.moves)
      and if bookmark.moves.get(walk.moves.size) is some(next) {
        step(walk.level.value, walk.position(), next) is none
      }
    :no_level(_, kept) => kept == bookmark
  }
}

pub spec fn Stage.budget(self) -> Budget {
  match self {
    :walking(walk) => walk.budget()
    :no_level(_, bookmark) => bookmark.budget
  }
}

pub fn level_in(text: Str) -> Level? {
  Level.parse(text) catch _ { none }
}

// Retraces the bookmark's moves for as long as they're legal in this level.
pub fn Stage.new(source: Str, bookmark: Bookmark) -> Stage {
  claim (result is :walking(_)) == (level_in(source) is not none)
  claim if result is :walking(walk) { level_in(source) == walk.level.value and walk.is_unjudged() }
  claim result.resumes(bookmark)

  level = Level.parse(source) catch mistake { return :no_level(mistake.message(), bookmark) }
  var walk = Walk.new(level, bookmark.budget)
  for done, move in bookmark.moves {
    invariant walk.moves == bookmark.moves[..done]

    if not walk.go(move) { break }
  }

  :walking(walk)
}

pub fn Stage.bookmark(self) -> Bookmark {
  claim @resumes(result) and if self is :walking(walk) { result.moves == walk.moves }

  match self {
    :walking(walk) => Bookmark { moves: copy walk.moves, budget: walk.budget() }
    :no_level(_, bookmark) => bookmark
  }
}
