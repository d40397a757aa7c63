// What the designer can do on a walk, and what she's told in reply.
import ./guide { Goal }
import ./level { Direction }
import ./rules { obstacle }
import ./walk { Walk }
import ./wording

pub type WalkAction =
  | go(Direction)
  | undo
  | rewind
  | restart
  | lead_to(Goal)
  | follow_guide
  | dismiss_guide

// Returns a notice, if there's something to say.
pub fn WalkAction.perform(self, edit walk: Walk) -> Text? {
  claim walk.level == old walk.level and walk.budget() == (old walk).budget()

  // A route is followed key for key, and what's left of it stays on show.
  claim if self is :follow_guide and (old walk.guide).route().first() is some(move) {
    walk.moves == old walk.moves + [move] and walk.guide.route() == (old walk.guide).route()[1..]
  }

  match self {
    :go(move) => {
      if obstacle(walk.level.value, walk.position(), move) is some(reason) {
        return wording.obstacle(reason)
      }

      walk.go(move)
    }
    :undo => if walk.moves.size > 0 { walk.go_back_to(walk.moves.size - 1) }
    :rewind => {
      notice = wording.rewind(walk)
      walk.rewind()
      return notice
    }
    :restart => walk.go_back_to(0)
    :lead_to(goal) => walk.lead_to(goal)
    :follow_guide => if walk.guide.route().first() is some(move) { walk.go(move) }
    :dismiss_guide => walk.dismiss_guide()
  }

  none
}
