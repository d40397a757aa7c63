// Checks a whole level for traps, and for things that no walk reaches. The work is done a little at
// a time, so that the screen can answer keys meanwhile.
import ./atlas { Atlas, Passage }
import ./judge { Judge }
import ./level { Direction, Level, Spot }
import ./rules { Position }
import ./survey { Budget, Verdict }

pub type Finding = trap(Spot, Direction) | unreached(Spot)

pub fn Finding.spot(self) -> Spot {
  match self {
    :trap(spot, _) | :unreached(spot) => spot
  }
}

pub type Check {
  judge: Judge,
  // There are none until it's finished. The traps come first.
  pub readonly findings: List<Finding> = [],
  // For each trap, a passage that springs it.
  springs: List<Passage> = [],
}

pub fn Check.new(take level: Frozen<Level>, budget: Budget) -> Check {
  Check { judge: Judge.new(level, budget) }
}

pub fn Check.level(self) -> read Level { @judge.atlas.level() }

pub fn Check.explored(self) -> Size { @judge.atlas.explored }

pub fn Check.is_finished(self) -> Bool { @judge.is_finished() }

// It finished within its budget.
pub fn Check.is_complete(self) -> Bool { @is_finished() and @judge.atlas.is_complete() }

// Looks at about `effort` doorways.
pub fn Check.advance(edit self, effort: Size) {
  if @is_finished() { return }
  @judge.advance(effort)
  if not @judge.is_finished() { return }

  @springs = find_springs(@judge)
  @findings = @springs.map(passage => trap_at(@judge.atlas, passage))
  if @judge.atlas.is_complete() { @findings.append(find_unreached(@judge.atlas)) }
}

// For each doorway in turn, the first passage through it from an attainable region to a hopeless
// one.
fn find_springs(judge: Judge) -> List<Passage> {
  var firsts = List<Passage?>.filled(judge.atlas.plan.doorways.size, none)
  for to, verdict in judge.verdicts {
    if verdict != :hopeless { continue }
    for passage in judge.atlas.entrances[to] {
      if firsts[passage.doorway] is none and judge.verdicts[passage.from] == :attainable {
        firsts[passage.doorway] = passage
      }
    }
  }

  firsts.filter_map(first => first)
}

fn trap_at(atlas: Atlas, passage: Passage) -> Finding {
  doorway = atlas.plan.doorways[passage.doorway]
  :trap(doorway.to, doorway.move)
}

fn find_unreached(atlas: Atlas) -> List<Finding> {
  var findings = List<Finding>()
  for spot in atlas.level().spots() {
    if atlas.level().tile(spot) is :key(_) | :door(_) | :switch(_) | :exit
        and not atlas.is_reached[atlas.plan.room_numbers[spot]] {
      findings.push(:unreached(spot))
    }
  }

  findings
}

// The verdict on any position that a walk can reach.
pub fn Check.verdict_on(self, position: Position) -> Verdict {
  require @is_finished()

  @judge.verdict_on(position)
}

pub fn Check.start_verdict(self) -> Verdict {
  require @is_finished()

  @judge.verdicts[0]
}

// A route from the start into the finding that has this number, or none unless that's a trap.
pub fn Check.route_into(self, number: Size) -> List<Direction>? {
  passage = try @springs.get(number)
  doorway = @judge.atlas.plan.doorways[passage.doorway]
  @judge.atlas.route_to(passage.from, doorway.from) + [doorway.move]
}
