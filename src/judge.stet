// Gives a verdict on each region of an atlas, a little at a time. Hope spreads backward from the
// exits and from the regions that were cut short, and those that it never reaches are hopeless.
import ./atlas { Atlas }
import ./dead_ends { hope }
import ./level { Level }
import ./rules { Position, is_at_exit }
import ./survey { Budget, Verdict }

pub type Judge {
  pub readonly atlas: Atlas,
  // There are none until the atlas is finished, and they mean nothing until the judge is.
  pub readonly verdicts: List<Verdict> = [],
  // The regions whose hope is still to be passed back through their entrances.
  pending: List<Size> = [],
}

pub fn Judge.new(take level: Frozen<Level>, budget: Budget) -> Judge {
  Judge { atlas: Atlas.new(level, budget) }
}

pub fn Judge.is_finished(self) -> Bool { not @verdicts.is_empty() and @pending.is_empty() }

// Looks at about `effort` doorways.
pub fn Judge.advance(edit self, effort: Size) {
  if @verdicts.is_empty() {
    @atlas.advance(effort)
    if not @atlas.is_finished() { return }
    @verdicts = List.filled_by(@atlas.homes.size, at => own_verdict(@atlas, at))
    @pending = List.filled_by(@verdicts.size, at => at)
  }

  var spent = 0
  while spent < effort and not @pending.is_empty() { spent += @spread_next() }
}

// Returns the effort that it took.
fn Judge.spread_next(edit self) -> Int {
  require not @pending.is_empty()

  to = @pending.remove(@pending.size - 1)
  verdict = @verdicts[to]
  for passage in @atlas.entrances[to] {
    if hope(@verdicts[passage.from]) < hope(verdict) {
      @verdicts[passage.from] = verdict
      @pending.push(passage.from)
    }
  }

  1 + @atlas.entrances[to].size
}

// The verdict on a region, leaving aside where its passages lead.
fn own_verdict(atlas: Atlas, at: Size) -> Verdict {
  if is_at_exit(atlas.level(), atlas.homes.key_at(at)) { return :attainable }
  if atlas.cut_short.has(at) { :unknown } else { :hopeless }
}

// The verdict on any position that a walk can reach.
pub fn Judge.verdict_on(self, position: Position) -> Verdict {
  require @is_finished()

  @verdicts[@atlas.locate(position) else return :unknown]
}
