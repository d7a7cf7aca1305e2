// Replaces an open draft's change, without a moment in which the draft has no room.
part of plan

// Returns the plan as it would be if the draft at this position had been dropped.
pub fn Plan.without_draft(self, at: Int) -> Plan {
  require 0 <= at < @drafts.size

  var others = copy @drafts
  dropped = others.remove(at)
  Plan { ..self, settled: @settled + dropped.removes, drafts: others }
}

// The change is put to a copy of the plan that lacks the draft at this position. If it's granted
// there, it takes that draft's place and number.
pub fn Plan.amend(edit self, at: Int, change: Change) -> Answer {
  require 0 <= at < @drafts.size

  draft = @drafts[at]
  var trial = @without_draft(at)
  answer = trial.propose(draft.planner, change)
  if answer is not :granted(_) { return answer }

  Draft { removes, adds, .. } = trial.drafts[trial.drafts.size - 1]
  @settled = trial.settled
  @drafts[at] = Draft { ..draft, removes, adds, revision: (draft.revision else 0) + 1 }
  :granted(draft.number)
}
