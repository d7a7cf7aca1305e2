// Replaces an open draft's change, without a moment in which the draft has no room.
part of plan

// Returns the plan as it would be if the draft at this position had been dropped.
pub fn Plan.without_draft(self, at: Int) -> Plan {
  require 0 <= at < @drafts.size

  claim result.limits == @limits and result.granted == @granted
  claim result.drafts == @drafts.without(at) and result.settled == @settled + @drafts[at].removes

  var others = copy @drafts
  dropped = others.remove(at)
  Plan { ..self, settled: @settled + dropped.removes, drafts: others }
}

// It's the answer that a new draft would get if this one weren't open, but a grant has its number.
pub spec fn Plan.answer_to_amendment(self, at: Int, change: Change) -> Answer {
  require 0 <= at < @drafts.size

  answer = @without_draft(at).answer_to(change)
  if answer is :granted(_) { :granted(@drafts[at].number) } else { answer }
}

// Says whether `after` is the same draft, amended once more to make just this change.
pub spec fn is_amended(before: Draft, after: Draft, settled: [Container], change: Change) -> Bool {
  after.number == before.number
    and after.planner == before.planner
    and (after.times_amended else 0) == (before.times_amended else 0) + 1
    and after.removes
      == (settled + before.removes).filter(container => change.removes.has(container.id))
    and after.adds == change.adds
}

// The change is put to a copy of the plan that lacks the draft at this position. If it's granted
// there, it takes that draft's place and number.
pub fn Plan.amend(edit self, at: Int, change: Change) -> Answer {
  require 0 <= at < @drafts.size

  claim result == (old self).answer_to_amendment(at, change)
  claim if result is not :granted(_) { self == old self }
  claim @limits == old @limits and @granted == old @granted

  // The draft stays open in its place, and the others are left alone.
  claim @drafts.size == old @drafts.size
  claim every other in 0..@drafts.size { other == at or @drafts[other] == (old @drafts)[other] }
  claim if result is :granted(_) {
    is_amended((old @drafts)[at], @drafts[at], old @settled, change)
  }

  // Amending never changes the committed cargo, even if it gives up a removal.
  claim every container: Container {
    times_aboard(self, container) == times_aboard(old self, container)
  }

  // Others get no more room than a drop would give them, however much the new change would remove.
  claim every limit in @limits {
    lowest(@settled, @drafts, limit) <= (old self).without_draft(at).range(limit).low
      and highest(@settled, @drafts, limit) >= (old self).without_draft(at).range(limit).high
  }

  draft = @drafts[at]
  var trial = @without_draft(at)
  answer = trial.propose(draft.planner, change)
  if answer is not :granted(_) { return answer }

  Draft { removes, adds, .. } = trial.drafts[trial.drafts.size - 1]
  @settled = trial.settled
  @drafts[at] = Draft { ..draft, removes, adds, times_amended: (draft.times_amended else 0) + 1 }
  :granted(draft.number)
}
