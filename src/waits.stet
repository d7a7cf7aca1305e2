// Shows that a wait is over once the drafts that it named are settled.
part of plan

pub data Decision { number: Int, outcome: Outcome }

// Any drafts may be settled meanwhile, in any order and either way, but no new one is granted, and
// the limits aren't revised. This is only here to be proved, since a claim can't call `settle`
// itself.
pub fn a_wait_ends_with_its_drafts(take plan: Plan, change: Change, decisions: [Decision]) -> Bool {
  claim result

  :wait(_, blockers) = plan.answer_to(change) else return true
  named = blockers.map(blocker => blocker.number)
  for decision in decisions {
    invariant every draft in plan.drafts {
      if is_awaited(plan, draft, change) { named.has(draft.number) }
    }

    at = plan.find_draft(decision.number) else continue
    spec before = plan
    plan.settle(at, decision.outcome)
    prove every limit in plan.limits {
      if always_fits(before, change, limit) { always_fits(plan, change, limit) }
    } by {
      settling_narrows_a_forecast(before, plan, at, decision.outcome, change, limit)
    }

    prove every draft in plan.drafts { before.drafts.has(draft) }
  }

  plan.drafts.any(draft => named.has(draft.number)) or plan.answer_to(change) is not :wait(_, _)
}

proof fn settling_narrows_a_forecast(
  before: Plan,
  after: Plan,
  at: Int,
  outcome: Outcome,
  change: Change,
  limit: Limit,
) {
  require 0 <= at < before.drafts.size
  require after.drafts == before.drafts.without(at)
  require after.settled == before.settled + before.drafts[at].leaves(outcome)

  claim lowest_after(before, change, limit) <= lowest_after(after, change, limit)
  claim highest_after(after, change, limit) <= highest_after(before, change, limit)

  prove rests(after.drafts, change) == rests(before.drafts, change).without(at)
}

// A total that no draft shifts has one value, which either fits or misses.
proof fn an_uncertain_change_awaits_a_draft(plan: Plan, change: Change) {
  require not is_hopeless(plan, change), not is_certain(plan, change)

  claim any draft in plan.drafts { is_awaited(plan, draft, change) }

  prove every limit in plan.limits {
    if every draft in plan.drafts { not shifts_total(draft, change, limit) } {
      lowest_after(plan, change, limit) == highest_after(plan, change, limit)
    }
  }
}
