// Says which answer a change gets, from the best and the worst that the open drafts could do.
part of plan

spec fn others(containers: [Container], ids: Set<Name>) -> [Container] {
  containers.filter(container => not ids.has(container.id))
}

spec fn changed(aboard: [Container], change: Change) -> [Container] {
  others(aboard, change.removes) + change.adds
}

spec fn Draft.rest(self, ids: Set<Name>) -> Draft {
  Draft { ..self, removes: others(@removes, ids), adds: others(@adds, ids) }
}

// What's left of each draft once the change has taken off its containers.
spec fn rests(drafts: [Draft], change: Change) -> [Draft] {
  drafts.map(draft => draft.rest(change.removes))
}

spec fn lowest_after(plan: Plan, change: Change, limit: Limit) -> Int {
  lowest(changed(plan.settled, change), rests(plan.drafts, change), limit)
}

spec fn highest_after(plan: Plan, change: Change, limit: Limit) -> Int {
  highest(changed(plan.settled, change), rests(plan.drafts, change), limit)
}

spec fn always_fits(plan: Plan, change: Change, limit: Limit) -> Bool {
  limit.min.units <= lowest_after(plan, change, limit)
    and highest_after(plan, change, limit) <= limit.max.units
}

spec fn always_misses(plan: Plan, change: Change, limit: Limit) -> Bool {
  highest_after(plan, change, limit) < limit.min.units
    or lowest_after(plan, change, limit) > limit.max.units
}

// How many containers of this name are sure to stay aboard through the change.
spec fn kept_copies(plan: Plan, change: Change, id: Name) -> Int {
  if change.removes.has(id) { 0 } else { fewest_copies(plan.settled, plan.drafts, id) }
}

// The change would remove this container while it's ashore, or leave it aboard twice.
spec fn always_mishandles(plan: Plan, change: Change, id: Name) -> Bool {
  (change.removes.has(id) and most_copies(plan.settled, plan.drafts, id) == 0)
    or copies(change.adds, id) + kept_copies(plan, change, id) > 1
}

spec fn is_hopeless(plan: Plan, change: Change) -> Bool {
  (any id: Name { always_mishandles(plan, change, id) })
    or any limit in plan.limits { always_misses(plan, change, limit) }
}

spec fn shares_container(draft: Draft, change: Change) -> Bool {
  any container in draft.removes + draft.adds {
    change.removes.has(container.id) or copies(change.adds, container.id) > 0
  }
}

spec fn is_certain(plan: Plan, change: Change) -> Bool {
  (every limit in plan.limits { always_fits(plan, change, limit) })
    and every draft in plan.drafts { not shares_container(draft, change) }
}

// Says whether this total, once the change is made, depends on what becomes of the draft.
spec fn shifts_total(draft: Draft, change: Change, limit: Limit) -> Bool {
  load_of(others(draft.adds, change.removes), limit)
    != load_of(others(draft.removes, change.removes), limit)
}

spec fn is_awaited(plan: Plan, draft: Draft, change: Change) -> Bool {
  shares_container(draft, change) or any limit in plan.limits {
    not always_fits(plan, change, limit) and shifts_total(draft, change, limit)
  }
}
