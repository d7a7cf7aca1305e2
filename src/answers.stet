// Shows what each answer means to a planner. These claims speak of the mixes themselves, and not of
// the best and worst totals that the answer was worked out from.
part of plan

// Says whether the change could be made to this cargo.
spec fn admits(limits: [Limit], aboard: [Container], change: Change) -> Bool {
  (every id in change.removes { copies(aboard, id) > 0 })
    and (every id: Name { copies(changed(aboard, change), id) <= 1 })
    and every limit in limits {
      limit.min.units <= load_of(changed(aboard, change), limit) <= limit.max.units
    }
}

spec fn mix_admits(plan: Plan, mix: [Outcome], change: Change) -> Bool {
  admits(plan.limits, cargo_of_mix(plan.settled, plan.drafts, mix), change)
}

pub proof fn no_mix_admits_a_refused_change(plan: Plan, change: Change, mix: [Outcome]) {
  require mix.size == plan.drafts.size

  claim if plan.answer_to(change) is :refused(_) { not mix_admits(plan, mix, change) }

  if is_hopeless(plan, change) { hopeless_in_every_mix(plan, change, mix) }
}

pub proof fn every_mix_admits_a_granted_change(plan: Plan, change: Change, mix: [Outcome]) {
  require mix.size == plan.drafts.size

  claim if plan.answer_to(change) is :granted(_) { mix_admits(plan, mix, change) }

  if not is_hopeless(plan, change) and is_certain(plan, change) {
    certain_in_every_mix(plan, change, mix)
  }
}

pub proof fn a_change_that_every_mix_admits_is_granted(plan: Plan, change: Change) {
  require every draft in plan.drafts { not shares_container(draft, change) }
  require every mix: List<Outcome> {
    if mix.size == plan.drafts.size { mix_admits(plan, mix, change) }
  }

  claim plan.answer_to(change) is :granted(_)

  prove not is_hopeless(plan, change) by {
    spec mix = plan.drafts.map(_ => Outcome.dropped)
    if is_hopeless(plan, change) { hopeless_in_every_mix(plan, change, mix) }
  }

  prove every limit in plan.limits { always_fits(plan, change, limit) } by {
    spec settled = changed(plan.settled, change)
    spec drafts = rests(plan.drafts, change)
    spec low = extreme_mix(drafts, limit, false)
    spec high = extreme_mix(drafts, limit, true)
    extremes_are_reached(settled, drafts, limit, false)
    extremes_are_reached(settled, drafts, limit, true)
    change_commutes_with_mix(plan.settled, plan.drafts, low, change, limit)
    change_commutes_with_mix(plan.settled, plan.drafts, high, change, limit)
  }
}

proof fn hopeless_in_every_mix(plan: Plan, change: Change, mix: [Outcome]) {
  require mix.size == plan.drafts.size, is_hopeless(plan, change)

  claim not mix_admits(plan, mix, change)

  prove every id: Name {
    if always_mishandles(plan, change, id) { not mix_admits(plan, mix, change) }
  } by {
    copies_are_in_range(plan.settled, plan.drafts, mix, id)
    copies_after(cargo_of_mix(plan.settled, plan.drafts, mix), change, id)
  }

  prove every limit in plan.limits {
    if always_misses(plan, change, limit) { not mix_admits(plan, mix, change) }
  } by {
    forecast_covers_mix(plan, change, mix, limit)
  }
}

proof fn certain_in_every_mix(plan: Plan, change: Change, mix: [Outcome]) {
  require mix.size == plan.drafts.size, not is_hopeless(plan, change), is_certain(plan, change)

  claim mix_admits(plan, mix, change)

  spec aboard = cargo_of_mix(plan.settled, plan.drafts, mix)
  prove every id: Name {
    copies(changed(aboard, change), id) <= 1
      and if change.removes.has(id) { copies(aboard, id) > 0 }
  } by {
    copies_are_in_range(plan.settled, plan.drafts, mix, id)
    if change.removes.has(id) or copies(change.adds, id) > 0 {
      prove every draft in plan.drafts {
        copies(draft.removes, id) == 0 and copies(draft.adds, id) == 0
      }

      prove fewest_copies(plan.settled, plan.drafts, id)
        == most_copies(plan.settled, plan.drafts, id)
    }
  }

  prove every limit in plan.limits {
    limit.min.units <= load_of(changed(aboard, change), limit) <= limit.max.units
  } by {
    forecast_covers_mix(plan, change, mix, limit)
  }
}

proof fn copies_after(aboard: [Container], change: Change, id: Name) {
  claim copies(changed(aboard, change), id)
    == copies(change.adds, id) + if change.removes.has(id) { 0 } else { copies(aboard, id) }
}

proof fn forecast_covers_mix(plan: Plan, change: Change, mix: [Outcome], limit: Limit) {
  require mix.size == plan.drafts.size

  claim lowest_after(plan, change, limit)
    <= load_of(changed(cargo_of_mix(plan.settled, plan.drafts, mix), change), limit)
    <= highest_after(plan, change, limit)

  change_commutes_with_mix(plan.settled, plan.drafts, mix, change, limit)
  mix_is_in_range(changed(plan.settled, change), rests(plan.drafts, change), mix, limit)
}

// A total is the same whether the change is made before the drafts are settled, or after.
proof fn change_commutes_with_mix(
  settled: [Container],
  drafts: [Draft],
  mix: [Outcome],
  change: Change,
  limit: Limit,
) {
  require mix.size == drafts.size

  claim load_of(changed(cargo_of_mix(settled, drafts, mix), change), limit)
    == load_of(cargo_of_mix(changed(settled, change), rests(drafts, change), mix), limit)

  if drafts.size > 0 {
    prove rests(drafts, change)[..drafts.size - 1] == rests(drafts[..drafts.size - 1], change)
    change_commutes_with_mix(settled, drafts[..drafts.size - 1], mix[..mix.size - 1], change, limit)
  }
}
