// Shows that a plan's lowest and highest totals are exactly the extremes of what could be aboard.
// A mix is a list with an outcome for each open draft.
part of plan

spec fn cargo_of_mix(settled: [Container], drafts: [Draft], mix: [Outcome]) -> [Container] {
  draft = drafts.last() else return settled
  outcome = mix.last() else return settled
  cargo_of_mix(settled, drafts[..drafts.size - 1], mix[..mix.size - 1])
    + if outcome is :committed { draft.adds } else { draft.removes }
}

proof fn dropping_every_draft(settled: [Container], drafts: [Draft]) {
  claim cargo_of_mix(settled, drafts, drafts.map(_ => Outcome.dropped))
    == settled + drafts.flat_map(draft => draft.removes)
  claim every container: Container {
    drafts.flat_map(draft => draft.removes).count_of(container)
      == drafts.sum(draft => draft.removes.count_of(container))
  }

  if drafts.size > 0 { dropping_every_draft(settled, drafts[..drafts.size - 1]) }
}

pub proof fn every_mix_is_within_every_limit(plan: Plan, mix: [Outcome], limit: Limit) {
  require mix.size == plan.drafts.size, plan.limits.has(limit)

  claim limit.min.units
    <= load_of(cargo_of_mix(plan.settled, plan.drafts, mix), limit)
    <= limit.max.units

  mix_is_in_range(plan.settled, plan.drafts, mix, limit)
}

pub proof fn mix_is_in_range(settled: [Container], drafts: [Draft], mix: [Outcome], limit: Limit) {
  require mix.size == drafts.size

  claim lowest(settled, drafts, limit)
    <= load_of(cargo_of_mix(settled, drafts, mix), limit)
    <= highest(settled, drafts, limit)

  if drafts.size > 0 {
    mix_is_in_range(settled, drafts[..drafts.size - 1], mix[..mix.size - 1], limit)
  }
}

// The mix that commits just the drafts that raise this total, or else just the others.
spec fn extreme_mix(drafts: [Draft], limit: Limit, is_highest: Bool) -> [Outcome] {
  claim result.size == drafts.size

  draft = drafts.last() else return []
  raises = load_of(draft.adds, limit) > load_of(draft.removes, limit)
  extreme_mix(drafts[..drafts.size - 1], limit, is_highest)
    + [if raises == is_highest { Outcome.committed } else { Outcome.dropped }]
}

// No room is kept for a total that couldn't happen.
pub proof fn extremes_are_reached(
  settled: [Container],
  drafts: [Draft],
  limit: Limit,
  is_highest: Bool,
) {
  claim load_of(cargo_of_mix(settled, drafts, extreme_mix(drafts, limit, is_highest)), limit)
    == if is_highest { highest(settled, drafts, limit) } else { lowest(settled, drafts, limit) }

  if drafts.size > 0 {
    extremes_are_reached(settled, drafts[..drafts.size - 1], limit, is_highest)
  }
}

pub proof fn no_mix_has_a_container_twice(plan: Plan, mix: [Outcome], id: Name) {
  require mix.size == plan.drafts.size

  claim copies(cargo_of_mix(plan.settled, plan.drafts, mix), id) <= 1

  copies_are_in_range(plan.settled, plan.drafts, mix, id)
}

proof fn copies_are_in_range(settled: [Container], drafts: [Draft], mix: [Outcome], id: Name) {
  require mix.size == drafts.size

  claim fewest_copies(settled, drafts, id)
    <= copies(cargo_of_mix(settled, drafts, mix), id)
    <= most_copies(settled, drafts, id)

  if drafts.size > 0 {
    copies_are_in_range(settled, drafts[..drafts.size - 1], mix[..mix.size - 1], id)
  }
}
