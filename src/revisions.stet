// Replaces the limits, provided that every open draft can still be committed or dropped.
part of plan

// Returns a forecast for each of these limits that some mix would break.
pub fn Plan.misfits_under(self, limits: [Limit]) -> List<Forecast> {
  claim result.is_empty() == every limit in limits { is_within(@settled, @drafts, limit) }
  claim result.map(forecast => forecast.limit)
    == limits.filter(limit => not is_within(@settled, @drafts, limit))
  claim every forecast in result {
    forecast.range.low == lowest(@settled, @drafts, forecast.limit)
      and forecast.range.high == highest(@settled, @drafts, forecast.limit)
  }

  limits
    .map(limit => Forecast { limit, range: @range(limit) })
    .filter(forecast => not forecast.range.fits(forecast.limit))
}

// Returns the totals that don't fit, and revises the limits only if there are none.
pub fn Plan.revise(edit self, limits: [Limit]) -> List<Forecast> {
  claim result == (old self).misfits_under(limits)
  claim @limits == if result.is_empty() { limits } else { old @limits }
  claim @settled == old @settled and @drafts == old @drafts and @granted == old @granted

  misfits = @misfits_under(limits)
  if misfits.is_empty() { @limits = limits }
  misfits
}

spec fn mix_fits(plan: Plan, mix: [Outcome], limit: Limit) -> Bool {
  limit.min.units <= load_of(cargo_of_mix(plan.settled, plan.drafts, mix), limit) <= limit.max.units
}

// No revision leaves a planner with a commit, or a drop, that would overload or upset the vessel.
pub proof fn limits_that_a_mix_breaks_are_refused(plan: Plan, limits: [Limit], mix: [Outcome]) {
  require mix.size == plan.drafts.size

  claim if plan.misfits_under(limits).is_empty() {
    every limit in limits { mix_fits(plan, mix, limit) }
  }

  prove every limit in limits {
    if is_within(plan.settled, plan.drafts, limit) { mix_fits(plan, mix, limit) }
  } by {
    mix_is_in_range(plan.settled, plan.drafts, mix, limit)
  }
}

// The ship's figures are never turned down for a total that couldn't happen.
pub proof fn limits_that_every_mix_fits_are_taken(plan: Plan, limits: [Limit]) {
  require every mix: List<Outcome> {
    if mix.size == plan.drafts.size {
      every limit in limits { mix_fits(plan, mix, limit) }
    }
  }

  claim plan.misfits_under(limits).is_empty()

  prove every limit in limits { is_within(plan.settled, plan.drafts, limit) } by {
    extremes_are_reached(plan.settled, plan.drafts, limit, false)
    extremes_are_reached(plan.settled, plan.drafts, limit, true)
  }
}
