// Replaces the limits, provided that every open draft can still be committed or dropped.
part of plan

// Returns a forecast for each of these limits that some mix would break.
fn Plan.misfits_under(self, limits: [Limit]) -> List<Forecast> {
  limits
    .map(limit => Forecast { limit, range: @range(limit) })
    .filter(forecast => not forecast.range.fits(forecast.limit))
}

// Returns the totals that don't fit, and revises the limits only if there are none.
pub fn Plan.revise(edit self, limits: [Limit]) -> List<Forecast> {
  misfits = @misfits_under(limits)
  if misfits.is_empty() { @limits = limits }
  misfits
}
