// The load plan: its cargo, its open drafts, and the best and worst totals that they could produce.
part admission, amendments, answers, forecasts, ids, mixes, revisions, waits

import json { Json }
import ./cargo { Container, Limit, Name, Total, load_of, total }

// A change that has been granted. It takes charge of the containers that it would remove, so
// nothing else can remove them, and exactly one of its two lists ends up aboard.
pub data Draft {
  number: Int,
  planner: Name,
  removes: List<Container>,
  adds: List<Container>,

  // This lets even an amendment that changes nothing else be noticed. It's none until the first,
  // because earlier builds reject a plan that has it.
  times_amended: Size? = none,
}

pub Draft is Json { times_amended as "revision" }

pub type Outcome = committed | dropped

// Returns the containers that this draft leaves aboard.
fn Draft.leaves(self, outcome: Outcome) -> [Container] {
  claim result == if outcome is :committed { @adds } else { @removes }

  match outcome {
    :committed => @adds
    :dropped => @removes
  }
}

pub spec fn Draft.gain(self, container: Container) -> Int {
  @adds.count_of(container) - @removes.count_of(container)
}

// The lowest and highest values that one total could have.
pub data Range { low: Total, high: Total }

spec fn lowest(settled: [Container], drafts: [Draft], limit: Limit) -> Int {
  load_of(settled, limit)
    + drafts.sum(draft => min(load_of(draft.removes, limit), load_of(draft.adds, limit)))
}

spec fn highest(settled: [Container], drafts: [Draft], limit: Limit) -> Int {
  load_of(settled, limit)
    + drafts.sum(draft => max(load_of(draft.removes, limit), load_of(draft.adds, limit)))
}

spec fn is_within(settled: [Container], drafts: [Draft], limit: Limit) -> Bool {
  limit.min.units <= lowest(settled, drafts, limit)
    and highest(settled, drafts, limit) <= limit.max.units
}

fn range_of(settled: [Container], drafts: [Draft], limit: Limit) -> Range {
  claim result.low == lowest(settled, drafts, limit)
  claim result.high == highest(settled, drafts, limit)

  certain = total(settled, limit)
  var range = Range { low: certain, high: certain }
  for draft in drafts {
    (if_dropped, if_committed) = (total(draft.removes, limit), total(draft.adds, limit))
    range.low += min(if_dropped, if_committed)
    range.high += max(if_dropped, if_committed)
  }

  range
}

pub fn Range.fits(self, limit: Limit) -> Bool {
  limit.min.units <= @low and @high <= limit.max.units
}

// Drafts are numbered from 1 as they're granted, and a number is never used again.
spec fn is_numbered(drafts: [Draft], granted: Int) -> Bool {
  every at, draft in drafts {
    1 <= draft.number <= granted and every before in 0..at { drafts[before].number < draft.number }
  }
}

pub type Plan {
  pub readonly limits: List<Limit>,
  pub readonly settled: List<Container>,  // These are aboard whatever becomes of the drafts.
  pub readonly drafts: List<Draft>,
  pub readonly granted: Size,  // This counts the drafts that there have ever been.
}
  claim every limit in @limits { is_within(@settled, @drafts, limit) }
  claim is_numbered(@drafts, @granted)
  claim has_no_repeats(@settled, @drafts)

pub type Unsound = outside_limit(Limit, Range) | repeated(Name) | misnumbered

// Builds a plan from parts that came from outside, and fails unless they keep its rules.
pub fn Plan.new(
  limits: [Limit],
  take settled: List<Container>,
  take drafts: List<Draft> = [],
  granted: Size = 0,
) -> Plan {
  claim succeeds
    == (is_numbered(drafts, granted)
      and has_no_repeats(settled, drafts)
      and every limit in limits { is_within(settled, drafts, limit) })

  claim if succeeds {
    result.limits == limits
      and result.settled == settled
      and result.drafts == drafts
      and result.granted == granted
  }

  for at, draft in drafts {
    previous = if at == 0 { 0 } else { drafts[at - 1].number }
    if not (previous < draft.number <= granted) { fail Unsound.misnumbered }
  }

  check_for_repeats(settled, drafts)
  for limit in limits {
    range = range_of(settled, drafts, limit)
    if not range.fits(limit) { fail Unsound.outside_limit(limit, range) }
  }

  Plan { limits, settled, drafts, granted }
}

pub fn Plan.range(self, limit: Limit) -> Range { range_of(@settled, @drafts, limit) }

// Returns the cargo that has been committed, which includes any that a draft would remove.
pub fn Plan.aboard(self) -> List<Container> {
  claim result == cargo_of_mix(@settled, @drafts, @drafts.map(_ => Outcome.dropped))
  claim every container: Container { result.count_of(container) == times_aboard(self, container) }

  proof dropping_every_draft(@settled, @drafts)
  @settled + @drafts.flat_map(draft => draft.removes)
}

// How often this container, with just this journey, weight and place, is in the committed cargo.
pub spec fn times_aboard(plan: Plan, container: Container) -> Int {
  plan.settled.count_of(container) + plan.drafts.sum(draft => draft.removes.count_of(container))
}

// Returns the position of the open draft that has this number.
pub fn Plan.find_draft(self, number: Int) -> Int? {
  @drafts.find_where(draft => draft.number == number)
}

// The draft at this position can always be settled, either way. No limit is looked at again.
pub fn Plan.settle(edit self, at: Int, outcome: Outcome) {
  require 0 <= at < @drafts.size

  claim never panics
  claim @limits == old @limits and @granted == old @granted
  claim @drafts == (old @drafts).without(at)
  claim @settled == old @settled + (old @drafts)[at].leaves(outcome)

  // A commit changes the cargo by just its draft's lists, and a drop doesn't change it.
  claim every container: Container {
    times_aboard(self, container) - times_aboard(old self, container)
      == if outcome is :committed { (old @drafts)[at].gain(container) } else { 0 }
  }

  draft = @drafts.remove(at)
  @settled.extend(draft.leaves(outcome))
}
