// Decides whether a change is granted, is refused, or has to wait.
part of plan

// A change is made whole or not at all. Its removals come first, so it can move a container by
// removing it and adding it again.
pub data Change { removes: Set<Name> = Set(), adds: List<Container> = [] }

// What a total could be if the change were committed, over every mix of the open drafts.
pub data Forecast { limit: Limit, range: Range }

// A reason for a refusal, which stands whatever becomes of the open drafts.
pub type Obstacle = not_aboard(Name) | already_aboard(Name) | outside_limit(Forecast)

// An open draft that makes a change uncertain.
pub data Blocker {
  number: Int,
  planner: Name,
  in_common: List<Name>,         // The change's containers that this draft has too.
  shifts: List<(Limit, Total)>,  // How far its commit would shift each total that's in doubt.
}

pub type Answer =
  | granted(number: Int)
  | refused(obstacles: List<Obstacle>)
  | wait(doubts: List<Forecast>, blockers: List<Blocker>)

fn without_ids(containers: [Container], ids: Set<Name>) -> List<Container> {
  claim result == others(containers, ids)

  containers.filter(container => not ids.has(container.id))
}

fn Draft.without_ids(self, ids: Set<Name>) -> Draft {
  claim result == @rest(ids)

  Draft { ..self, removes: without_ids(@removes, ids), adds: without_ids(@adds, ids) }
}

fn Draft.has_any(self, ids: Set<Name>) -> Bool {
  @removes.any(container => ids.has(container.id)) or @adds.any(container => ids.has(container.id))
}

fn Draft.ids_among(self, ids: Set<Name>) -> List<Name> {
  claim result.is_empty() == not @has_any(ids)

  own = ids_of(@removes + @adds)
  prove every container in @removes + @adds { own.has(container.id) }
  prove every container in @removes + @adds { own.keys().has(container.id) }
  own.keys().filter(id => ids.has(id))
}

fn Range.misses(self, limit: Limit) -> Bool { @high < limit.min.units or @low > limit.max.units }

// Finds the containers that no mix would let this change remove or add.
fn Plan.container_obstacles(self, change: Change) -> List<Obstacle> {
  claim result.is_empty() == every id: Name { not always_mishandles(self, change, id) }

  var always_aboard = ids_of(@settled), ever_aboard = ids_of(@settled)
  for at, draft in @drafts {
    invariant every id: Name {
      always_aboard.has(id) == (fewest_copies(@settled, @drafts[..at], id) > 0)
        and ever_aboard.has(id) == (most_copies(@settled, @drafts[..at], id) > 0)
    }

    (removed, added) = (ids_of(draft.removes), ids_of(draft.adds))
    always_aboard.add_all(removed.intersection(added))
    ever_aboard.add_all(removed.union(added))
  }

  prove every id: Name {
    0 <= fewest_copies(@settled, @drafts, id) <= most_copies(@settled, @drafts, id) <= 1
  }

  var obstacles = List<Obstacle>(), taken = always_aboard.difference(change.removes)
  for id in change.removes {
    invariant obstacles.is_empty()
      == every done in change.removes { _rest.has(done) or ever_aboard.has(done) }

    if not ever_aboard.has(id) { obstacles.push(:not_aboard(id)) }
  }

  for at, container in change.adds {
    invariant every id: Name {
      taken.has(id) == (copies(change.adds[..at], id) + kept_copies(self, change, id) > 0)
    }

    invariant obstacles.is_empty() == every id: Name {
      (not change.removes.has(id) or ever_aboard.has(id))
        and copies(change.adds[..at], id) + kept_copies(self, change, id) <= 1
    }

    if taken.has(container.id) { obstacles.push(:already_aboard(container.id)) }
    taken.add(container.id)
  }

  obstacles
}

// Returns a forecast for each limit that some mix would break.
fn Plan.misfits(self, change: Change) -> List<Forecast> {
  claim every forecast in result {
    @limits.has(forecast.limit)
      and not always_fits(self, change, forecast.limit)
      and forecast.range.low == lowest_after(self, change, forecast.limit)
      and forecast.range.high == highest_after(self, change, forecast.limit)
  }

  claim every limit in @limits {
    always_fits(self, change, limit) or result.any(forecast => forecast.limit == limit)
  }

  settled = without_ids(@settled, change.removes) + change.adds
  drafts = @drafts.map(draft => draft.without_ids(change.removes))
  prove drafts == rests(@drafts, change)
  @limits
    .map(limit => Forecast { limit, range: range_of(settled, drafts, limit) })
    .filter(forecast => not forecast.range.fits(forecast.limit))
}

// Returns the drafts that have one of the change's containers, or shift a total that's in doubt.
fn Plan.blockers(self, change: Change, doubts: [Forecast]) -> List<Blocker> {
  claim result.map(blocker => blocker.number)
    == @drafts.filter(draft => blocks(draft, change, doubts)).map(draft => draft.number)

  named = change.removes.union(ids_of(change.adds))
  var blockers = List<Blocker>()
  for at, draft in @drafts {
    invariant blockers.map(blocker => blocker.number)
      == @drafts[..at].filter(done => blocks(done, change, doubts)).map(done => done.number)

    rest = draft.without_ids(change.removes)
    in_common = draft.ids_among(named)
    shifts = doubts
      .map(doubt => (doubt.limit, total(rest.adds, doubt.limit) - total(rest.removes, doubt.limit)))
      .filter(((_, shift)) => shift != 0)
    prove draft.has_any(named) == shares_container(draft, change)
    prove in_common.is_empty() == not shares_container(draft, change)
    prove shifts.is_empty()
      == every doubt in doubts { not shifts_total(draft, change, doubt.limit) }
    if in_common.is_empty() and shifts.is_empty() { continue }
    blockers.push(Blocker { number: draft.number, planner: draft.planner, in_common, shifts })
  }

  blockers
}

spec fn blocks(draft: Draft, change: Change, doubts: [Forecast]) -> Bool {
  shares_container(draft, change)
    or any doubt in doubts { shifts_total(draft, change, doubt.limit) }
}

pub fn Plan.answer_to(self, change: Change) -> Answer {
  claim (result is :refused(_)) == is_hopeless(self, change)
  claim (result is :granted(_)) == (not is_hopeless(self, change) and is_certain(self, change))
  claim if result is :granted(number) { number == @granted + 1 }
  claim if result is :wait(_, blockers) {
    not blockers.is_empty()
      and blockers.map(blocker => blocker.number)
        == @drafts.filter(draft => is_awaited(self, draft, change)).map(draft => draft.number)
  }

  misfits = @misfits(change)
  obstacles = @container_obstacles(change)
    + misfits
      .filter(forecast => forecast.range.misses(forecast.limit))
      .map(forecast => Obstacle.outside_limit(forecast))

  if not obstacles.is_empty() { return :refused(obstacles) }

  named = change.removes.union(ids_of(change.adds))
  if not misfits.is_empty() or @drafts.any(draft => draft.has_any(named)) {
    prove every draft in @drafts {
      blocks(draft, change, misfits) == is_awaited(self, draft, change)
    }

    proof an_uncertain_change_awaits_a_draft(self, change)
    return :wait(misfits, @blockers(change, misfits))
  }

  :granted(@granted + 1)
}

pub fn Plan.propose(edit self, planner: Name, change: Change) -> Answer {
  claim result == (old self).answer_to(change)
  claim if result is not :granted(_) { self == old self }
  claim if result is :granted(number) { number == @granted == old @granted + 1 }

  // Asking for a change never changes the committed cargo.
  claim every container: Container {
    times_aboard(self, container) == times_aboard(old self, container)
  }

  // A grant adds one draft, with the change that was asked for, and leaves the others alone.
  claim if result is :granted(number) {
    @limits == old @limits
      and @settled == without_ids(old @settled, change.removes)
      and @drafts
        == old @drafts + [
          Draft {
            number,
            planner,
            removes: (old @settled).filter(container => change.removes.has(container.id)),
            adds: change.adds,
          },
        ]
  }

  // A draft never makes room for others, under any limit, however much it would remove.
  claim every limit in @limits {
    lowest(@settled, @drafts, limit) <= lowest(old @settled, old @drafts, limit)
      and highest(@settled, @drafts, limit) >= highest(old @settled, old @drafts, limit)
  }

  answer = @answer_to(change)
  :granted(number) = answer else return answer
  removes = @settled.filter(container => change.removes.has(container.id))
  draft = Draft { number, planner, removes, adds: change.adds }
  staying = without_ids(@settled, change.removes)

  // No draft has a container that's being removed, so the forecasts were of these same drafts.
  prove rests(@drafts, change) == @drafts
  prove every limit in @limits { is_within(staying + change.adds, @drafts, limit) }
  prove every limit in @limits {
    lowest(staying, @drafts + [draft], limit)
        == min(lowest(@settled, @drafts, limit), lowest(staying + change.adds, @drafts, limit))
      and highest(staying, @drafts + [draft], limit)
        == max(highest(@settled, @drafts, limit), highest(staying + change.adds, @drafts, limit))
  } by {
    range_after_grant(@settled, staying, @drafts, draft, change.removes, limit)
  }

  proof grant_repeats_nothing(@settled, staying, @drafts, draft, change.removes)
  self = Plan { ..self, settled: staying, drafts: @drafts + [draft], granted: number }
  answer
}

// Once a draft is open, each range covers both the old range and the draft's forecast.
proof fn range_after_grant(
  settled: [Container],
  staying: [Container],
  drafts: [Draft],
  draft: Draft,
  ids: Set<Name>,
  limit: Limit,
) {
  require staying == settled.filter(container => not ids.has(container.id))
  require draft.removes == settled.filter(container => ids.has(container.id))

  claim lowest(staying, drafts + [draft], limit)
    == min(lowest(settled, drafts, limit), lowest(staying + draft.adds, drafts, limit))
  claim highest(staying, drafts + [draft], limit)
    == max(highest(settled, drafts, limit), highest(staying + draft.adds, drafts, limit))
}

proof fn grant_repeats_nothing(
  settled: [Container],
  staying: [Container],
  drafts: [Draft],
  draft: Draft,
  ids: Set<Name>,
) {
  require has_no_repeats(settled, drafts)
  require staying == settled.filter(container => not ids.has(container.id))
  require draft.removes == settled.filter(container => ids.has(container.id))
  require every id: Name {
    copies(draft.adds, id) + (if ids.has(id) { 0 } else { copies(settled, id) }) <= 1
  }

  require every other in drafts {
    every container in other.removes + other.adds { copies(draft.adds, container.id) == 0 }
  }

  claim has_no_repeats(staying, drafts + [draft])

  prove every id: Name { most_copies(staying, drafts + [draft], id) <= 1 } by {
    prove most_copies(settled, drafts, id) <= 1
    prove if copies(draft.adds, id) > 0 {
      every other in drafts {
        copies(other.removes, id) == 0 and copies(other.adds, id) == 0
      }
    }
  }
}
