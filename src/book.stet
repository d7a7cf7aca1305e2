// All that's known about one voyage: its ports, its plan, and what became of its earlier drafts.
part moves

import json { Json }
import ./cargo { Container, Limit, Name }
import ./plan { Answer, Change, Draft, Forecast, Outcome, Plan, is_amended, times_aboard }
import ./sessions { SessionId }

// A draft's number is used again if the plan is replaced, so only `session` tells a session that
// this draft was its own.
pub data Closed { number: Int, planner: Name, outcome: Outcome, session: SessionId? = none }
pub Closed is Json

// An open draft that lasts only as long as a session.
pub data Hold { number: Int, planner: Name, session: SessionId }
pub Hold is Json

// This is chosen at random, since one voyage may be just like the last.
pub type VoyageId = Int where 0 <= it < 1 << 53

pub type Book {
  pub readonly voyage: VoyageId,
  pub readonly ports: List<Name>,
  pub readonly plan: Plan,
  pub readonly holds: List<Hold>,
  pub readonly closed: List<Closed>,

  // The latest draft whose commit took each container off, or changed its figures. Without this,
  // one that has come back as it was would pass for one that nobody had touched.
  pub readonly superseded_by: Map<Name, Int>,
}
  claim names_every_port(@ports, @plan)
  claim holds_are_open(@holds, @plan.drafts)
  claim is_each_open_or_closed(@plan, @closed)

fn are_on_route(containers: [Container], ports: [Name]) -> Bool {
  containers.all(container => container.discharge_port < ports.size)
}

fn names_every_port(ports: [Name], plan: Plan) -> Bool {
  plan.limits.all(limit => limit.leg + 1 < ports.size)
    and are_on_route(plan.settled, ports)
    and plan.drafts.all(
      draft => are_on_route(draft.removes, ports) and are_on_route(draft.adds, ports)
    )
}

// Each hold is of an open draft of the same planner, and no draft has two.
spec fn holds_are_open(holds: [Hold], drafts: [Draft]) -> Bool {
  every hold in holds {
    is_open(drafts, hold.number, hold.planner)
      and holds.count(other => other.number == hold.number) == 1
  }
}

spec fn is_open(drafts: [Draft], number: Int, planner: Name) -> Bool {
  any draft in drafts { draft.number == number and draft.planner == planner }
}

// Each draft that was ever granted is open or has one outcome, and never both.
spec fn is_each_open_or_closed(plan: Plan, closed: [Closed]) -> Bool {
  every number: Int {
    closed.count(past => past.number == number)
      == if 1 <= number <= plan.granted and not plan.drafts.any(draft => draft.number == number) {
        1
      } else {
        0
      }
  }
}

pub table Flaw | message: Str {
  missing_port | "a port is missing"
  stray_hold   | "a session's draft isn't open, or is held twice"
  miscounted   | "a draft is neither open nor closed, or is both, or has two outcomes"
}

// Builds a book from parts that came from outside, and fails unless they keep its rules.
pub fn Book.new(
  voyage: VoyageId,
  take ports: List<Name>,
  take plan: Plan,
  take holds: List<Hold> = [],
  take closed: List<Closed> = [],
  take superseded_by: Map<Name, Int> = Map(),
) -> Book {
  claim succeeds
    == (names_every_port(ports, plan)
      and holds_are_open(holds, plan.drafts)
      and is_each_open_or_closed(plan, closed))
  claim if succeeds {
    result.voyage == voyage
      and result.ports == ports
      and result.plan == plan
      and result.holds == holds
      and result.closed == closed
      and identical(result.superseded_by, superseded_by)
  }

  if not names_every_port(ports, plan) { fail Flaw.missing_port }
  for hold in holds {
    if not plan.drafts.any(draft => draft.number == hold.number and draft.planner == hold.planner)
        or holds.count(other => other.number == hold.number) > 1 {
      fail Flaw.stray_hold
    }
  }

  check_closed(plan, closed)
  Book { voyage, ports, plan, holds, closed, superseded_by }
}

fn check_closed(plan: Plan, closed: [Closed]) {
  claim succeeds == is_each_open_or_closed(plan, closed)

  open = Set.of(plan.drafts.map(draft => draft.number))
  prove every number: Int {
    open.has(number) == plan.drafts.any(draft => draft.number == number)
  }

  var seen = Set<Int>()
  for at, past in closed {
    invariant every number: Int {
      closed[..at].count(other => other.number == number) == if seen.has(number) { 1 } else { 0 }
    }

    invariant every number in seen { 1 <= number <= plan.granted and not open.has(number) }

    prove closed.count(other => other.number == past.number)
      > if seen.has(past.number) { 1 } else { 0 }
    if not (1 <= past.number <= plan.granted) or open.has(past.number) or seen.has(past.number) {
      fail Flaw.miscounted
    }

    seen.add(past.number)
  }

  for number in 1..=plan.granted {
    if not open.has(number) and not seen.has(number) { fail Flaw.miscounted }
  }
}

// Returns the session that holds this draft, or that held it until it was closed.
pub fn Book.session_of(self, number: Int) -> SessionId? {
  claim every id: SessionId {
    (result == id)
      == (@holds.any(hold => hold.number == number and hold.session == id)
        or @closed.any(past => past.number == number and past.session == id))
  }

  prove @closed.count(past => past.number == number) <= 1

  if @holds.first_where(hold => hold.number == number) is some(hold) { return hold.session }
  past = try @closed.first_where(past => past.number == number)
  past.session
}

pub spec fn Book.records(self, number: Int, planner: Name, outcome: Outcome) -> Bool {
  any past in @closed {
    past.number == number and past.planner == planner and past.outcome == outcome
  }
}

pub type DraftError =
  | unknown(Int)
  | belongs_to(Int, Name)
  | already(Int, Outcome)
  | amended(Int)
  | outdated(List<Name>)

pub fn DraftError.message(self) -> Text {
  match self {
    :unknown(number) => "there's no draft {number}"
    :belongs_to(number, planner) => "draft {number} belongs to {planner}"
    :already(number, outcome) => "draft {number} has already been {outcome.name}"
    :amended(number) => "draft {number} was amended by another command while this one ran"
    :outdated(ids) => {
      (has, it) = if ids.size == 1 { ("has", "it") } else { ("have", "them") }
      "{ids.sorted().join(", ")} {has} changed or come aboard since this command began, "
        + "so check {it} and ask again"
    }
  }
}

// Returns what became of a draft that isn't open, and fails if there never was one.
fn Book.closed_draft(self, number: Int) -> Closed {
  @closed.first_where(past => past.number == number) else fail DraftError.unknown(number)
}

fn Book.position_of(self, number: Int) -> Int {
  claim succeeds == @plan.drafts.any(draft => draft.number == number)
  claim if succeeds {
    0 <= result < @plan.drafts.size and @plan.drafts[result].number == number
  }

  @plan.find_draft(number) else fail DraftError.already(number, @closed_draft(number).outcome)
}

pub fn Book.open_draft(self, number: Int) -> Draft { @plan.drafts[@position_of(number)] }

pub fn Book.propose(
  edit self,
  planner: Name,
  change: Change,
  seen: Book,
  session: SessionId?,
) -> Answer {
  require are_on_route(change.adds, @ports)

  claim fails == (old self).has_outdated_move(change, seen)
  claim if succeeds { result == (old @plan).answer_to(change) }
  claim if fails or result is not :granted(_) { self == old self }
  claim @voyage == old @voyage and @ports == old @ports
  claim @plan.limits == old @plan.limits and @closed == old @closed
  claim identical(@superseded_by, old @superseded_by)
  claim every container: Container {
    times_aboard(@plan, container) == times_aboard(old @plan, container)
  }

  // A granted draft replaces no figures but those that its command first read.
  claim if succeeds and result is :granted(_) {
    replaces_only_what_was_seen(@plan.drafts[@plan.drafts.size - 1], seen)
  }

  // A grant adds the draft that was asked for, and ties it to the session if there's one.
  claim if succeeds and result is :granted(number) {
    @plan.drafts
        == old @plan.drafts + [
          Draft {
            number,
            planner,
            removes: (old @plan.settled).filter(container => change.removes.has(container.id)),
            adds: change.adds,
          },
        ]
      and @holds
        == if session is some(id) {
          old @holds + [Hold { number, planner, session: id }]
        } else {
          old @holds
        }
  }

  @check_moves(change, seen)
  answer = @plan.propose(planner, change)
  if answer is :granted(number) and session is some(id) {
    @holds.push(Hold { number, planner, session: id })
  }

  answer
}

// Takes the draft as it was when the amendment began, and fails unless it's still just the same.
pub fn Book.amend(edit self, draft: Draft, change: Change, seen: Book) -> Answer {
  require are_on_route(change.adds, @ports)

  claim succeeds
    == ((old @plan.drafts).has(draft) and not (old self).has_outdated_move(change, seen))
  claim if fails or result is not :granted(_) { self == old self }
  claim @voyage == old @voyage and @ports == old @ports
  claim @holds == old @holds and @closed == old @closed
  claim identical(@superseded_by, old @superseded_by)
  claim @plan.limits == old @plan.limits and @plan.granted == old @plan.granted
  claim @plan.drafts.size == old @plan.drafts.size
  claim every container: Container {
    times_aboard(@plan, container) == times_aboard(old @plan, container)
  }

  claim every at, before in old @plan.drafts {
    if before == draft and succeeds {
      result == (old @plan).answer_to_amendment(at, change)
        and if result is :granted(_) {
          is_amended(draft, @plan.drafts[at], old @plan.settled, change)
            and replaces_only_what_was_seen(@plan.drafts[at], seen)
        }
    } else {
      @plan.drafts[at] == before
    }
  }

  // Once an amendment is granted, none that began earlier can succeed, whatever its change.
  claim if succeeds and result is :granted(_) {
    every earlier: Draft {
      if earlier.number == draft.number
          and (earlier.times_amended else 0) <= (draft.times_amended else 0) {
        not @plan.drafts.has(earlier)
      }
    }
  }

  at = @position_of(draft.number)
  if @plan.drafts[at] != draft { fail DraftError.amended(draft.number) }
  @check_moves(change, seen)
  prove every container in @plan.settled + draft.removes { times_aboard(@plan, container) > 0 }
  @plan.amend(at, change)
}

// Returns the totals that don't fit, and revises the limits only if there are none.
pub fn Book.revise(edit self, limits: [Limit]) -> List<Forecast> {
  require limits.all(limit => limit.leg + 1 < @ports.size)

  claim result == (old @plan).misfits_under(limits)
  claim if result.is_empty() { @plan.limits == limits } else { self == old self }
  claim @voyage == old @voyage and @ports == old @ports
  claim @holds == old @holds and @closed == old @closed
  claim identical(@superseded_by, old @superseded_by)
  claim @plan.drafts == old @plan.drafts and @plan.granted == old @plan.granted
  claim every container: Container {
    times_aboard(@plan, container) == times_aboard(old @plan, container)
  }

  @plan.revise(limits)
}

// Asking again for the same outcome succeeds, so a planner who missed the answer can just retry.
fn Book.check_repeated_close(self, number: Int, planner: Name, outcome: Outcome) {
  claim succeeds == @records(number, planner, outcome)

  prove @closed.count(past => past.number == number) <= 1
  past = @closed_draft(number)
  if past.planner != planner { fail DraftError.belongs_to(number, past.planner) }
  if past.outcome != outcome { fail DraftError.already(number, past.outcome) }
}

pub fn Book.close(edit self, number: Int, planner: Name, outcome: Outcome) {
  claim never panics
  claim if fails { self == old self }
  claim if is_open(old @plan.drafts, number, planner) {
    succeeds
      and @plan.drafts == (old @plan.drafts).filter(draft => draft.number != number)
      and @holds == (old @holds).filter(hold => hold.number != number)
      and @closed
        == old @closed
          + [Closed { number, planner, outcome, session: (old self).session_of(number) }]
  } else {
    self == old self and succeeds == @records(number, planner, outcome)
  }

  claim @voyage == old @voyage and @ports == old @ports and @plan.limits == old @plan.limits

  // A commit changes the cargo by just its draft's lists, and a drop doesn't change it.
  claim every draft in old @plan.drafts {
    if succeeds and draft.number == number {
      every container: Container {
        times_aboard(@plan, container) - times_aboard(old @plan, container)
          == if outcome is :committed { draft.gain(container) } else { 0 }
      }
    }
  }

  // A commit is put on record for just the containers that it doesn't leave aboard as they were.
  claim every draft in old @plan.drafts {
    if succeeds and draft.number == number {
      every id: Name {
        @superseded_by.get(id)
          == if outcome is :committed and supersedes(draft, id) {
            some(number)
          } else {
            (old @superseded_by).get(id)
          }
      }
    }
  }

  prove if @plan.drafts.any(draft => draft.number == number) {
    @closed.count(past => past.number == number) == 0
  }

  at = @plan.find_draft(number) else return @check_repeated_close(number, planner, outcome)
  draft = @plan.drafts[at]
  if draft.planner != planner { fail DraftError.belongs_to(number, draft.planner) }

  // Nothing has changed so far, and nothing fails from here on.
  session = @session_of(number)
  if outcome is :committed { record_commit(edit @superseded_by, draft) }
  @plan.settle(at, outcome)
  @holds.retain(hold => hold.number != number)
  @closed.push(Closed { number, planner, outcome, session })
}
