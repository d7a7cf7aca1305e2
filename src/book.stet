// All that's known about one voyage: its ports, its plan, and what became of its earlier drafts.
import json { Json }
import ./cargo { Container, Name }
import ./plan { Answer, Change, Draft, Outcome, Plan, times_aboard }
import ./sessions { SessionId }

pub data Closed { number: Int, planner: Name, outcome: Outcome }
pub Closed is Json

// An open draft that lasts only as long as a session.
pub data Hold { number: Int, planner: Name, session: SessionId }
pub Hold is Json

pub data Book { ports: List<Name>, plan: Plan, holds: List<Hold> = [], closed: List<Closed> = [] }

pub fn Book.propose(edit self, planner: Name, change: Change, session: SessionId?) -> Answer {
  claim result == (old @plan).answer_to(change)
  claim if result is not :granted(_) { self == old self }
  claim @ports == old @ports and @plan.limits == old @plan.limits and @closed == old @closed
  claim every container: Container {
    times_aboard(@plan, container) == times_aboard(old @plan, container)
  }

  // A grant adds the draft that was asked for, and ties it to the session if there's one.
  claim if result is :granted(number) {
    @plan.drafts
        == old @plan.drafts + [
          Draft {
            number,
            planner,
            removes: (old @plan.settled).filter(container => change.removes.has(container.id)),
            adds: change.adds,
          },
        ]
      and @holds
        == if session is some(id) {
          old @holds + [Hold { number, planner, session: id }]
        } else {
          old @holds
        }
  }

  answer = @plan.propose(planner, change)
  if answer is :granted(number) and session is some(id) {
    @holds.push(Hold { number, planner, session: id })
  }

  answer
}

pub type CloseError = unknown(Int) | belongs_to(Int, Name) | already(Int, Outcome)

pub fn CloseError.message(self) -> Text {
  match self {
    :unknown(number) => "there's no draft {number}"
    :belongs_to(number, planner) => "draft {number} belongs to {planner}"
    :already(number, outcome) => "draft {number} has already been {outcome.name}"
  }
}

spec fn is_open(drafts: [Draft], number: Int, planner: Name) -> Bool {
  any draft in drafts { draft.number == number and draft.planner == planner }
}

// Asking again for the same outcome succeeds, so a planner who missed the answer can just retry.
pub fn Book.close(edit self, number: Int, planner: Name, outcome: Outcome) {
  claim never panics
  claim if is_open(old @plan.drafts, number, planner) {
    succeeds
      and @plan.drafts == (old @plan.drafts).filter(draft => draft.number != number)
      and @holds == (old @holds).filter(hold => hold.number != number)
      and @closed == old @closed + [Closed { number, planner, outcome }]
  } else {
    self == old self
  }

  claim @ports == old @ports and @plan.limits == old @plan.limits

  // A commit changes the cargo by just its draft's lists, and a drop doesn't change it.
  claim every draft in old @plan.drafts {
    if succeeds and draft.number == number {
      every container: Container {
        times_aboard(@plan, container) - times_aboard(old @plan, container)
          == if outcome is :committed { draft.gain(container) } else { 0 }
      }
    }
  }

  @plan.settle(number, planner, outcome) catch e {
    if e is :belongs_to(owner) { fail CloseError.belongs_to(number, owner) }
    past = @closed.first_where(past => past.number == number) else fail CloseError.unknown(number)
    if past.planner != planner { fail CloseError.belongs_to(number, past.planner) }
    if past.outcome != outcome { fail CloseError.already(number, past.outcome) }
    return
  }

  @holds.retain(hold => hold.number != number)
  @closed.push(Closed { number, planner, outcome })
}
