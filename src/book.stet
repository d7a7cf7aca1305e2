// All that's known about one voyage: its ports, its plan, and what became of its earlier drafts.
import json { Json }
import ./cargo { Name }
import ./plan { Answer, Change, Outcome, Plan }
import ./sessions { SessionId }

pub data Closed { number: Int, planner: Name, outcome: Outcome }
pub Closed is Json

// An open draft that lasts only as long as a session.
pub data Hold { number: Int, planner: Name, session: SessionId }
pub Hold is Json

pub data Book { ports: List<Name>, plan: Plan, holds: List<Hold> = [], closed: List<Closed> = [] }

pub fn Book.propose(edit self, planner: Name, change: Change, session: SessionId?) -> Answer {
  answer = @plan.propose(planner, change)
  if answer is :granted(number) and session is some(id) {
    @holds.push(Hold { number, planner, session: id })
  }

  answer
}

pub type CloseError = unknown(Int) | belongs_to(Int, Name) | already(Int, Outcome)

pub fn CloseError.message(self) -> Text {
  match self {
    :unknown(number) => "there's no draft {number}"
    :belongs_to(number, planner) => "draft {number} belongs to {planner}"
    :already(number, outcome) => "draft {number} has already been {outcome.name}"
  }
}

// Asking again for the same outcome succeeds, so a planner who missed the answer can just retry.
pub fn Book.close(edit self, number: Int, planner: Name, outcome: Outcome) {
  claim if (old @plan.drafts).any(draft => draft.number == number and draft.planner == planner) {
    succeeds and not @plan.drafts.any(draft => draft.number == number)
  }

  @plan.settle(number, planner, outcome) catch e {
    if e is :belongs_to(owner) { fail CloseError.belongs_to(number, owner) }
    past = @closed.first_where(past => past.number == number) else fail CloseError.unknown(number)
    if past.planner != planner { fail CloseError.belongs_to(number, past.planner) }
    if past.outcome != outcome { fail CloseError.already(number, past.outcome) }
    return
  }

  @holds.retain(hold => hold.number != number)
  @closed.push(Closed { number, planner, outcome })
}
