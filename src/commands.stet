// The commands that change a voyage's folder. Each prints its answer only once that's been saved.
import ./book { Book, Closed, DraftError }
import ./cargo { Container, Name }
import ./exits { Exit, Stop, exit_for }
import ./folder { FolderError }
import ./plan { Answer, Change, Outcome, Plan }
import ./report
import ./requests { Input, Request, read_request }
import ./sessions { SessionId }
import ./sheets

pub fn init(place: Path, limits: Input, cargo: Input?) {
  voyage = limits.read(sheets.read_voyage)
  containers = if cargo is some(input) {
    input.read(text => sheets.read_cargo(text, voyage.ports))
  } else {
    List<Container>()
  }

  plan = Plan.new(voyage.limits, containers) catch reason {
    fail Stop { exit: :bad_input, message: report.unsound_start(reason, voyage.ports) }
  }

  book = Book.new(Random.below(1 << 53), voyage.ports, plan) catch _ {
    panic("a new voyage has no drafts, and its sheets name only its ports")
  }

  folder.create(place, book)
  legs = (voyage.ports.size - 1).with_noun("leg", "legs")
  Console.print(
    "Started a voyage of {legs}, with {containers.size.with_noun("container", "containers")}."
  )
}

pub fn read_proposal(place: Path, input: Input) -> Request<Change> {
  read_request(folder.read_once_as_saved(place), input, sheets.read_change)
}

pub fn propose(
  place: Path,
  planner: Name,
  request: Request<Change>,
  wait: Duration,
  session: SessionId? = none,
) -> Answer {
  claim before Console.print(_) { last folder.update returned _ }

  answer = request.keep_asking(place, wait, (edit book) => {
    // A copy of the folder has none of the session's locks, so its draft would be dropped at once.
    if session is some(id) and not sessions.is_running(folder.open(place), id) {
      fail FolderError.replaced
    }

    // allow(slow-guard): one pass over the change is little beside saving the plan.
    book.propose(planner, request.wanted, request.seen, session)
  })

  Console.print(report.answer_text(answer, request.seen.ports))
  answer
}

pub fn draft(place: Path, planner: Name, input: Input, wait: Duration) -> Exit {
  exit_for(propose(place, planner, read_proposal(place, input), wait))
}

// A draft's number is used again if the plan is replaced, so a session checks that it's its own.
fn check_session(book: Book, number: Int, session: SessionId?) {
  if session is not none and book.session_of(number) != session { fail FolderError.replaced }
}

pub fn amend(
  place: Path,
  planner: Name,
  number: Int,
  input: Input,
  wait: Duration,
  session: SessionId? = none,
) -> Exit {
  claim before Console.print(_) { last folder.update returned _ }

  seen = folder.read_once_as_saved(place)
  check_session(seen, number, session)
  draft = seen.open_draft(number)
  if draft.planner != planner { fail DraftError.belongs_to(number, draft.planner) }

  // A draft whose session has ended is reported without waiting for the input.
  if seen.session_of(number) is not none {
    _ = folder.read_without_abandoned(place).open_draft(number)
  }

  request = read_request(seen, input, sheets.read_change)
  answer = request.keep_asking(place, wait, (edit book) => {
    claim if not (old book.plan.drafts).has(draft) { fails and book == old book }

    // A session amends no other draft.
    claim if succeeds and session is not none {
      book.holds.any(hold => hold.number == draft.number and hold.session == session)
    }

    check_session(book, draft.number, session)

    // allow(slow-guard): one pass over the change is little beside saving the plan.
    book.amend(draft, request.wanted, request.seen)
  })

  Console.print(report.amendment_text(answer, request.seen.ports))
  exit_for(answer)
}

pub fn revise(place: Path, input: Input) -> Exit {
  claim before Console.print(_) { folder.update returned _ }

  request = read_request(folder.read_once_as_saved(place), input, sheets.read_limits)
  misfits = request.take_turn(place, (edit book) => {
    claim if succeeds and result.is_empty() { book.plan.limits == request.wanted }

    // allow(slow-guard): one pass over the limits is little beside saving the plan.
    book.revise(request.wanted)
  })

  Console.print(report.revision_text(misfits, request.seen.ports))
  if misfits.is_empty() { :done } else { :refused }
}

pub fn close(
  place: Path,
  planner: Name,
  number: Int,
  outcome: Outcome,
  session: SessionId? = none,
) {
  claim before Console.print(_) { folder.update returned _ }

  folder.update(place, (edit book) => {
    claim if succeeds { book.records(number, planner, outcome) }

    // A session closes no other draft, and takes no other draft's outcome for its own.
    claim if succeeds and session is not none {
      book.closed.has(Closed { number, planner, outcome, session })
    }

    check_session(book, number, session)
    book.close(number, planner, outcome)
  })

  Console.print("Draft {number} is {outcome.name}.")
}
