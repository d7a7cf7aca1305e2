// The command line: margins FOLDER COMMAND.
import cli
import io
import system
import ./book { Book, Closed, DraftError, VoyageId }
import ./cargo { Container, Limit, Name }
import ./folder { FolderError }
import ./plan { Answer, Change, Draft, Outcome, Plan }
import ./report
import ./sessions { Session, SessionId }
import ./sheets { BadSheet }

// Nothing writes to the folder without taking its turn, except to make the sessions' empty file.
claim never uses files except [
  files.read,
  folder.open,
  folder.create,
  folder.update,
  sessions.begin,
]

// Lets planners hold draft cargo changes that are safe whichever of them are kept.
data Options {
  folder: cli.File,  // the voyage's folder
  planner: Name?,    // who you are, if not $USER
  command: Command,
}

type Command =
  | init(limits: cli.File, cargo: cli.File?)  // start a voyage, with any cargo that it already has
  | limits(limits: cli.FileOrDash)  // replace the voyage's limits
  | draft(change: cli.FileOrDash, Patience)  // ask for room for a change
  | hold(change: cli.File, Patience)  // the same, but drop the draft if this session ends
  | amend(number: Int, change: cli.FileOrDash, Patience)  // replace your draft's whole change
  | commit(number: Int)  // make your draft part of the cargo
  | drop(number: Int)  // abandon your draft
  | show(number: Int)  // print an open draft as a change, in CSV
  | status  // show each leg's margins, and the open drafts
  | cargo  // print the committed cargo as CSV

data Patience {
  wait: Duration = 0s,  // how long to wait for other drafts, such as 10m
}

Patience is cli.Cli { wait as "--wait TIME" }

Options is cli.Cli {
  folder as "FOLDER", planner as "--as NAME", command as "COMMAND"
}

table Exit  | code: u8 {
  done      | 0
  failed    | 1
  bad_input | 2
  refused   | 3
  wait      | 4
}

data Stop { exit: Exit, message: Text }

// Reads standard input if there's no path.
fn read_sheet<T: Owned>(name: Str, path: Path?, parse: fn(Str) -> T fails BadSheet) -> T {
  contents = io.reader_or_stdin(path).read_all() catch e {
    fail Stop { exit: :bad_input, message: e.unquoted() }
  }

  text = contents.utf8() else fail Stop { exit: :bad_input, message: "{name}: it isn't UTF-8" }
  parse(text) catch e {
    fail Stop { exit: :bad_input, message: "{name}: {e.message}" }
  }
}

fn init(place: Path, limits_file: cli.File, cargo_file: cli.File?) {
  voyage = read_sheet(limits_file.text(), limits_file.path(), text => sheets.read_voyage(text))
  containers = if cargo_file is some(file) {
    read_sheet(file.text(), file.path(), text => sheets.read_cargo(text, voyage.ports))
  } else {
    List<Container>()
  }

  plan = Plan.new(voyage.limits, containers) catch reason {
    fail Stop { exit: :bad_input, message: report.unsound_start(reason, voyage.ports) }
  }

  book = Book.new(Random.below(1 << 53), voyage.ports, plan) catch _ {
    panic("a new voyage has no drafts, and its sheets name only its ports")
  }

  folder.create(place, book)
  legs = (voyage.ports.size - 1).with_noun("leg", "legs")
  Console.print(
    "Started a voyage of {legs}, with {containers.size.with_noun("container", "containers")}."
  )
}

fn planner_of(options: Options) -> Name {
  if options.planner is some(name) { return name }
  if Env.get("USER") is some(user) and Name.of(copy Str(user)) is some(name) { return name }
  fail Stop { exit: :bad_input, message: "say who you are, with --as NAME" }
}

fn exit_for(answer: Answer) -> Exit {
  match answer {
    :granted(_) => :done
    :refused(_) => :refused
    :wait(_, _) => :wait
  }
}

// Asks again whenever the folder changes, until the answer is definite or the time is up.
fn keep_asking<E>(
  place: Path,
  wait: Duration,
  ports: [Name],
  ask: fn() -> Answer fails E,
) -> Answer {
  if wait <= 0s { return ask() }
  started = Clock.monotonic()
  var watch = folder.watch(place)  // This comes first, so no change slips in after an answer.
  var reported = ""
  loop {
    answer = ask()
    left = wait - (Clock.monotonic() - started)
    if answer is not :wait(_, _) or left <= 0s { return answer }

    text = report.answer_text(answer, ports)
    if text != reported { io.print_error(text) }
    reported = text
    watch.wait_for_change(left)
  }
}

// A change is meant for the book that its command first read, and names that one's ports by
// position.
data Request { planner: Name, change: Change, seen: Book }

// The input may be slow to come, so it's read while the folder isn't locked.
fn read_request(place: Path, planner: Name, name: Str, file: Path?) -> Request {
  seen = folder.load(place)  // `folder.read` may start again, and so see a later commit.
  change = read_sheet(name, file, text => sheets.read_change(text, seen.ports))
  Request { planner, change, seen }
}

fn propose(place: Path, request: Request, wait: Duration, session: SessionId?) -> Answer {
  claim before Console.print(_) { last folder.update returned _ }

  seen = request.seen
  answer = keep_asking(place, wait, seen.ports, () => folder.update(place, (edit book) => {
    claim if old book.voyage != seen.voyage { fails and book == old book }

    if book.voyage != seen.voyage or book.ports != seen.ports { fail FolderError.replaced }

    // A copy of the folder has none of the session's locks, so its draft would be dropped at once.
    if session is some(id) and not sessions.is_running(folder.open(place), id) {
      fail FolderError.replaced
    }

    // allow(slow-guard): one pass over the change is little beside saving the plan.
    book.propose(request.planner, request.change, seen, session)
  }))

  Console.print(report.answer_text(answer, seen.ports))
  answer
}

// A draft's number is used again if the plan is replaced, so a session checks that it's its own.
fn check_session(book: Book, number: Int, session: SessionId?) {
  if session is not none and book.session_of(number) != session { fail FolderError.replaced }
}

// An amendment is meant for one draft, as that was when the amendment began.
data Amendment { draft: Draft, change: Change, seen: Book }

fn read_amendment(
  place: Path,
  planner: Name,
  number: Int,
  name: Str,
  file: Path?,
  session: SessionId? = none,
) -> Amendment {
  // This comes before all that may be slow, or it could take a newer amendment for the old change.
  // That includes `folder.read`, which may start again.
  book = folder.load(place)
  check_session(book, number, session)
  draft = book.open_draft(number)
  if draft.planner != planner { fail DraftError.belongs_to(number, draft.planner) }

  // A draft whose session has ended is reported without waiting for the input.
  if book.session_of(number) is not none { _ = folder.read(place).open_draft(number) }

  change = read_sheet(name, file, text => sheets.read_change(text, book.ports))
  Amendment { draft, change, seen: book }
}

fn amend(place: Path, request: Amendment, wait: Duration, session: SessionId? = none) -> Answer {
  claim before Console.print(_) { last folder.update returned _ }

  seen = request.seen
  answer = keep_asking(place, wait, seen.ports, () => folder.update(place, (edit book) => {
    claim if old book.voyage != seen.voyage or not (old book.plan.drafts).has(request.draft) {
      fails and book == old book
    }

    // A session amends no other draft.
    claim if succeeds and session is not none {
      book.holds.any(hold => hold.number == request.draft.number and hold.session == session)
    }

    if book.voyage != seen.voyage or book.ports != seen.ports { fail FolderError.replaced }
    check_session(book, request.draft.number, session)

    // allow(slow-guard): one pass over the change is little beside saving the plan.
    book.amend(request.draft, request.change, seen)
  }))

  Console.print(report.amendment_text(answer, seen.ports))
  answer
}

// New limits are meant for one voyage, and name that voyage's legs by position.
data Revision { limits: List<Limit>, voyage: VoyageId, ports: List<Name> }

fn read_revision(place: Path, name: Str, file: Path?) -> Revision {
  book = folder.load(place)
  limits = read_sheet(name, file, text => sheets.read_limits(text, book.ports))
  Revision { limits, voyage: book.voyage, ports: book.ports }
}

fn revise(place: Path, request: Revision) -> Exit {
  claim before Console.print(_) { folder.update returned _ }

  misfits = folder.update(place, (edit book) => {
    claim if old book.voyage != request.voyage { fails and book == old book }
    claim if succeeds and result.is_empty() { book.plan.limits == request.limits }

    if book.voyage != request.voyage or book.ports != request.ports { fail FolderError.replaced }

    // allow(slow-guard): one pass over the limits is little beside saving the plan.
    book.revise(request.limits)
  })

  Console.print(report.revision_text(misfits, request.ports))
  if misfits.is_empty() { :done } else { :refused }
}

fn close(place: Path, planner: Name, number: Int, outcome: Outcome, session: SessionId? = none) {
  claim before Console.print(_) { folder.update returned _ }

  folder.update(place, (edit book) => {
    claim if succeeds { book.records(number, planner, outcome) }

    // A session closes no other draft, and takes no other draft's outcome for its own.
    claim if succeeds and session is not none {
      book.closed.has(Closed { number, planner, outcome, session })
    }

    check_session(book, number, session)
    book.close(number, planner, outcome)
  })

  Console.print("Draft {number} is {outcome.name}.")
}

type Reply = close(Outcome) | amend(file: Text)

fn parse_reply(line: Str) -> Reply? {
  match line.trim() {
    "commit" => :close(:committed)
    "drop" => :close(:dropped)
    words => {
      rest = try words.strip_prefix("amend")
      if (try rest.get(0)).is_space() { :amend(rest.trim()) } else { none }
    }
  }
}

// Returns none if the input ends first.
fn ask_planner() -> Reply? {
  loop {
    io.print_error("Type commit, drop or amend FILE.")
    line = try io.read_stdin_line(system.no_limit)
    if parse_reply(line.utf8_lossy()) is some(reply) { return reply }
  }
}

// Reports a failure of `step`, and returns whether it succeeded. Exiting would drop the session's
// draft, so this fails only if the plan shows that the draft is closed, or isn't the session's.
fn try_in_session(step: fn() fails Stop | io.Error | DraftError | FolderError) -> Bool {
  step() catch failure {
    _ = complain(:failed, match failure {
      Stop(stop) => stop.message
      io.Error(e) => e.unquoted()
      DraftError(e) => if e is :amended(_) | :outdated(_) { e.message() } else { fail e }
      FolderError(e) => match e {
        :replaced => fail e
        :no_voyage => "there's no voyage here now: plan.json or its folder is missing"
        else => e.message()
      }
    })

    return false
  }

  true
}

fn amend_held(place: Path, planner: Name, number: Int, name: Str, session: SessionId) {
  // The planner typed this name, so it may be any file, as it could on the command line.
  request = read_amendment(place, planner, number, name, system.any_path(name), session)
  _ = amend(place, request, wait: 0s, session)
}

fn hold(place: Path, request: Request, wait: Duration, session: Session) -> Exit {
  answer = propose(place, request, wait, session.id)
  :granted(number) = answer else return exit_for(answer)
  while ask_planner() is some(reply) {
    succeeded = try_in_session(() => match reply {
      :amend(file) => amend_held(place, request.planner, number, file, session.id)
      :close(outcome) => close(place, request.planner, number, outcome, session.id)
    })

    if succeeded and reply is :close(_) { return :done }
  }

  close(place, request.planner, number, :dropped, session.id)
  fail Stop { exit: :failed, message: "the input ended without a decision" }
}

fn print(text: Str) { io.with_stdout(add => add(text)) }

fn run(options: Options) -> Exit {
  place = options.folder.path()
  match options.command {
    :init(limits, cargo) => init(place, limits, cargo)
    :limits(file) => return revise(place, read_revision(place, file.text(), file.path()))
    :draft(file, patience) => {
      request = read_request(place, planner_of(options), file.text(), file.path())
      return exit_for(propose(place, request, patience.wait, session: none))
    }
    :hold(file, patience) => {
      // The folder is opened before the change is read, since its name may pass on meanwhile.
      (planner, home) = (planner_of(options), folder.open(place))
      request = read_request(place, planner, file.text(), file.path())
      return hold(place, request, patience.wait, sessions.begin(home))
    }
    :amend(number, file, patience) => {
      request = read_amendment(place, planner_of(options), number, file.text(), file.path())
      return exit_for(amend(place, request, patience.wait))
    }
    :commit(number) => close(place, planner_of(options), number, :committed)
    :drop(number) => close(place, planner_of(options), number, :dropped)
    :show(number) => {
      book = folder.read(place)
      print(sheets.write_change(book.open_draft(number), book.ports))
    }
    :status => print(report.status(folder.read(place)))
    :cargo => {
      book = folder.read(place)
      print(sheets.write_cargo(book.plan.aboard(), book.ports))
    }
  }

  :done
}

fn complain(exit: Exit, message: Str) -> u8 {
  io.report(exit.code, "margins: {system.unquoted_line(message)}")
}

fn main() -> u8 {
  options = cli.read<Options>("margins", reject_repeats: true) catch e { return cli.report(e) }
  exit = run(options) catch failure {
    return match failure {
      Stop(stop) => complain(stop.exit, stop.message)
      FolderError(e) => complain(:failed, "{options.folder.text()}: {e.message()}")
      DraftError(e) => complain(:failed, e.message())
      io.Error(e) => complain(:failed, e.unquoted())
    }
  }

  exit.code
}
