// The command line: margins FOLDER COMMAND.
import cli
import io
import system
import ./book { Book, Closed, DraftError }
import ./cargo { Container, Limit, Name }
import ./folder { FolderError }
import ./plan { Answer, Change, Draft, Outcome, Plan }
import ./report
import ./sessions { Session, SessionId }
import ./sheets { BadSheet }

// Nothing writes to the folder without taking its turn, except to make the sessions' empty file.
claim never uses files except [
  files.read,
  folder.open,
  folder.create,
  folder.update,
  sessions.begin,
]

// Whatever was read from a file reaches the plan only through the check on its voyage.
claim never uses folder.update except [Request.take_turn, close]

// Lets planners hold draft cargo changes that are safe whichever of them are kept.
data Options {
  folder: cli.File,  // the voyage's folder
  planner: Name?,    // who you are, if not $USER
  command: Command,
}

type Command =
  | init(limits: cli.File, cargo: cli.File?)  // start a voyage, with any cargo that it already has
  | limits(limits: cli.FileOrDash)  // replace the voyage's limits
  | draft(change: cli.FileOrDash, Patience)  // ask for room for a change
  | hold(change: cli.File, Patience)  // the same, but drop the draft if this session ends
  | amend(number: Int, change: cli.FileOrDash, Patience)  // replace your draft's whole change
  | commit(number: Int)  // make your draft part of the cargo
  | drop(number: Int)  // abandon your draft
  | show(number: Int)  // print an open draft as a change, in CSV
  | status  // show each leg's margins, and the open drafts
  | cargo  // print the committed cargo as CSV

data Patience {
  wait: Duration = 0s,  // how long to wait for other drafts, such as 10m
}

Patience is cli.Cli { wait as "--wait TIME" }

Options is cli.Cli {
  folder as "FOLDER", planner as "--as NAME", command as "COMMAND"
}

table Exit  | code: u8 {
  done      | 0
  failed    | 1
  bad_input | 2
  refused   | 3
  wait      | 4
}

data Stop { exit: Exit, message: Text }

// A file that a planner has named, or standard input if there's no path.
data Input { name: Text, path: Path? }

fn Input.read<T: Owned>(self, parse: fn(Str) -> T fails BadSheet) -> T {
  contents = io.reader_or_stdin(@path).read_all() catch e {
    fail Stop { exit: :bad_input, message: e.unquoted() }
  }

  text = contents.utf8() else fail Stop { exit: :bad_input, message: "{@name}: it isn't UTF-8" }
  parse(text) catch e {
    fail Stop { exit: :bad_input, message: "{@name}: {e.message}" }
  }
}

fn init(place: Path, limits: Input, cargo: Input?) {
  voyage = limits.read(sheets.read_voyage)
  containers = if cargo is some(input) {
    input.read(text => sheets.read_cargo(text, voyage.ports))
  } else {
    List<Container>()
  }

  plan = Plan.new(voyage.limits, containers) catch reason {
    fail Stop { exit: :bad_input, message: report.unsound_start(reason, voyage.ports) }
  }

  book = Book.new(Random.below(1 << 53), voyage.ports, plan) catch _ {
    panic("a new voyage has no drafts, and its sheets name only its ports")
  }

  folder.create(place, book)
  legs = (voyage.ports.size - 1).with_noun("leg", "legs")
  Console.print(
    "Started a voyage of {legs}, with {containers.size.with_noun("container", "containers")}."
  )
}

fn planner_of(options: Options) -> Name {
  if options.planner is some(name) { return name }
  if Env.get("USER") is some(user) and Name.of(copy Str(user)) is some(name) { return name }
  fail Stop { exit: :bad_input, message: "say who you are, with --as NAME" }
}

fn exit_for(answer: Answer) -> Exit {
  match answer {
    :granted(_) => :done
    :refused(_) => :refused
    :wait(_, _) => :wait
  }
}

// What a command asks for, such as a change or new limits. It's meant for `seen`, which is the book
// as the command first read it, and it names that one's ports by position.
data Request<T> { wanted: T, seen: Book }

// The input may be slow to come, so it's read while the folder isn't locked.
fn read_request<T: Owned>(
  take seen: Book,
  input: Input,
  parse: fn(Str, [Name]) -> T fails BadSheet,
) -> Request<T> {
  Request { wanted: input.read(text => parse(text, seen.ports)), seen }
}

// Lets `judge` edit the book in the folder, unless that's no longer the voyage that was seen.
fn Request.take_turn<T, R: Owned, E>(self, place: Path, judge: fn(edit Book) -> R fails E) -> R {
  seen = @seen
  folder.update(place, (edit book) => {
    claim if old book.voyage != seen.voyage { fails and book == old book }

    if book.voyage != seen.voyage or book.ports != seen.ports { fail FolderError.replaced }
    judge(edit book)
  })
}

// Takes a turn whenever the folder changes, until the answer is definite or the time is up.
fn Request.keep_asking<T, E>(
  self,
  place: Path,
  wait: Duration,
  judge: fn(edit Book) -> Answer fails E,
) -> Answer {
  if wait <= 0s { return @take_turn(place, judge) }
  started = Clock.monotonic()
  var watch = folder.watch(place)  // This comes first, so no change slips in after an answer.
  var reported = ""
  loop {
    answer = @take_turn(place, judge)
    left = wait - (Clock.monotonic() - started)
    if answer is not :wait(_, _) or left <= 0s { return answer }

    text = report.answer_text(answer, @seen.ports)
    if text != reported { io.print_error(text) }
    reported = text
    watch.wait_for_change(left)
  }
}

fn read_proposal(place: Path, input: Input) -> Request<Change> {
  // `folder.read` may start again, and so see a later commit.
  read_request(folder.load(place), input, sheets.read_change)
}

fn propose(
  place: Path,
  planner: Name,
  request: Request<Change>,
  wait: Duration,
  session: SessionId? = none,
) -> Answer {
  claim before Console.print(_) { last folder.update returned _ }

  answer = request.keep_asking(place, wait, (edit book) => {
    // A copy of the folder has none of the session's locks, so its draft would be dropped at once.
    if session is some(id) and not sessions.is_running(folder.open(place), id) {
      fail FolderError.replaced
    }

    // allow(slow-guard): one pass over the change is little beside saving the plan.
    book.propose(planner, request.wanted, request.seen, session)
  })

  Console.print(report.answer_text(answer, request.seen.ports))
  answer
}

// A draft's number is used again if the plan is replaced, so a session checks that it's its own.
fn check_session(book: Book, number: Int, session: SessionId?) {
  if session is not none and book.session_of(number) != session { fail FolderError.replaced }
}

fn amend(
  place: Path,
  planner: Name,
  number: Int,
  input: Input,
  wait: Duration,
  session: SessionId? = none,
) -> Answer {
  claim before Console.print(_) { last folder.update returned _ }

  // This comes before all that may be slow, or it could take a newer amendment for the old change.
  // That includes `folder.read`, which may start again.
  seen = folder.load(place)
  check_session(seen, number, session)
  draft = seen.open_draft(number)
  if draft.planner != planner { fail DraftError.belongs_to(number, draft.planner) }

  // A draft whose session has ended is reported without waiting for the input.
  if seen.session_of(number) is not none { _ = folder.read(place).open_draft(number) }

  request = read_request(seen, input, sheets.read_change)
  answer = request.keep_asking(place, wait, (edit book) => {
    claim if not (old book.plan.drafts).has(draft) { fails and book == old book }

    // A session amends no other draft.
    claim if succeeds and session is not none {
      book.holds.any(hold => hold.number == draft.number and hold.session == session)
    }

    check_session(book, draft.number, session)

    // allow(slow-guard): one pass over the change is little beside saving the plan.
    book.amend(draft, request.wanted, request.seen)
  })

  Console.print(report.amendment_text(answer, request.seen.ports))
  answer
}

fn revise(place: Path, input: Input) -> Exit {
  claim before Console.print(_) { folder.update returned _ }

  request = read_request(folder.load(place), input, sheets.read_limits)
  misfits = request.take_turn(place, (edit book) => {
    claim if succeeds and result.is_empty() { book.plan.limits == request.wanted }

    // allow(slow-guard): one pass over the limits is little beside saving the plan.
    book.revise(request.wanted)
  })

  Console.print(report.revision_text(misfits, request.seen.ports))
  if misfits.is_empty() { :done } else { :refused }
}

fn close(place: Path, planner: Name, number: Int, outcome: Outcome, session: SessionId? = none) {
  claim before Console.print(_) { folder.update returned _ }

  folder.update(place, (edit book) => {
    claim if succeeds { book.records(number, planner, outcome) }

    // A session closes no other draft, and takes no other draft's outcome for its own.
    claim if succeeds and session is not none {
      book.closed.has(Closed { number, planner, outcome, session })
    }

    check_session(book, number, session)
    book.close(number, planner, outcome)
  })

  Console.print("Draft {number} is {outcome.name}.")
}

type Reply = close(Outcome) | amend(file: Text)

fn parse_reply(line: Str) -> Reply? {
  match line.trim() {
    "commit" => :close(:committed)
    "drop" => :close(:dropped)
    words => {
      rest = try words.strip_prefix("amend")
      if (try rest.get(0)).is_space() { :amend(rest.trim()) } else { none }
    }
  }
}

// Returns none if the input ends first.
fn ask_planner() -> Reply? {
  loop {
    io.print_error("Type commit, drop or amend FILE.")
    line = try io.read_stdin_line(system.no_limit)
    if parse_reply(line.utf8_lossy()) is some(reply) { return reply }
  }
}

// Reports a failure of `step`, and returns whether it succeeded. Exiting would drop the session's
// draft, so this fails only if the plan shows that the draft is closed, or isn't the session's.
fn try_in_session(step: fn() fails Stop | io.Error | DraftError | FolderError) -> Bool {
  step() catch failure {
    _ = complain(:failed, match failure {
      Stop(stop) => stop.message
      io.Error(e) => e.unquoted()
      DraftError(e) => if e is :amended(_) | :outdated(_) { e.message() } else { fail e }
      FolderError(e) => match e {
        :replaced => fail e
        :no_voyage => "there's no voyage here now: plan.json or its folder is missing"
        else => e.message()
      }
    })

    return false
  }

  true
}

fn amend_held(place: Path, planner: Name, number: Int, name: Str, session: SessionId) {
  // The planner typed this name, so it may be any file, as it could on the command line.
  input = Input { name, path: system.any_path(name) }
  _ = amend(place, planner, number, input, wait: 0s, session)
}

fn hold(place: Path, planner: Name, input: Input, wait: Duration) -> Exit {
  // The folder is opened before the change is read, since its name may pass on meanwhile.
  home = folder.open(place)
  request = read_proposal(place, input)
  session = sessions.begin(home)
  answer = propose(place, planner, request, wait, session.id)
  :granted(number) = answer else return exit_for(answer)
  while ask_planner() is some(reply) {
    succeeded = try_in_session(() => match reply {
      :amend(file) => amend_held(place, planner, number, file, session.id)
      :close(outcome) => close(place, planner, number, outcome, session.id)
    })

    if succeeded and reply is :close(_) { return :done }
  }

  close(place, planner, number, :dropped, session.id)
  fail Stop { exit: :failed, message: "the input ended without a decision" }
}

fn file_input(file: cli.File) -> Input { Input { name: file.text(), path: file.path() } }
fn file_or_stdin(file: cli.FileOrDash) -> Input { Input { name: file.text(), path: file.path() } }

fn print(text: Str) { io.with_stdout(add => add(text)) }

fn run(options: Options) -> Exit {
  place = options.folder.path()
  match options.command {
    :init(limits, cargo) => init(place, file_input(limits), cargo.map(file_input))
    :limits(file) => return revise(place, file_or_stdin(file))
    :draft(file, patience) => {
      planner = planner_of(options)
      request = read_proposal(place, file_or_stdin(file))
      return exit_for(propose(place, planner, request, patience.wait))
    }
    :hold(file, patience) =>
      return hold(place, planner_of(options), file_input(file), patience.wait)
    :amend(number, file, patience) =>
      return exit_for(amend(place, planner_of(options), number, file_or_stdin(file), patience.wait))
    :commit(number) => close(place, planner_of(options), number, :committed)
    :drop(number) => close(place, planner_of(options), number, :dropped)
    :show(number) => {
      book = folder.read(place)
      print(sheets.write_change(book.open_draft(number), book.ports))
    }
    :status => print(report.status(folder.read(place)))
    :cargo => {
      book = folder.read(place)
      print(sheets.write_cargo(book.plan.aboard(), book.ports))
    }
  }

  :done
}

fn complain(exit: Exit, message: Str) -> u8 {
  io.report(exit.code, "margins: {system.unquoted_line(message)}")
}

fn main() -> u8 {
  options = cli.read<Options>("margins", reject_repeats: true) catch e { return cli.report(e) }
  exit = run(options) catch failure {
    return match failure {
      Stop(stop) => complain(stop.exit, stop.message)
      FolderError(e) => complain(:failed, "{options.folder.text()}: {e.message()}")
      DraftError(e) => complain(:failed, e.message())
      io.Error(e) => complain(:failed, e.unquoted())
    }
  }

  exit.code
}
