// The command line: margins FOLDER COMMAND.
import cli
import io
import system
import ./book { Book, CloseError }
import ./cargo { Container, Name }
import ./folder { FolderError }
import ./plan { Answer, Outcome, Plan }
import ./report
import ./sheets { BadSheet }

// Lets planners hold draft cargo changes that are safe whichever of them are kept.
data Options {
  folder: cli.File,  // the voyage's folder
  planner: Name?,    // who you are, if not $USER
  command: Command,
}

type Command =
  | init(limits: cli.File, cargo: cli.File?)  // start a voyage, with any cargo that it already has
  | draft(change: cli.FileOrDash, Patience)   // ask for room for a change
  | commit(number: Int)                       // make your draft part of the cargo
  | drop(number: Int)                         // abandon your draft
  | status                                    // show each leg's margins, and the open drafts
  | cargo                                     // print the committed cargo as CSV

data Patience {
  wait: Duration = 0s,  // how long to wait for other drafts, such as 10m
}

Patience is cli.Cli { wait as "--wait TIME" }

Options is cli.Cli {
  folder as "FOLDER", planner as "--as NAME", command as "COMMAND"
}

table Exit  | code: u8 {
  done      | 0
  failed    | 1
  bad_input | 2
  refused   | 3
  wait      | 4
}

data Stop { exit: Exit, message: Text }

// Reads standard input if there's no path.
fn read_sheet<T: Owned>(name: Str, path: Path?, parse: fn(Str) -> T fails BadSheet) -> T {
  contents = io.reader_or_stdin(path).read_all() catch e {
    fail Stop { exit: :bad_input, message: e.unquoted() }
  }

  text = contents.utf8() else fail Stop { exit: :bad_input, message: "{name}: it isn't UTF-8" }
  parse(text) catch e {
    fail Stop { exit: :bad_input, message: "{name}: {e.message}" }
  }
}

fn init(place: Path, limits_file: cli.File, cargo_file: cli.File?) {
  voyage = read_sheet(limits_file.text(), limits_file.path(), text => sheets.read_voyage(text))
  containers = if cargo_file is some(file) {
    read_sheet(file.text(), file.path(), text => sheets.read_cargo(text, voyage.ports))
  } else {
    List<Container>()
  }

  plan = Plan.new(voyage.limits, containers) catch reason {
    fail Stop { exit: :bad_input, message: report.unsound_start(reason, voyage.ports) }
  }

  folder.create(place, Book { ports: voyage.ports, plan })
  legs = (voyage.ports.size - 1).with_noun("leg", "legs")
  Console.print(
    "Started a voyage of {legs}, with {containers.size.with_noun("container", "containers")}."
  )
}

fn planner_of(options: Options) -> Name {
  if options.planner is some(name) { return name }
  if Env.get("USER") is some(user) and Name.of(copy Str(user)) is some(name) { return name }
  fail Stop { exit: :bad_input, message: "say who you are, with --as NAME" }
}

fn exit_for(answer: Answer) -> Exit {
  match answer {
    :granted(_) => :done
    :refused(_) => :refused
    :wait(_, _) => :wait
  }
}

// Asks again whenever the folder changes, until the answer is definite or the time is up.
fn keep_asking<E>(
  place: Path,
  wait: Duration,
  ports: [Name],
  ask: fn() -> Answer fails E,
) -> Answer {
  if wait <= 0s { return ask() }
  started = Clock.monotonic()
  var watch = folder.watch(place)  // This comes first, so no change slips in after an answer.
  var reported = ""
  loop {
    answer = ask()
    left = wait - (Clock.monotonic() - started)
    if answer is not :wait(_, _) or left <= 0s { return answer }

    text = report.answer_text(answer, ports)
    if text != reported { io.print_error(text) }
    reported = text
    watch.wait_for_change(left)
  }
}

fn draft(place: Path, planner: Name, file: cli.FileOrDash, wait: Duration) -> Exit {
  // The input may be slow to come, so it's read before the folder is locked.
  ports = folder.read(place).ports
  change = read_sheet(file.text(), file.path(), text => sheets.read_change(text, ports))
  answer = keep_asking(place, wait, ports, () => folder.update(place, (edit book) => {
    if book.ports != ports { fail FolderError.replaced }
    book.plan.propose(planner, change)
  }))

  Console.print(report.answer_text(answer, ports))
  exit_for(answer)
}

fn close(place: Path, planner: Name, number: Int, outcome: Outcome) {
  folder.update(place, (edit book) => book.close(number, planner, outcome))
  Console.print("Draft {number} is {outcome.name}.")
}

fn print(text: Str) { io.with_stdout(add => add(text)) }

fn run(options: Options) -> Exit {
  place = options.folder.path()
  match options.command {
    :init(limits, cargo) => init(place, limits, cargo)
    :draft(change, patience) => return draft(place, planner_of(options), change, patience.wait)
    :commit(number) => close(place, planner_of(options), number, :committed)
    :drop(number) => close(place, planner_of(options), number, :dropped)
    :status => print(report.status(folder.read(place)))
    :cargo => {
      book = folder.read(place)
      print(sheets.write_cargo(book.plan.aboard(), book.ports))
    }
  }

  :done
}

fn complain(exit: Exit, message: Str) -> u8 {
  io.report(exit.code, "margins: {system.unquoted_line(message)}")
}

fn main() -> u8 {
  options = cli.read<Options>("margins", reject_repeats: true) catch e { return cli.report(e) }
  exit = run(options) catch failure {
    return match failure {
      Stop(stop) => complain(stop.exit, stop.message)
      FolderError(e) => complain(:failed, "{options.folder.text()}: {e.message()}")
      CloseError(e) => complain(:failed, e.message())
      io.Error(e) => complain(:failed, e.unquoted())
    }
  }

  exit.code
}
