// The command line: margins FOLDER COMMAND.
import cli
import io
import ./book { DraftError }
import ./cargo { Name }
import ./commands
import ./dialogue
import ./exits { Exit, Stop, complain }
import ./folder { FolderError }
import ./report
import ./requests { Input, Request }
import ./sessions
import ./sheets

// Nothing writes to the folder without taking its turn, except to make the sessions' empty file.
claim never uses files except [
  files.read,
  folder.open,
  folder.create,
  folder.update,
  sessions.begin,
]

// Whatever was read from a file reaches the plan only through the check on its voyage.
claim never uses folder.update except [Request.take_turn, commands.close]

// Lets planners hold draft cargo changes that are safe whichever of them are kept.
data Options {
  folder: cli.File,  // the voyage's folder
  planner: Name?,    // who you are, if not $USER
  command: Command,
}

type Command =
  | init(limits: cli.File, cargo: cli.File?)  // start a voyage, with any cargo that it already has
  | limits(limits: cli.FileOrDash)  // replace the voyage's limits
  | draft(change: cli.FileOrDash, Patience)  // ask for room for a change
  | hold(change: cli.File, Patience)  // the same, but drop the draft if this session ends
  | amend(number: Int, change: cli.FileOrDash, Patience)  // replace your draft's whole change
  | commit(number: Int)  // make your draft part of the cargo
  | drop(number: Int)  // abandon your draft
  | show(number: Int)  // print an open draft as a change, in CSV
  | status  // show each leg's margins, and the open drafts
  | cargo  // print the committed cargo as CSV

data Patience {
  wait: Duration = 0s,  // how long to wait for other drafts, such as 10m
}

Patience is cli.Cli { wait as "--wait TIME" }

Options is cli.Cli {
  folder as "FOLDER", planner as "--as NAME", command as "COMMAND"
}

fn planner_of(options: Options) -> Name {
  if options.planner is some(name) { return name }
  if Env.get("USER") is some(user) and Name.of(copy Str(user)) is some(name) { return name }
  fail Stop { exit: :bad_input, message: "say who you are, with --as NAME" }
}

fn file_input(file: cli.File) -> Input { Input { name: file.text(), path: file.path() } }
fn file_or_stdin(file: cli.FileOrDash) -> Input { Input { name: file.text(), path: file.path() } }

fn print(text: Str) { io.with_stdout(add => add(text)) }

fn run(options: Options) -> Exit {
  place = options.folder.path()
  match options.command {
    :init(limits, cargo) => commands.init(place, file_input(limits), cargo.map(file_input))
    :limits(file) => return commands.revise(place, file_or_stdin(file))
    :draft(file, patience) =>
      return commands.draft(place, planner_of(options), file_or_stdin(file), patience.wait)
    :hold(file, patience) =>
      return dialogue.hold(place, planner_of(options), file_input(file), patience.wait)
    :amend(number, file, patience) =>
      return commands.amend(place, planner_of(options), number, file_or_stdin(file), patience.wait)
    :commit(number) => commands.close(place, planner_of(options), number, :committed)
    :drop(number) => commands.close(place, planner_of(options), number, :dropped)
    :show(number) => {
      book = folder.read_without_abandoned(place)
      print(sheets.write_change(book.open_draft(number), book.ports))
    }
    :status => print(report.status(folder.read_without_abandoned(place)))
    :cargo => {
      book = folder.read_without_abandoned(place)
      print(sheets.write_cargo(book.plan.aboard(), book.ports))
    }
  }

  :done
}

fn main() -> u8 {
  options = cli.read<Options>("margins", reject_repeats: true) catch e { return cli.report(e) }
  exit = run(options) catch failure {
    return match failure {
      Stop(stop) => complain(stop.exit, stop.message)
      FolderError(e) => complain(:failed, "{options.folder.text()}: {e.message()}")
      DraftError(e) => complain(:failed, e.message())
      io.Error(e) => complain(:failed, e.unquoted())
    }
  }

  exit.code
}
