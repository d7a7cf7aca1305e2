// A session, which asks for a draft, and then asks its planner what to do with it.
import io
import system
import ./book { DraftError }
import ./cargo { Name }
import ./commands
import ./exits { Exit, Stop, complain, exit_for }
import ./folder { FolderError }
import ./plan { Outcome }
import ./requests { Input }
import ./sessions { SessionId }

type Reply = close(Outcome) | amend(file: Text)

fn parse_reply(line: Str) -> Reply? {
  match line.trim() {
    "commit" => :close(:committed)
    "drop" => :close(:dropped)
    words => {
      rest = try words.strip_prefix("amend")
      if (try rest.get(0)).is_space() { :amend(rest.trim()) } else { none }
    }
  }
}

// Returns none if the input ends first.
fn ask_planner() -> Reply? {
  loop {
    io.print_error("Type commit, drop or amend FILE.")
    line = try io.read_stdin_line(system.no_limit)
    if parse_reply(line.utf8_lossy()) is some(reply) { return reply }
  }
}

// Reports a failure of `step`, and returns whether it succeeded. Exiting would drop the session's
// draft, so this fails only if the plan shows that the draft is closed, or isn't the session's.
fn try_in_session(step: fn() fails Stop | io.Error | DraftError | FolderError) -> Bool {
  step() catch failure {
    _ = complain(:failed, match failure {
      Stop(stop) => stop.message
      io.Error(e) => e.unquoted()
      DraftError(e) => if e is :amended(_) | :outdated(_) { e.message() } else { fail e }
      FolderError(e) => match e {
        :replaced => fail e
        :no_voyage => "there's no voyage here now: plan.json or its folder is missing"
        else => e.message()
      }
    })

    return false
  }

  true
}

fn amend_held(place: Path, planner: Name, number: Int, name: Str, session: SessionId) {
  // The planner typed this name, so it may be any file, as it could on the command line.
  input = Input { name, path: system.any_path(name) }
  _ = commands.amend(place, planner, number, input, wait: 0s, session)
}

pub fn hold(place: Path, planner: Name, input: Input, wait: Duration) -> Exit {
  // The folder is opened before the change is read, since its name may pass on meanwhile.
  home = folder.open(place)
  request = commands.read_proposal(place, input)
  session = sessions.begin(home)
  answer = commands.propose(place, planner, request, wait, session.id)
  :granted(number) = answer else return exit_for(answer)
  while ask_planner() is some(reply) {
    succeeded = try_in_session(() => match reply {
      :amend(file) => amend_held(place, planner, number, file, session.id)
      :close(outcome) => commands.close(place, planner, number, outcome, session.id)
    })

    if succeeded and reply is :close(_) { return :done }
  }

  commands.close(place, planner, number, :dropped, session.id)
  fail Stop { exit: :failed, message: "the input ended without a decision" }
}
