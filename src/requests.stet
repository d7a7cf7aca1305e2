// A planner's file, from reading it to putting it to the voyage that it was meant for.
import io
import ./book { Book }
import ./cargo { Name }
import ./exits { Stop }
import ./folder { FolderError }
import ./plan { Answer }
import ./report
import ./sheets { BadSheet }

// A file that a planner has named, or standard input if there's no path.
pub data Input { name: Text, path: Path? }

pub fn Input.read<T: Owned>(self, parse: fn(Str) -> T fails BadSheet) -> T {
  contents = io.reader_or_stdin(@path).read_all() catch e {
    fail Stop { exit: :bad_input, message: e.unquoted() }
  }

  text = contents.utf8() else fail Stop { exit: :bad_input, message: "{@name}: it isn't UTF-8" }
  parse(text) catch e {
    fail Stop { exit: :bad_input, message: "{@name}: {e.message}" }
  }
}

// What a command asks for, such as a change or new limits. It's meant for `seen`, which is the book
// as the command first read it, and it names that one's ports by position.
pub data Request<T> { wanted: T, seen: Book }

// The input may be slow to come, so it's read while the folder isn't locked. `seen` has to be the
// command's first reading, or the request could undo a change that was made after it began.
pub fn read_request<T: Owned>(
  take seen: Book,
  input: Input,
  parse: fn(Str, [Name]) -> T fails BadSheet,
) -> Request<T> {
  Request { wanted: input.read(text => parse(text, seen.ports)), seen }
}

// Lets `judge` edit the book in the folder, unless that's no longer the voyage that was seen.
pub fn Request.take_turn<T, R: Owned, E>(
  self,
  place: Path,
  judge: fn(edit Book) -> R fails E,
) -> R {
  seen = @seen
  folder.update(place, (edit book) => {
    claim if old book.voyage != seen.voyage { fails and book == old book }

    if book.voyage != seen.voyage or book.ports != seen.ports { fail FolderError.replaced }
    judge(edit book)
  })
}

// Takes a turn whenever the folder changes, until the answer is definite or the time is up.
pub fn Request.keep_asking<T, E>(
  self,
  place: Path,
  wait: Duration,
  judge: fn(edit Book) -> Answer fails E,
) -> Answer {
  if wait <= 0s { return @take_turn(place, judge) }
  started = Clock.monotonic()
  var watch = folder.watch(place)  // This comes first, so no change slips in after an answer.
  var reported = ""
  loop {
    answer = @take_turn(place, judge)
    left = wait - (Clock.monotonic() - started)
    if answer is not :wait(_, _) or left <= 0s { return answer }

    text = report.answer_text(answer, @seen.ports)
    if text != reported { io.print_error(text) }
    reported = text
    watch.wait_for_change(left)
  }
}
