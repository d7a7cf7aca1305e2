// How a command ends: its exit code, and what it says if it fails.
import io
import system
import ./plan { Answer }

pub table Exit | code: u8 {
  done         | 0
  failed       | 1
  bad_input    | 2
  refused      | 3
  wait         | 4
}

// A failure that ends a command with this exit code.
pub data Stop { exit: Exit, message: Text }

pub fn exit_for(answer: Answer) -> Exit {
  match answer {
    :granted(_) => :done
    :refused(_) => :refused
    :wait(_, _) => :wait
  }
}

pub fn complain(exit: Exit, message: Str) -> u8 {
  io.report(exit.code, "margins: {system.unquoted_line(message)}")
}
