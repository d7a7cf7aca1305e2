// A command never changes any voyage but the one that it read.
import file_details
import io
import sim
import server/scenarios {
  becomes_true, read_file, remove_file, run_command, start_command, write_file,
}
import /src/plan { Outcome }
import ./helpers {
  cargo_sheet, change_header, first_leg_taking, has_c, other_ports_sheet, overtaken, pipe_in,
  rearrange, replaced, said, saved_plan, session_replies, start_holding, start_suspended, text_of,
  with_earlier_folder, with_open_draft, with_sheets, with_two_drafts, with_voyage, write_change,
}
import ./runs { Steps, Told }

// --- Replaced while a request waits, or is being read

test "a change never reaches a voyage that was started after it was asked for" with scenarios {
  asking = each("draft add-d --wait 1h", "hold add-d --wait 1h", "draft -")
  start = each("limits.csv", "limits.csv cargo.csv", "roomy.csv cargo.csv", "other.csv")
  with_open_draft(() => {
    bob = start_command("v {asking} --as bob")
    expect bob.wait_for_exit(5s) is none

    write_file("roomy.csv", first_leg_taking(0, 200))
    write_file("other.csv", other_ports_sheet)
    expect run_command("w init {start}").exit_code == 0

    // With the same cargo and the same draft, the new voyage looks just like the old one.
    if start != "other.csv" and each(false, true) {
      expect run_command("w draft add-c --as ann").exit_code == 0
    }

    write_file("v/plan.json", saved_plan("w"))
    if asking == "draft -" { pipe_in(bob, text_of("add-d")) }
    expect bob.wait_for_exit(5s) == 1 and bob.stdout() == "" and bob.stderr().ends_with(replaced)
    expect saved_plan() == saved_plan("w") and run_command("v status") == run_command("w status")
  })
}

test "voyages that have no id are told apart by their ports" with scenarios {
  with_earlier_folder(() => {
    without_id = saved_plan().replace(`"voyage":4511455616301839,`, "")
    write_file("v/plan.json", without_id)
    (command, sheet) = each(
      ("draft - --as cy", change_header + "add,C,Oslo,Brest,1,0,0"),
      ("amend 1 - --as ann", change_header + "add,C,Oslo,Brest,1,0,0"),
      ("limits -", first_leg_taking(0, 200)),
    )

    slow = start_command("v {command}")
    expect slow.wait_for_exit(5s) is none
    other = without_id.replace("Oslo", "Bergen")
    write_file("v/plan.json", other)
    pipe_in(slow, sheet)
    expect slow.wait_for_exit(1s) == 1 and slow.stderr() == replaced and saved_plan() == other
  })
}

test "an amendment never reaches another draft that has its number" with scenarios {
  change = each("-", "more-c")
  with_two_drafts(() => {
    ann = start_command("v amend 1 {change} --as ann --wait 1h")
    expect ann.wait_for_exit(5s) is none

    // A new voyage has a draft that's just the same, and a restored one has a different draft.
    expect run_command("w init limits.csv cargo.csv").exit_code == 0
    expect run_command("w draft add-c --as ann").exit_code == 0
    saved = saved_plan()
    restarted = saved_plan("w")
    (plan, message) = each((restarted, replaced), (saved.replace(`"C"`, `"G"`), overtaken))

    write_file("v/plan.json", plan)
    pipe_in(ann, text_of("more-c"))
    expect ann.wait_for_exit(5s) == 1 and ann.stdout() == "" and ann.stderr().ends_with(message)
    expect saved_plan() == plan
  })
}

test "new limits never reach a voyage that was started while they were being read" with scenarios {
  start = each("limits.csv cargo.csv", "other.csv")
  with_voyage(() => {
    slow = start_command("v limits -")
    expect slow.wait_for_exit(5s) is none
    write_file("other.csv", other_ports_sheet)
    remove_file("v/plan.json")
    expect run_command("v init {start}").exit_code == 0
    before = saved_plan()

    pipe_in(slow, first_leg_taking(0, 200))
    expect slow.wait_for_exit(1s) == 1 and slow.stdout() == ""
    expect slow.stderr() == replaced
    expect saved_plan() == before
  })
}

// --- Replaced during a session

test "a session doesn't close the draft that has its number in a new voyage" with scenarios {
  with_voyage(() => {
    ann = start_holding()
    remove_file("v/plan.json")
    expect run_command("v init limits.csv cargo.csv").exit_code == 0
    expect run_command("v draft remove-b --as ann") == said("Granted as draft 1.")
    before = run_command("v status")

    ann.type_text(each("commit\n", "drop\n", ""))
    ann.close_input()
    expect ann.wait_for_exit(1s) == 1
    expect ann.stderr().ends_with(replaced)
    expect run_command("v status") == before
  })
}

test "a session doesn't take a new voyage's commit for its own" with scenarios {
  with_voyage(() => {
    ann = start_holding()
    remove_file("v/plan.json")
    expect run_command("v init limits.csv cargo.csv").exit_code == 0
    expect run_command("v draft remove-b --as ann") == said("Granted as draft 1.")
    expect run_command("v commit 1 --as ann") == said("Draft 1 is committed.")

    ann.type_text("commit\n")
    expect ann.wait_for_exit(1s) == 1
    expect ann.stdout() == "Granted as draft 1.\n" and not has_c()
  })
}

test "a session whose folder was missing ends if another voyage turns up there" with scenarios {
  reply = each(session_replies)
  with_voyage(() => {
    ann = start_holding()
    rearrange(() => io.rename("v", "old"))
    ann.type_text("{reply}\n")
    expect ann.wait_for_exit(1s) is none

    expect run_command("v init limits.csv cargo.csv").exit_code == 0
    expect run_command("v draft add-c --as ann") == said("Granted as draft 1.")
    before = saved_plan()
    ann.type_text("{reply}\n")
    expect ann.wait_for_exit(1s) == 1 and saved_plan() == before
    expect ann.stderr().ends_with(replaced)
  })
}

type Replacement = started_again | restored_from_backup

test "a session whose plan was replaced changes nothing, and reports no outcome" (
  replacement: Replacement,
  in_session: Bool,
  steps: Steps,
  decision: Outcome?,
) with scenarios {
  with_sheets(() => {
    expect run_command("v init limits.csv").exit_code == 0
    backup = saved_plan()
    write_change("add-c", "add,C,Oslo,Cadiz,20,0,0")
    ann = start_holding()
    match replacement {
      :restored_from_backup => write_file("v/plan.json", backup)
      :started_again => {
        remove_file("v/plan.json")
        expect run_command("v init limits.csv").exit_code == 0
      }
    }

    // The session's number is given out again. A power cut would leave no session to try.
    var told = Told {}
    told.ask(:fish, false, in_session)
    for step in steps.filter(step => step is not :cut_power) { told.follow(step) }
    before = run_command("v status")

    match decision {
      some(outcome) => ann.type_text(if outcome is :committed { "commit\n" } else { "drop\n" })
      none => ann.close_input()
    }

    expect ann.wait_for_exit(1s) == 1 and ann.stdout() == "Granted as draft 1.\n"
    expect run_command("v status") == before
  })
}

// --- Replaced during a turn

// Ways for the voyage in the folder `new` to take the name v. All but `deleted` leave v's in `old`.
type Takeover = renamed | deleted | relinked

fn take_over(takeover: Takeover) {
  rearrange(() => match takeover {
    :renamed => {
      io.rename("v", "old")
      io.rename("new", "v")
    }
    :deleted => {
      io.remove_tree("v")
      io.rename("new", "v")
    }
    :relinked => {
      io.remove("v")
      file_details.make_symlink("new", "v")
    }
  })
}

// Starts a voyage in `new`. Its ports and its draft 1 differ from v's, so none of ann's commands
// could change it, even one that came late enough to read it.
fn start_other_voyage() {
  write_file("other.csv", other_ports_sheet)
  write_change("bergen", "add,G,Bergen,Brest,1,0,0")
  expect run_command("new init other.csv").exit_code == 0
  expect run_command("new draft bergen --as bob").exit_code == 0
}

// Each of these makes a change that `status` shows, if ann's draft 1 would add C.
const changing_commands: List<Text> = [
  "commit 1",
  "drop 1",
  "draft add-e",
  "hold add-e",
  "amend 1 add-e",
  "limits roomy",
]

const most_file_operations = 90

test "a commit that's suspended during its turn leaves a new voyage alone" with scenarios {
  with_open_draft(() => {
    ann = start_suspended("v commit 1 --as ann")
    rearrange(() => io.rename("v", "old"))
    for command in ["init limits.csv cargo.csv", "draft remove-b --as bob", "commit 1 --as bob"] {
      expect run_command("v {command}").exit_code == 0
    }

    new_voyage = saved_plan()
    ann.signal(:cont)
    expect ann.wait_for_exit(1s) == 0
    expect saved_plan() == new_voyage
    expect run_command("old cargo").stdout == cargo_sheet + "C,Oslo,Cadiz,20,0,0\n"
  })
}

test "wherever a command is paused, it changes no voyage but the one that it read" with scenarios {
  (command, takeover) = (each(changing_commands), each(Takeover.all))
  operation = each(1..=most_file_operations)
  with_open_draft(() => {
    write_file("roomy", first_leg_taking(0, 200))
    start_other_voyage()
    if takeover is :relinked {
      rearrange(() => {
        io.rename("v", "old")
        file_details.make_symlink("old", "v")
      })
    }

    // This session has no lock in the new folder, and mustn't be taken to have ended in the old.
    cy = start_command("v hold remove-b --as cy")
    expect becomes_true(1s, () => cy.stdout() == "Granted as draft 2.\n")

    // `saved_plan` follows no link.
    (old_from, new_to) = if takeover is :relinked { ("old", "new") } else { ("v", "v") }
    (before, new_voyage) = (saved_plan("{old_from}"), saved_plan("new"))
    (result, paused) = sim.pause_at_file_operation(
      operation,
      1m,
      () => run_command("v {command} --as ann", input: "commit\n"),
      _ => take_over(takeover),
    )

    if paused is none { return }
    expect operation < most_file_operations  // So no operation was left out.
    expect saved_plan("{new_to}") == new_voyage and read_file("{new_to}/sessions") is none

    // Only a command that read the new voyage can find a mistake in its file.
    expect result.exit_code == 0 or result.exit_code == 1 or result.stderr.contains("on line 2")
    if takeover is :deleted { return }
    expect (saved_plan("old") == before) == (result.stdout == "")
    expect run_command("old status").stdout.contains("Draft 2 (cy), held by a running session")
  })
}

test "a command saves nothing over a plan that was put in its folder during its turn"
    with scenarios {
  with_open_draft(() => {
    start_other_voyage()
    ann = start_suspended("v {each("commit", "drop")} 1 --as ann")
    plan = each(read_file("new/plan.json"), none)
    remove_file("v/plan.json")
    if plan is some(text) { write_file("v/plan.json", text) }

    ann.signal(:cont)
    expect ann.wait_for_exit(1s) == 1 and ann.stdout() == ""
    expect read_file("v/plan.json") == plan
  })
}
