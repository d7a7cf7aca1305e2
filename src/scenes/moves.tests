// A move never overwrites figures that were committed after its command began.
import server/scenarios { run_command, start_command, write_file }
import /src/plan { Outcome }
import ./helpers {
  change_header, pipe_in, said, saved_plan, start_holding, start_suspended, with_example_voyage,
  with_open_draft, with_voyage, write_change,
}

fn outdated(id: Str) -> Text {
  "margins: {id} has changed or come aboard since this command began, so check it and ask again\n"
}

// Each differs from the first in one figure.
table Stowage | cells: Str {
  usual       | "Oslo,Brest,2,0,0"
  heavier     | "Oslo,Brest,2.001,0,0"
  further     | "Oslo,Cadiz,2,0,0"
  forward     | "Oslo,Brest,2,0.01,0"
  starboard   | "Oslo,Brest,2,0,0.01"
}

// A colleague's draft, which would leave the container M like this, or else ashore.
data Restowal { stowage: Stowage?, outcome: Outcome }

type Restowals = List<Restowal> where it.size <= 4

// Returns what's then aboard.
fn restow(aboard: Stowage?, restowal: Restowal) -> Stowage? {
  // Moving B too keeps the change from being empty.
  var rows: List<Text> = ["remove,B,,,,,", "add,B,Oslo,Brest,20,0,0"]
  if aboard is not none { rows.push("remove,M,,,,,") }
  if restowal.stowage is some(stowage) { rows.push("add,M,{stowage.cells}") }
  write_change("restow", rows.join("\n"))
  typed = if restowal.outcome is :committed { "commit\n" } else { "drop\n" }
  expect run_command("v hold restow --as bob", input: typed).exit_code == 0
  if restowal.outcome is :committed { restowal.stowage } else { aboard }
}

table Asker | arguments: Str {
  draft     | "draft slow"
  hold      | "hold slow"
  amend     | "amend 1 slow"
  session   | ""
}

test "a move that waited doesn't undo a correction" with scenarios {
  with_example_voyage(() => {
    write_change("weighed", "remove,STEEL1,,,,,\nadd,STEEL1,Oslo,Brest,40,4,-1")
    write_change("move", "remove,STEEL1,,,,,\nadd,STEEL1,Oslo,Brest,30,5,-1")
    expect run_command("v draft weighed --as ann") == said("Granted as draft 1.")
    bob = start_command("v draft move --as bob --wait 1h")
    expect bob.wait_for_exit(5s) is none

    expect run_command("v commit 1 --as ann") == said("Draft 1 is committed.")
    expect bob.wait_for_exit(100ms) == 1 and bob.stdout() == ""
    expect bob.stderr().ends_with(outdated("STEEL1"))
    expect run_command("v status").stdout.ends_with("No drafts are open.\n")
    expect run_command("v cargo").stdout.contains("STEEL1,Oslo,Brest,40,4,-1\n")
  })
}

test "a move is granted only if no other figures were committed after its command began" (
  asker: Asker,
  at_first: Stowage?,
  meanwhile: Restowals,
  is_move: Bool,
) with scenarios {
  with_voyage(() => {
    session = start_holding()
    var aboard = restow(none, Restowal { stowage: at_first, outcome: :committed })
    write_change("slow", "remove,M,,,,," + if is_move { "\nadd,M,Oslo,Brest,2,1,1" } else { "" })

    // The command reads the plan, and is then paused at its change.
    scenarios.set_disk_fault(:stalled("slow"))
    ann = if asker is :session { session } else { start_command("v {asker.arguments} --as ann") }
    if asker is :session { ann.type_text("amend slow\n") }
    expect ann.wait_for_exit(1s) is none

    var has_changed = false
    for restowal in meanwhile {
      before = aboard
      aboard = restow(aboard, restowal)
      if aboard != before { has_changed = true }
    }

    (plan, printed) = (saved_plan(), ann.stdout().size)
    scenarios.set_disk_fault(:ok)
    exit_code = ann.wait_for_exit(1s)
    answer = copy ann.stdout()[printed..]
    if aboard is none {
      expect answer == "Refused.\n  M isn't aboard\n"
    } else if is_move and has_changed {
      expect answer == "" and ann.stderr().contains(outdated("M"))
      expect exit_code == if asker is :session { none } else { 1 }
      expect saved_plan() == plan

      // The session goes on, and the next request begins from the new figures.
      session.type_text("amend slow\n")
      expect session.wait_for_exit(1s) is none and session.stdout().ends_with("is amended.\n")
    } else {
      expect answer.starts_with("Granted as draft ") or answer == "Draft 1 is amended.\n"
    }
  })
}

test "a move fails if its container changed or left, and has come back as it was" with scenarios {
  between: Stowage? = each(some(Stowage.heavier), none)
  with_voyage(() => {
    var aboard = restow(none, Restowal { stowage: :usual, outcome: :committed })
    ann = start_command("v draft - --as ann")
    expect ann.wait_for_exit(1s) is none
    for stowage in [between, some(Stowage.usual)] {
      aboard = restow(aboard, Restowal { stowage, outcome: :committed })
    }

    pipe_in(ann, change_header + "remove,M,,,,,\nadd,M,Oslo,Brest,2,1,1\n")
    expect ann.wait_for_exit(1s) == 1 and ann.stderr() == outdated("M")
  })
}

test "a waiting move names every container to check, and waits for no other draft" with scenarios {
  asking = each("draft move", "hold move", "amend 1 move")
  with_open_draft(() => {
    both = "remove,B,,,,,\nremove,A,,,,,\nadd,B,Oslo,Brest,29,0,0\nadd,A,Oslo,Cadiz,39,0,0"
    write_change("weighed", both)
    write_change("move", "{both}\nremove,E,,,,,")
    expect run_command("v draft weighed --as bob") == said("Granted as draft 2.")
    expect run_command("v draft add-e --as cy") == said("Granted as draft 3.")
    ann = start_command("v {asking} --as ann --wait 1h")
    expect ann.wait_for_exit(5s) is none and ann.stderr().starts_with("Wait for drafts 2, 3.")

    expect run_command("v commit 2 --as bob") == said("Draft 2 is committed.")
    before = saved_plan()
    expect ann.wait_for_exit(100ms) == 1 and ann.stdout() == ""
    expect ann.stderr().ends_with(
      "margins: A, B have changed or come aboard since this command began, so check them and ask again\n"
    )

    expect saved_plan() == before
  })
}

test "a move begins with its first look at the plan" with scenarios {
  with_voyage(() => {
    // A session that has ended makes a reader look again, if the plan has changed.
    start_holding().signal(:kill)
    write_change("move", "remove,B,,,,,\nadd,B,Oslo,Brest,30,-4,1")
    ann = start_suspended("v draft move --as ann")
    _ = restow(none, Restowal { stowage: none, outcome: :committed })
    ann.signal(:cont)
    expect ann.wait_for_exit(1s) == 1 and ann.stderr() == outdated("B")
  })
}

test "a move fails if a restored plan has other figures for its container" with scenarios {
  with_voyage(() => {
    ann = start_command("v draft - --as ann")
    expect ann.wait_for_exit(1s) is none
    saved = saved_plan()
    write_file("v/plan.json", saved.replace("30.000", "31.000"))
    pipe_in(ann, change_header + "remove,B,,,,,\nadd,B,Oslo,Brest,30,-4,1\n")
    expect ann.wait_for_exit(1s) == 1 and ann.stderr() == outdated("B")
  })
}
