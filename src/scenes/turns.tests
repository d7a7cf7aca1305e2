// No change is half made or lost, whatever fails, and whatever others do at the same moment.
import server/scenarios {
  CommandResult, check_all_or_nothing, check_concurrent, run_command, start_command, write_file,
}
import ./helpers {
  first_leg_taking, start_holding, start_suspended, with_open_draft, with_sheets, with_voyage,
  write_change, write_limits,
}

// Each of these runs beside another command, in the voyage that `with_open_draft` starts.
table Rival | arguments: Str {
  commit    | "v commit 1 --as ann"
  drop      | "v drop 1 --as ann"
  add_d     | "v draft add-d --as bob"
  add_e     | "v draft add-e --as cy"
  add_f     | "v draft add-f --as di"
  remove_b  | "v draft remove-b --as ed"
  status    | "v status"
}

// --- Commands at once

test "of two voyages that start at once in a folder, one wins" with scenarios {
  with_sheets(() => check_concurrent("v init limits.csv cargo.csv", "v init limits.csv", reads: [
    "v cargo",
  ]))
}

test "two planners at once act as if one went after the other" with scenarios {
  (first, second) = (each(Rival.all), each(Rival.all))
  with_open_draft(() => check_concurrent(first.arguments, second.arguments, reads: ["v status"]))
}

test "an amendment and another command at once act as if one went after the other" with scenarios {
  (amendment, other) = ("v amend 1 add-d --as ann", each(Rival.all).arguments)
  (first, second) = if each(false, true) { (amendment, other) } else { (other, amendment) }
  with_open_draft(() => check_concurrent(first, second, reads: ["v status"]))
}

test "a revision and another command at once act as if one went after the other" with scenarios {
  revision = "v limits tight"
  other = each(
    Rival.all.map(rival => copy rival.arguments) + ["v amend 1 add-d --as ann", "v limits roomy"]
  )

  (first, second) = if each(false, true) { (revision, other) } else { (other, revision) }
  with_open_draft(() => {
    // These fit ann's draft, but not if it's amended, or if another is granted first.
    write_file("tight", first_leg_taking(70, 90))
    write_file("roomy", first_leg_taking(0, 200))
    check_concurrent(first, second, reads: ["v status"])
  })
}

// --- Kills, power cuts and failing disks

test "a voyage is started whole or not at all" with scenarios {
  with_sheets(() => check_all_or_nothing("v init limits.csv cargo.csv", reads: ["v cargo"]))
}

test "whatever fails, a grant, a commit or a drop is made whole or not at all" with scenarios {
  rival: Rival = each(:commit, :drop, :add_e)
  with_open_draft(() => check_all_or_nothing(rival.arguments, reads: ["v status", "v cargo"]))
}

test "whatever fails, an amendment is made whole or not at all" with scenarios {
  with_open_draft(() => {
    write_change("swap", "remove,B,,,,,\nadd,D,Oslo,Brest,60,0,0")
    check_all_or_nothing("v amend 1 swap --as ann", reads: ["v status", "v show 1", "v cargo"])
  })
}

test "whatever fails, a revision is made whole or not at all" with scenarios {
  with_open_draft(() => {
    write_limits("new", "Oslo,Brest,1,90,-400,400,-40,40\nBrest,Cadiz,2,99,-600,600,-60,60")
    check_all_or_nothing("v limits new", reads: ["v status", "v cargo"])
  })
}

// --- Commands that only look

test "a suspended status delays nobody's commit" with scenarios {
  with_open_draft(() => {
    _ = start_suspended("v status")
    expect start_command("v commit 1 --as ann").wait_for_exit(1m) == 0
  })
}

test "a command that only looks delays nobody, and sees a plan that there really was"
    with scenarios {
  look = each("v status", "v cargo", "v show 1")
  with_voyage(() => {
    ann = start_holding()
    before = run_command(look)
    looker = start_suspended(look)

    // If the session commits and ends, the looker mustn't take it to have abandoned its draft.
    ending = each("commit", "drop", "kill", "stay")
    match ending {
      "kill" => ann.signal(:kill)
      "stay" => expect start_command("v draft remove-b --as bob").wait_for_exit(1s) == 0
      else => {
        ann.type_text("{ending}\n")
        expect ann.wait_for_exit(1s) == 0
      }
    }

    looker.signal(:cont)
    exit_code = looker.wait_for_exit(1s) else panic("it has nothing to wait for")
    seen = CommandResult { exit_code, stdout: looker.stdout(), stderr: looker.stderr() }
    expect seen == before or seen == run_command(look)

    // Only `show` can fail, and only once its draft is closed.
    expect exit_code == 0 or (look == "v show 1" and ending != "stay")
  })
}
