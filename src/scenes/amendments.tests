// Amending a draft from the command line.
import server/scenarios {
  CommandResult, becomes_true, check_concurrent, run_command, start_command,
}
import ./helpers {
  cargo_sheet, change_header, overtaken, pipe_in, said, saved_plan, shown, start_holding,
  start_suspended, text_of, with_amended_draft, with_open_draft, with_two_drafts, with_voyage,
  write_change,
}

// --- Answers

test "an amended draft keeps its number and its place, and commits just its new change"
    with scenarios {
  with_open_draft(() => {
    expect run_command("v draft remove-b --as bob") == said("Granted as draft 2.")
    expect run_command("USER=ann v amend 1 add-d") == said("Draft 1 is amended.")
    expect run_command("v status").stdout.ends_with(
      "\nDraft 1 (ann)\n  add D, 25 t, Oslo to Brest\n\nDraft 2 (bob)\n  remove B, 30 t, Oslo to Brest\n"
    )

    expect run_command("v commit 1 --as ann") == said("Draft 1 is committed.")
    expect run_command("v cargo").stdout == cargo_sheet + "D,Oslo,Brest,25,0,0\n"
    expect run_command("v draft - --as bob", input: "action,container\nremove,D")
      == said("Granted as draft 3.")
  })
}

test "an amendment that isn't granted gets draft's answer, and changes nothing" with scenarios {
  (rows, exit_code) = each(
    ("add,D,Oslo,Brest,61,0,0", 3),
    ("remove,C,,,,,", 3),
    ("add,C,Oslo,Brest,31,0,0", 4),
    ("remove,B,,,,,", 4),
    ("add,C,Oslo,Rome,1,0,0", 2),
    ("", 2),
  )

  with_open_draft(() => {
    expect run_command("v draft remove-b --as bob").exit_code == 0
    write_change("change", rows)
    before = saved_plan()
    answer = run_command("v amend 1 change --as ann")
    expect answer.exit_code == exit_code and saved_plan() == before
    expect run_command("v drop 1 --as ann").exit_code == 0
    expect run_command("v draft change --as ann") == answer
  })
}

const wait_for_bob = """
  Wait for draft 2.
    the weight from Oslo to Brest would be 72.001 to 100.001 t, and has to be 0 to 100 t
    draft 2 (bob) would change the weight from Oslo to Brest by -28 t

  """

test "an amendment's wait or refusal gives totals that leave out its old change" with scenarios {
  with_amended_draft(() => {
    before = saved_plan()
    fish = change_header + "add,FISH1,Oslo,Cadiz,12.001,-6,1.2\n"
    expect run_command("v amend 1 - --as ann --wait 1s", input: fish)
      == CommandResult { exit_code: 4, stdout: wait_for_bob, stderr: wait_for_bob }

    rice = change_header + "add,RICE1,Oslo,Brest,20,0,0\n"
    expect run_command("v amend 2 - --as bob", input: rice) == said(
      """
        Refused.
          the weight from Oslo to Brest would be 108 to 120 t, and has to be 0 to 100 t
        """,
      exit_code: 3,
    )

    expect saved_plan() == before
  })
}

test "an unknown, closed or colleague's draft is reported without waiting" with scenarios {
  (number, message) = each(
    (1, "draft 1 has already been dropped"),
    (2, "draft 2 has already been committed"),
    (3, "draft 3 belongs to bob"),
    (4, "there's no draft 4"),
  )

  with_voyage(() => {
    session = start_holding()
    expect run_command("v draft remove-b --as ann").exit_code == 0
    expect run_command("v commit 2 --as ann").exit_code == 0
    expect run_command("v draft add-d --as bob").exit_code == 0
    session.signal(:kill)

    ann = start_command("v amend {number} - --as ann --wait 1h")
    expect ann.wait_for_exit(1s) == 1 and ann.stdout() == ""
    expect ann.stderr() == "margins: {message}\n"
  })
}

// --- Waits

test "a waiting colleague gets just the room that an amendment gives up" with scenarios {
  with_open_draft(() => {
    bob = start_command("v draft add-d --as bob --wait 1h")
    expect bob.wait_for_exit(5s) is none
    write_change("lighter", "add,C,Oslo,Cadiz,5.001,0,0")
    expect run_command("v amend 1 lighter --as ann") == said("Draft 1 is amended.")
    expect bob.wait_for_exit(5s) is none

    write_change("lighter", "add,C,Oslo,Cadiz,5,0,0")
    expect run_command("v amend 1 lighter --as ann") == said("Draft 1 is amended.")
    expect bob.wait_for_exit(100ms) == 0 and bob.stdout() == "Granted as draft 2.\n"
  })
}

test "a waiting amendment keeps the old room, reserves no more, and is answered at once"
    with scenarios {
  (word, exit_code, verdict) = each(("commit", 0, "Draft 1 is amended."), ("drop", 3, "Refused."))
  with_two_drafts(() => {
    ann = start_command("v amend 1 more-c --as ann --wait 1h")
    expect ann.wait_for_exit(5s) is none and ann.stderr().starts_with("Wait for draft 2.\n")
    expect run_command("v draft add-e --as cy") == said("Granted as draft 3.")
    expect run_command("v draft add-f --as cy").exit_code == 4

    // Another draft's amendment is no reason to give up.
    expect run_command("v amend 3 add-f --as cy") == said("Draft 3 is amended.")
    expect run_command("v {word} 2 --as bob").exit_code == 0
    expect ann.wait_for_exit(100ms) == exit_code and ann.stdout().lines()[0] == verdict
  })
}

test "a waiting amendment fails as soon as its draft is closed or amended" with scenarios {
  (command, message) = each(
    ("commit 1", "margins: draft 1 has already been committed\n"),
    ("drop 1", "margins: draft 1 has already been dropped\n"),
    ("amend 1 add-e", overtaken),
    ("amend 1 add-c", overtaken),
  )

  with_two_drafts(() => {
    ann = start_command("v amend 1 more-c --as ann --wait 1h")
    expect ann.wait_for_exit(5s) is none
    expect run_command("v {command} --as ann").exit_code == 0
    before = saved_plan()
    expect ann.wait_for_exit(100ms) == 1 and ann.stdout() == "" and ann.stderr().ends_with(message)
    expect saved_plan() == before
  })
}

test "a waiting amendment fails once its draft's session is killed" with scenarios {
  with_voyage(() => {
    session = start_holding()
    expect run_command("v draft remove-b --as bob").exit_code == 0
    ann = start_command("v amend 1 remove-b --as ann --wait 1h")
    expect ann.wait_for_exit(5s) is none
    session.signal(:kill)
    expect ann.wait_for_exit(3s) == 1
    expect ann.stderr().ends_with("margins: draft 1 has already been dropped\n")
  })
}

test "two amendments wait for each other until their time is up" with scenarios {
  with_two_drafts(() => {
    before = saved_plan()
    ann = start_command("v amend 1 remove-b --as ann --wait 9s")
    bob = start_command("v amend 2 add-c --as bob --wait 9s")
    expect ann.wait_for_exit(8s) is none and bob.wait_for_exit(1ms) is none
    expect ann.wait_for_exit(2s) == 4 and bob.wait_for_exit(1s) == 4
    expect saved_plan() == before
  })
}

// --- An older amendment never overwrites a newer one

test "an older amendment never overwrites a newer one, wherever it was paused" with scenarios {
  with_two_drafts(() => {
    if each(false, true) {
      expect run_command("v amend 1 add-c --as ann").exit_code == 0
    }

    older = start_command("v amend 1 {each("-", "more-c")} --as ann --wait 1h")
    expect older.wait_for_exit(5s) is none
    older.signal(:stop)

    // The draft is back to its old change, and the older amendment would now fit.
    for command in ["amend 1 add-e --as ann", "amend 1 add-c --as ann", "commit 2 --as bob"] {
      expect run_command("v {command}").exit_code == 0
    }

    older.signal(:cont)
    pipe_in(older, text_of("more-c"))
    expect older.wait_for_exit(5s) == 1 and older.stderr().ends_with(overtaken)
    expect run_command("v show 1") == shown("add,C,Oslo,Cadiz,20,0,0")
  })
}

test "an amendment begins with its first look at the plan" with scenarios {
  with_voyage(() => {
    _ = start_holding()

    // A session that has ended makes a reader look again, if the plan has changed.
    bob = start_command("v hold remove-b --as bob")
    expect becomes_true(1s, () => bob.stdout() == "Granted as draft 2.\n")
    bob.signal(:kill)

    older = start_suspended("v amend 1 add-d --as ann")
    expect run_command("v amend 1 add-c --as ann") == said("Draft 1 is amended.")
    older.signal(:cont)
    expect older.wait_for_exit(1s) == 1 and older.stderr() == overtaken
  })
}

test "of two amendments of a draft at once, the one that's overtaken says so" with scenarios {
  with_open_draft(
    () => check_concurrent(
      "v amend 1 add-d --as ann",
      "v amend 1 add-e --as ann",
      reads: ["v status"],
      busy: ["amended by another command"],
    )
  )
}
