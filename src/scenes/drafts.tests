// Asking for a draft, waiting for one, and closing it.
import server/scenarios { run_command, start_command }
import ./helpers {
  cargo_sheet, said, shown, stopped, wait_for_ann, with_open_draft, with_three_legs, with_voyage,
  write_change,
}

// --- Grants and refusals

test "a draft is granted, shown and committed" with scenarios {
  with_voyage(() => {
    write_change("swap", "remove,B,,,,,\nadd,C,Oslo,Brest,59.5,0,0")
    expect run_command("USER=ann v draft swap") == said("Granted as draft 1.")
    status = run_command("v status").stdout
    expect status.lines()[1].words().list().join(" ")
      == "Oslo to Brest weight (t) 70 70 to 99.5 0 to 100 -70 to +0.5"
    expect status.ends_with(
      "\nDraft 1 (ann)\n  remove B, 30 t, Oslo to Brest\n  add C, 59.5 t, Oslo to Brest\n"
    )

    expect run_command("v cargo").stdout == cargo_sheet
    expect run_command("v commit 1 --as ann") == said("Draft 1 is committed.")
    expect run_command("v cargo").stdout.lines()[1..]
      == ["A,Oslo,Cadiz,40,2.5,0", "C,Oslo,Brest,59.5,0,0"]
  })
}

test "a refusal gives every reason" with scenarios {
  with_voyage(() => {
    change = """
      action,container,from,to,weight,forward,starboard
      remove,Z,,,,,
      add,A,Brest,Cadiz,10,0,-5.01
      """

    expect run_command("v draft - --as ann", input: change) == said(
      """
        Refused.
          Z isn't aboard
          A is already aboard
          the list from Brest to Cadiz would be -50.1 t·m, and has to be -50 to 50 t·m
        """,
      exit_code: 3,
    )
  })
}

// --- Waits

test "a wait names the drafts that matter, and no others" with scenarios {
  with_voyage(() => {
    write_change("later-leg", "add,E,Brest,Cadiz,5,0,0")
    for change in ["add-c", "later-leg", "remove-b"] {
      expect run_command("v draft {change} --as ann").exit_code == 0
    }

    expect run_command("v draft add-d --as bob") == said(
      """
        Wait for drafts 1, 3.
          the weight from Oslo to Brest would be 65 to 115 t, and has to be 0 to 100 t
          draft 1 (ann) would change the weight from Oslo to Brest by +20 t
          draft 3 (ann) would change the weight from Oslo to Brest by -30 t
        """,
      exit_code: 4,
    )

    expect run_command("v draft remove-b --as bob")
      == said("Wait for draft 3.\n  draft 3 (ann) also has B", exit_code: 4)
    expect run_command("v drop 1 --as ann") == said("Draft 1 is dropped.")
    expect run_command("v draft add-d --as bob") == said("Granted as draft 4.")
  })
}

test "one wait may name a draft for a container, and another for a total" with scenarios {
  with_three_legs(() => {
    write_change("wool.csv", "remove,PAPER1,,,,,\nadd,WOOL1,Le Havre,Genoa,10,0,0")
    expect run_command("v draft wool.csv --as cat") == said(
      """
        Wait for drafts 1, 2.
          the weight from Le Havre to Cadiz would be 60.25 to 85.25 t, and has to be 0 to 80 t
          draft 1 (ann) also has PAPER1
          draft 2 (bob) would change the weight from Le Havre to Cadiz by +25 t
        """,
      exit_code: 4,
    )
  })
}

test "a waiting planner is answered as soon as the draft is closed" with scenarios {
  (command, exit_code, verdict) =
    each(("drop", 0, "Granted as draft 2."), ("commit", 3, "Refused."))
  with_open_draft(() => {
    bob = start_command("v draft add-d --as bob --wait 1h")
    expect bob.wait_for_exit(5s) is none
    expect run_command("v {command} 1 --as ann").exit_code == 0
    expect bob.wait_for_exit(100ms) == exit_code
    expect bob.stdout().lines()[0] == verdict
    expect bob.stderr() == wait_for_ann
  })
}

test "a wait that runs out changes nothing" with scenarios {
  with_open_draft(() => {
    before = run_command("v status")
    bob = start_command("v draft add-d --as bob --wait 9s")
    expect bob.wait_for_exit(8s) is none
    expect bob.wait_for_exit(2s) == 4
    expect bob.stdout() == wait_for_ann
    expect run_command("v status") == before
  })
}

// --- Showing and closing

test "show prints an open draft as a change, and says why it can't print another" with scenarios {
  with_voyage(() => {
    write_change("swap", "add,C,Oslo,Brest,9.500,1.50,0\nremove,B,,,,,")
    expect run_command("v draft swap --as ann").exit_code == 0
    expect run_command("v show 1") == shown("remove,B,,,,,\nadd,C,Oslo,Brest,9.5,1.5,0")
    expect run_command("v show 2") == stopped(1, "there's no draft 2")

    (word, outcome) = each(("commit", "committed"), ("drop", "dropped"))
    expect run_command("v {word} 1 --as ann").exit_code == 0
    expect run_command("v show 1") == stopped(1, "draft 1 has already been {outcome}")
  })
}

test "a draft is closed once, by its planner, who may safely ask again" with scenarios {
  with_voyage(() => {
    expect run_command("v draft add-c") == stopped(2, "say who you are, with --as NAME")
    expect run_command("v draft add-c --as ann").exit_code == 0
    expect run_command("v drop 1 --as bob") == stopped(1, "draft 1 belongs to ann")
    expect run_command("v commit 2 --as ann") == stopped(1, "there's no draft 2")
    for _ in 0..2 {
      expect run_command("v commit 1 --as ann") == said("Draft 1 is committed.")
    }

    expect run_command("v commit 1 --as bob") == stopped(1, "draft 1 belongs to ann")
    expect run_command("v drop 1 --as ann") == stopped(1, "draft 1 has already been committed")
  })
}
