// Revising the limits.
import server/scenarios { becomes_true, run_command, start_command, write_file }
import ./helpers {
  first_leg_taking, has_c, limits_header, pipe_in, revise_to, revised, said, saved_plan,
  start_holding, stopped, with_example_voyage, with_open_draft, with_two_drafts, with_voyage,
  write_change, write_limits,
}

// --- Answers

test "the limits are refused or revised, and then judge changes and show in status" with scenarios {
  with_example_voyage(() => {
    write_limits("shallow", "Oslo,Brest,0,87.999,-500,500,-1,50\nBrest,Cadiz,0,80,-500,70,-50,50")
    expect run_command("v limits shallow") == said(
      """
        Refused.
          the weight from Oslo to Brest would be 88 t, and has to be 0 to 87.999 t
          the list from Oslo to Brest would be -2 t·m, and has to be -1 to 50 t·m
          the trim from Brest to Cadiz would be 75 t·m, and has to be -500 to 70 t·m
        """,
      exit_code: 3,
    )

    write_limits("short", "Oslo,Brest,0,120,-500,500,-50,50")
    expect run_command("v limits short") == stopped(
      2,
      "short: the legs differ from those of the voyage, which runs Oslo to Brest to Cadiz",
    )

    exact = limits_header + "Oslo,Brest,0,88,55,500,-50,50\nBrest,Cadiz,0,80,-500,500,-50,50\n"
    expect run_command("v limits -", input: exact) == said(revised)
    write_change("salt", "add,SALT1,Brest,Cadiz,10,1,0")
    expect run_command("v draft salt --as ann") == said("Granted as draft 1.")

    write_limits("deep", "Oslo,Brest,0,112.5,-400,400,-50,60\nBrest,Cadiz,10,90,-500,500,-40,40")
    expect run_command("v limits deep") == said(revised)
    write_change("fish", "add,FISH1,Oslo,Cadiz,24.5,-8,1.2")
    expect run_command("v draft fish --as bob") == said("Granted as draft 2.")
    expect run_command("v status") == said("""
      Leg             Total       Committed  With drafts       Limits        Margin
      Oslo to Brest   weight (t)         88  88 to 112.5   0 to 112.5      -88 to 0
      Oslo to Brest   trim (t·m)         55   -141 to 55  -400 to 400  -259 to +345
      Oslo to Brest   list (t·m)         -2   -2 to 27.4    -50 to 60  -48 to +32.6
      Brest to Cadiz  weight (t)         30   30 to 64.5     10 to 90  -20 to +25.5
      Brest to Cadiz  trim (t·m)         75   -121 to 85  -500 to 500  -379 to +415
      Brest to Cadiz  list (t·m)          0    0 to 29.4    -40 to 40  -40 to +10.6

      Draft 1 (ann)
        add SALT1, 10 t, Brest to Cadiz

      Draft 2 (bob)
        add FISH1, 24.5 t, Oslo to Cadiz
      """)
  })
}

test "limits that an open draft could break are refused, and the draft can still commit"
    with scenarios {
  // The committed 70 t fits the first two. The last fits only if the drafts end in one way.
  (min, max) = each((0, 89), (41, 100), (0, 69))
  with_two_drafts(() => {
    before = saved_plan()
    reason = "the weight from Oslo to Brest would be 40 to 90 t, and has to be {min} to {max} t"
    expect revise_to(min, max) == said("Refused.\n  {reason}", exit_code: 3)
    expect saved_plan() == before

    expect run_command("v commit 1 --as ann") == said("Draft 1 is committed.")
    expect run_command("v commit 2 --as bob") == said("Draft 2 is committed.")
    expect revise_to(min, max) == said(revised)
  })
}

test "limits reports a bad file as init does, or a missing voyage, and changes nothing"
    with scenarios {
  file = each("missing", "cargo.csv", "crossed", "empty")
  with_open_draft(() => {
    write_file("crossed", first_leg_taking(101, 100))
    write_file("empty", "")
    before = saved_plan()
    result = run_command("v limits {file}")
    expect result.exit_code == 2 and result == run_command("w init {file}")
    expect saved_plan() == before
    expect run_command("w limits limits.csv")
      == stopped(1, "w: there's no voyage here. Start one with init")
  })
}

test "limits that are slow to come delay nobody, and meet the plan as it then is" with scenarios {
  (max, exit_code) = each((89, 3), (90, 0))
  with_voyage(() => {
    slow = start_command("v limits -")
    expect slow.wait_for_exit(5s) is none
    expect revise_to(0, 95) == said(revised)
    expect run_command("v draft add-c --as ann") == said("Granted as draft 1.")

    pipe_in(slow, first_leg_taking(0, max))
    expect slow.wait_for_exit(1s) == exit_code
    expect run_command("v status").stdout.contains(" 0 to {if exit_code == 0 { max } else { 95 }} ")
    expect run_command("v commit 1 --as ann") == said("Draft 1 is committed.")
  })
}

// --- Commands that are waiting, and sessions

test "a waiting command is judged by the new limits at once" with scenarios {
  (asking, grant) = each(
    ("draft add-g", "Granted as draft 3."),
    ("hold add-g", "Granted as draft 3."),
    ("amend 1 more-c", "Draft 1 is amended."),
  )

  with_two_drafts(() => {
    write_change("add-g", "add,G,Oslo,Brest,15,0,0")
    ann = start_command("v {asking} --as ann --wait 1h")
    expect ann.wait_for_exit(5s) is none

    // Each would bring the first leg to 105 t at most.
    expect revise_to(0, 104) == said(revised)
    expect ann.wait_for_exit(100ms) is none and ann.stdout() == ""
    expect ann.stderr().contains("has to be 0 to 104 t")

    expect revise_to(0, 105) == said(revised)
    expect becomes_true(100ms, () => ann.stdout() == "{grant}\n")
  })
}

test "a waiting change is refused as soon as the new limits leave it no chance" with scenarios {
  with_open_draft(() => {
    bob = start_command("v draft add-d --as bob --wait 1h")
    expect bob.wait_for_exit(5s) is none
    expect revise_to(0, 90) == said(revised)
    expect bob.wait_for_exit(100ms) == 3
    expect bob.stdout()
      == "Refused.\n  the weight from Oslo to Brest would be 95 to 115 t, and has to be 0 to 90 t\n"
  })
}

test "a session carries on through a revision, and amends under the new limits" with scenarios {
  with_voyage(() => {
    ann = start_holding()
    expect revise_to(0, 90) == said(revised)
    expect run_command("v status").stdout.contains("Draft 1 (ann), held by a running session")
    ann.type_text("amend add-d\ncommit\n")
    expect ann.wait_for_exit(1s) == 0 and has_c()
    expect ann.stdout().contains("would be 95 t, and has to be 0 to 90 t\n")
    expect run_command("v status").stdout.contains(" 0 to 90 ")
  })
}

test "a session's draft blocks a revision only while the session runs" with scenarios {
  with_voyage(() => {
    ann = start_holding()
    expect revise_to(0, 70).exit_code == 3
    ann.signal(:kill)
    expect revise_to(0, 70) == said(revised)
    expect run_command("v commit 1 --as ann") == stopped(1, "draft 1 has already been dropped")
  })
}
