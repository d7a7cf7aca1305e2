// A session's draft lasts just as long as the session. See replaced.tests for a replaced plan.
import io
import server/scenarios {
  CommandResult, check_concurrent, main_host, remove_file, run_command, start_command, write_file,
}
import ./helpers {
  cargo_sheet, has_c, overtaken, rearrange, said, saved_plan, session_replies, shown, start_holding,
  stopped, wait_for_ann, with_amended_draft, with_three_legs, with_voyage, write_change,
}

// --- Ending

test "a session keeps its room until its planner decides" with scenarios {
  (word, outcome) = each(("commit", "committed"), ("drop", "dropped"))
  with_voyage(() => {
    ann = start_holding()
    ann.type_text("perhaps\n")
    expect ann.wait_for_exit(1h) is none
    expect run_command("v status").stdout.contains("Draft 1 (ann), held by a running session")
    expect run_command("v draft add-d --as bob")
      == CommandResult { exit_code: 4, stdout: wait_for_ann }

    ann.type_text("{word}\n")
    expect ann.wait_for_exit(1s) == 0
    expect ann.stdout().ends_with("Draft 1 is {outcome}.\n")
    expect has_c() == (word == "commit")
  })
}

test "a session learns that its planner closed its draft from elsewhere" with scenarios {
  with_voyage(() => {
    ann = start_holding()
    expect run_command("v commit 1 --as ann") == said("Draft 1 is committed.")
    (word, exit_code) = each(("commit", 0), ("drop", 1))
    ann.type_text("{word}\n")
    expect ann.wait_for_exit(1s) == exit_code and has_c()
  })
}

test "a session whose input ends drops its draft" with scenarios {
  with_voyage(() => {
    expect run_command("v hold add-c --as ann") == CommandResult {
      exit_code: 1,
      stdout: "Granted as draft 1.\nDraft 1 is dropped.\n",
      stderr: "Type commit, drop or amend FILE.\nmargins: the input ended without a decision\n",
    }
  })
}

test "a session that's refused ends at once, and changes nothing" with scenarios {
  with_three_legs(() => {
    before = saved_plan()
    write_change("wrong.csv", "add,STEEL1,Cadiz,Genoa,10,0,-5.01\nremove,GONE1,,,,,")
    expect run_command("v hold wrong.csv --as cat", input: "commit\n") == said(
      """
        Refused.
          GONE1 isn't aboard
          STEEL1 is already aboard
          the list from Cadiz to Genoa would be -50.1 t·m, and has to be -50 to 50 t·m
        """,
      exit_code: 3,
    )

    expect saved_plan() == before
  })
}

test "an unknown reply is no decision, so the draft is dropped when the input ends" with scenarios {
  with_three_legs(() => {
    cargo = run_command("v cargo")
    write_change("salt.csv", "add,SALT1,Cadiz,Genoa,40,0,0")
    session = run_command("v hold salt.csv --as cat", input: "perhaps\n")
    expect session.exit_code == 1 and session.stderr.contains("decision")
    expect session.stdout == "Granted as draft 3.\nDraft 3 is dropped.\n"
    expect run_command("v drop 3 --as cat") == said("Draft 3 is dropped.")
    expect run_command("v cargo") == cargo
  })
}

test "a session that's killed gives its room to a waiting planner" with scenarios {
  with_voyage(() => {
    ann = start_holding()
    bob = start_command("v draft add-d --as bob --wait 1h")
    expect bob.wait_for_exit(5s) is none
    ann.signal(each(:kill, :int, :hup))
    expect bob.wait_for_exit(3s) == 0
    expect run_command("v commit 1 --as ann") == stopped(1, "draft 1 has already been dropped")
  })
}

test "a power cut drops the drafts of sessions, and keeps the others" with scenarios {
  with_voyage(() => {
    _ = start_holding()
    expect run_command("v draft remove-b --as bob").exit_code == 0
    scenarios.power_loss()
    status = run_command("v status").stdout
    expect not status.contains("Draft 1") and status.contains("Draft 2 (bob)\n")
  })
}

// --- Telling whether a session is running

test "a session keeps its room if its lock file is deleted or replaced" with scenarios {
  with_voyage(() => {
    ann = start_holding()
    remove_file("v/sessions")
    if each(false, true) { write_file("v/sessions", "") }
    expect run_command("v draft add-d --as bob")
      == CommandResult { exit_code: 4, stdout: wait_for_ann }

    if each(false, true) {
      ann.type_text("commit\n")
      expect ann.wait_for_exit(1s) == 0 and has_c()
    } else {
      ann.signal(:kill)
      expect run_command("v draft add-d --as bob") == said("Granted as draft 2.")
    }
  })
}

test "a session that can't be checked keeps its room, and blocks nobody's commit" with scenarios {
  with_voyage(() => {
    ann = start_holding()
    expect run_command("v draft remove-b --as bob") == said("Granted as draft 2.")
    ann.signal(:kill)
    main_host().edit_disk(disk => disk.denied = ["v/sessions"])
    expect run_command("v commit 2 --as bob") == said("Draft 2 is committed.")
    expect run_command("v status").stdout.contains("Draft 1 (ann), held by a running session")
    expect run_command("v drop 1 --as ann") == said("Draft 1 is dropped.")
  })
}

test "a session isn't taken for dead while it commits" with scenarios {
  with_voyage(
    () => check_concurrent(
      "v draft add-d --as bob --wait 1h",
      "v hold add-c --as ann --wait 1h",
      reads: ["v status", "v cargo"],
      second_input: "commit\n",
    )
  )
}

// --- Amending

test "a session commits its latest change, or else drops the whole draft" with scenarios {
  with_voyage(() => {
    ann = start_holding()
    write_change("-", "add,E,Oslo,Brest,1,0,0")
    ann.type_text("amend -\n")
    expect ann.wait_for_exit(1s) is none and ann.stdout().ends_with("Draft 1 is amended.\n")
    expect run_command("v show 1") == shown("add,E,Oslo,Brest,1,0,0")

    expect run_command("v amend 1 add-d --as ann") == said("Draft 1 is amended.")
    expect run_command("v status").stdout.contains("Draft 1 (ann), held by a running session")
    if each(false, true) {
      ann.type_text("amend remove-b\n")
      expect ann.wait_for_exit(1s) is none
      expect run_command("v show 1") == shown("remove,B,,,,,")
      ann.signal(:kill)
      expect run_command("v cargo").stdout == cargo_sheet
    } else {
      ann.type_text("commit\n")
      expect ann.wait_for_exit(1s) == 0
      expect run_command("v cargo").stdout == cargo_sheet + "D,Oslo,Brest,25,0,0\n"
    }

    expect run_command("v status").stdout.ends_with("No drafts are open.\n")
  })
}

test "a session goes on with its old change after an amendment that isn't granted" with scenarios {
  (file, words) = each(
    ("heavy", "Refused.\n"),
    ("remove-b", "Wait for draft 2.\n"),
    ("missing", "margins: missing: no such file or folder\n"),
    ("limits.csv", "margins: limits.csv: the first line has to name the columns"),
    ("v/sessions", "margins: v/sessions: the first line has to name the columns"),
    ("v", "margins: v: "),
    ("a\u{0}b", "margins: "),
  )

  with_voyage(() => {
    ann = start_holding()
    expect run_command("v draft remove-b --as bob").exit_code == 0
    write_change("heavy", "add,C,Oslo,Cadiz,61,0,0")
    ann.type_text("amend {file}\n")
    expect ann.wait_for_exit(1s) is none and (ann.stdout() + ann.stderr()).contains(words)
    expect run_command("v show 1") == shown("add,C,Oslo,Cadiz,20,0,0")
    ann.type_text("commit\n")
    expect ann.wait_for_exit(1s) == 0 and has_c()
  })
}

test "a session amends until it's granted, and commits that change beside other drafts"
    with scenarios {
  with_amended_draft(() => {
    write_change("salt10.csv", "add,SALT1,Brest,Cadiz,10,1,0")
    write_change("salt60.csv", "add,SALT1,Brest,Cadiz,60,1,0")
    write_change("more salt.csv", "add,SALT1,Brest,Cadiz,42,1,0")
    typed = "amend missing.csv\namend salt60.csv\namend more salt.csv\ncommit\n"
    session = run_command("v hold salt10.csv --as cat", input: typed)
    expect session.stderr.contains("missing.csv")
    expect CommandResult { ..session, stderr: "" } == said("""
      Granted as draft 3.
      Refused.
        the weight from Brest to Cadiz would be 90 to 98 t, and has to be 0 to 80 t
      Draft 3 is amended.
      Draft 3 is committed.
      """)

    expect run_command("v amend 3 salt10.csv --as cat")
      == stopped(1, "draft 3 has already been committed")
    expect run_command("v status") == said("""
      Leg             Total       Committed  With drafts       Limits        Margin
      Oslo to Brest   weight (t)         88    60 to 100     0 to 100      -60 to 0
      Oslo to Brest   trim (t·m)         55     0 to 195  -500 to 500  -500 to +305
      Oslo to Brest   list (t·m)         -2   -30 to 7.6    -50 to 50  -20 to +42.4
      Brest to Cadiz  weight (t)         72     72 to 80      0 to 80      -72 to 0
      Brest to Cadiz  trim (t·m)        117    69 to 117  -500 to 500  -569 to +383
      Brest to Cadiz  list (t·m)          0     0 to 9.6    -50 to 50  -50 to +40.4

      Draft 1 (ann)
        remove STEEL1, 30 t, Oslo to Brest
        add WOOL1, 4 t, Oslo to Brest
        add STEEL1, 30 t, Oslo to Brest
        add FISH1, 8 t, Oslo to Cadiz

      Draft 2 (bob)
        remove PAPER1, 28 t, Oslo to Brest
      """)
  })
}

test "a session's amendment doesn't overwrite a newer one, and the session goes on" with scenarios {
  with_voyage(() => {
    ann = start_holding()
    scenarios.set_disk_fault(:stalled("add-d"))
    ann.type_text("amend add-d\n")
    expect ann.wait_for_exit(1s) is none
    expect run_command("v amend 1 add-c --as ann") == said("Draft 1 is amended.")
    scenarios.set_disk_fault(:ok)
    expect ann.wait_for_exit(1s) is none and ann.stderr().contains(overtaken)

    ann.type_text("commit\n")
    expect ann.wait_for_exit(1s) == 0 and has_c()
  })
}

test "a session can't amend a draft that's closed, or is no longer its own" with scenarios {
  (ending, message) = each(
    ("commit", "draft 1 has already been committed"),
    ("drop", "draft 1 has already been dropped"),
    ("restore", "v: the voyage was replaced while this command ran"),
  )

  with_voyage(() => {
    backup = saved_plan()
    ann = start_holding()
    is_reading = each(false, true)
    if is_reading {
      scenarios.set_disk_fault(:stalled("add-d"))
      ann.type_text("amend add-d\n")
      expect ann.wait_for_exit(1s) is none
    }

    if ending == "restore" {
      write_file("v/plan.json", backup)
      expect run_command("v draft add-c --as ann") == said("Granted as draft 1.")
    } else {
      expect run_command("v {ending} 1 --as ann").exit_code == 0
    }

    before = saved_plan()
    if is_reading { scenarios.set_disk_fault(:ok) } else { ann.type_text("amend missing\n") }
    expect ann.wait_for_exit(1s) == 1 and ann.stderr().ends_with("margins: {message}\n")
    expect ann.stdout() == "Granted as draft 1.\n" and saved_plan() == before
  })
}

// --- A full disk, or a damaged or missing plan

test "a session keeps its draft while the disk is too full to commit it" with scenarios {
  with_voyage(() => {
    ann = start_holding()
    main_host().edit_disk(disk => disk.free_bytes = 0)
    ann.type_text("commit\n")
    expect ann.wait_for_exit(1s) is none
    expect ann.stderr().contains("margins: v/plan.json: ") and not has_c()

    main_host().edit_disk(disk => disk.free_bytes = 1 << 30)
    ann.type_text("commit\n")
    expect ann.wait_for_exit(1s) == 0 and has_c()
  })
}

test "a session goes on after an amendment meets a full disk or a damaged plan" with scenarios {
  with_voyage(() => {
    ann = start_holding()
    saved = saved_plan()
    write_file("v/plan.json", "")
    ann.type_text("amend add-d\n")
    expect ann.wait_for_exit(1s) is none and ann.stderr().contains("margins: plan.json is damaged")

    write_file("v/plan.json", saved)
    main_host().edit_disk(disk => disk.free_bytes = 0)
    ann.type_text("amend add-d\n")
    expect ann.wait_for_exit(1s) is none and ann.stderr().contains("margins: v/plan.json: ")

    main_host().edit_disk(disk => disk.free_bytes = 1 << 30)
    ann.type_text("commit\n")
    expect ann.wait_for_exit(1s) == 0 and has_c()
    expect ann.stdout() == "Granted as draft 1.\nDraft 1 is committed.\n"
  })
}

test "a session keeps its draft if the plan is cut short when it's told to commit" with scenarios {
  with_voyage(() => {
    ann = start_holding()
    saved = saved_plan()
    write_file("v/plan.json", saved[..100])
    ann.type_text("commit\n")
    expect ann.wait_for_exit(1s) is none and ann.stderr().contains("margins: plan.json is damaged")

    write_file("v/plan.json", saved)
    ann.type_text("commit\n")
    expect ann.wait_for_exit(1s) == 0 and has_c()
  })
}

// What may be wrong with the folder for a while, and what a session then says.
table Outage     | words: Str {
  plan_cut_short | "plan.json is damaged"
  plan_empty     | "plan.json is damaged"
  plan_unsound   | "plan.json is damaged"
  plan_missing   | "there's no voyage here"
  plan_denied    | "access is denied"
  folder_missing | "there's no voyage here"
  folder_empty   | "there's no voyage here"
  folder_is_file | "it isn't a folder"
}

// Runs `scene` during the outage, and then puts everything back.
fn during(outage: Outage, scene: fn()) {
  saved = saved_plan()
  is_folder_away = outage is :folder_missing | :folder_empty | :folder_is_file
  if is_folder_away { rearrange(() => io.rename("v", "aside")) }
  match outage {
    :plan_cut_short => write_file("v/plan.json", saved[..saved.size / 2])
    :plan_empty => write_file("v/plan.json", "")
    :plan_unsound => write_file("v/plan.json", saved.replace("40.000", "400.000"))
    :plan_missing => remove_file("v/plan.json")
    :plan_denied => main_host().edit_disk(disk => disk.denied = ["v/plan.json"])
    :folder_missing => {}
    :folder_empty => rearrange(() => io.make_folders("v"))
    :folder_is_file => write_file("v", "")
  }

  scene()
  main_host().edit_disk(disk => disk.denied = [])
  if is_folder_away {
    rearrange(() => {
      io.remove("v")
      io.rename("aside", "v")
    })
  } else {
    write_file("v/plan.json", saved)
  }
}

test "whatever is wrong with the folder, a session says so, keeps its draft and asks again"
    with scenarios {
  (outage, reply) = (each(Outage.all), each(session_replies))
  with_voyage(() => {
    ann = start_holding()
    before = run_command("v status")
    during(outage, () => {
      ann.type_text("{reply}\n")
      expect ann.wait_for_exit(1m) is none and ann.stdout() == "Granted as draft 1.\n"
      expect ann.stderr().contains(outage.words)
      expect ann.stderr().count("Type commit, drop or amend FILE.\n") == 2
    })

    expect run_command("v status") == before
    ann.type_text("commit\n")
    expect ann.wait_for_exit(1s) == 0 and has_c()
  })
}

test "a session whose input ends while something is wrong with the folder still ends"
    with scenarios {
  outage = each(Outage.all)
  with_voyage(() => {
    ann = start_holding()
    during(outage, () => {
      ann.type_text("commit\n")
      ann.close_input()
      expect ann.wait_for_exit(1s) == 1 and ann.stdout() == "Granted as draft 1.\n"
    })

    expect run_command("v commit 1 --as ann") == stopped(1, "draft 1 has already been dropped")
  })
}
