// Starting a voyage, and opening its folder again.
import file_details
import io
import server/scenarios { CommandResult, read_file, run_command, write_file }
import /src/book
import ./helpers {
  cargo_sheet, example_cargo, first_leg_taking, has_c, rearrange, revise_to, revised, said,
  saved_plan, start_holding, stopped, with_amended_draft, with_earlier_folder, with_open_draft,
  with_sheets, with_three_legs, with_voyage, write_change,
}

// --- Starting

test "a new voyage shows its cargo and its margins" with scenarios {
  with_voyage(() => {
    expect run_command("v cargo") == CommandResult { stdout: cargo_sheet }
    expect run_command("v status") == said("""
      Leg             Total       Committed  With drafts       Limits        Margin
      Oslo to Brest   weight (t)         70           70     0 to 100    -70 to +30
      Oslo to Brest   trim (t·m)        -50          -50  -500 to 500  -450 to +550
      Oslo to Brest   list (t·m)         30           30    -50 to 50    -80 to +20
      Brest to Cadiz  weight (t)         40           40      0 to 80    -40 to +40
      Brest to Cadiz  trim (t·m)        100          100  -500 to 500  -600 to +400
      Brest to Cadiz  list (t·m)          0            0    -50 to 50    -50 to +50

      No drafts are open.
      """)
  })
}

test "cargo prints a spreadsheet's containers plainly, and counts no open draft" with scenarios {
  with_three_legs(() => {
    expect run_command("v cargo") == said("""
      container,from,to,weight,forward,starboard
      "BOX, 7",Oslo,Genoa,20,1.5,0
      PAPER1,Oslo,Le Havre,40,-5,1
      STEEL1,Le Havre,Cadiz,30.25,4,-1
      """)
  })
}

test "a voyage can't start outside its limits, or on top of another" with scenarios {
  with_voyage(() => {
    write_file("heavy.csv", cargo_sheet + "C,Brest,Cadiz,41,0,0")
    expect run_command("w init limits.csv heavy.csv") == stopped(
      2,
      "at the start, the weight from Brest to Cadiz would be 81 t, and has to be 0 to 80 t",
    )
    expect run_command("w init cargo.csv").exit_code == 2
    expect run_command("w init none.csv") == stopped(2, "none.csv: no such file or folder")
    expect run_command("w status") == stopped(1, "w: there's no voyage here. Start one with init")
    expect run_command("v init limits.csv") == stopped(1, "v: there's already a voyage here")
    expect run_command("v cargo").stdout == cargo_sheet
  })
}

// --- The folder's name, and links

test "every command takes another spelling of the folder's name as the plain one" with scenarios {
  name = each("w/.", "./w/.", "w//.", "w/./.", "w/./", "w/")
  with_voyage(() => {
    write_file("tight", first_leg_taking(0, 99))
    commands = [
      "init limits.csv cargo.csv",
      "draft add-c",
      "draft add-d --wait 3s",
      "amend 1 add-d",
      "limits tight",
      "commit 1",
      "draft remove-b",
      "show 2",
      "drop 2",
      "hold remove-b",
      "status",
      "cargo",
    ]

    for command in commands {
      typed = "amend remove-b\ncommit\n"
      usual = run_command("USER=ann plain {command}", input: typed)
      expect usual.exit_code is 0 | 4
      expect run_command("USER=ann {name} {command}", input: typed) == usual
    }

    expect run_command("w status") == run_command("plain status")
  })
}

test "a voyage is started, and its cargo corrected and moved, through v/." with scenarios {
  with_sheets(() => {
    write_file("v/notes.txt", "Voyage 12\n")
    write_file("cargo.csv", example_cargo)
    expect run_command("v/. init limits.csv cargo.csv")
      == said("Started a voyage of 2 legs, with 3 containers.")

    write_change("weighed.csv", "remove,STEEL1,,,,,\nadd,STEEL1,Oslo,Brest,40,4,-1")
    expect run_command("v/. draft weighed.csv --as ann") == said("Granted as draft 1.")
    expect run_command("v/. limits -", input: first_leg_taking(0, 90)) == said(
      "Refused.\n  the weight from Oslo to Brest would be 88 to 98 t, and has to be 0 to 90 t",
      exit_code: 3,
    )

    expect run_command("v/. commit 1 --as ann") == said("Draft 1 is committed.")

    write_change("move.csv", "remove,STEEL1,,,,,\nadd,STEEL1,Oslo,Brest,40,5,-1")
    session = run_command("v/. hold move.csv --as bob", input: "commit\n")
    expect CommandResult { ..session, stderr: "" }
      == said("Granted as draft 2.\nDraft 2 is committed.")
  })
}

test "plan.json may be a link to another file in the folder, and stays one" with scenarios {
  with_open_draft(() => {
    rearrange(() => {
      io.rename("v/plan.json", "v/voyage-12.json")
      file_details.make_symlink("voyage-12.json", "v/plan.json")
    })

    before = read_file("v/voyage-12.json")
    expect run_command("v commit 1 --as ann") == said("Draft 1 is committed.")
    expect has_c() and read_file("v/voyage-12.json") != before
  })
}

test "a plan.json that links to a file outside the folder can still be looked at" with scenarios {
  with_voyage(() => {
    rearrange(() => {
      io.rename("v/plan.json", "archived.json")
      file_details.make_symlink("../archived.json", "v/plan.json")
    })

    expect run_command("v cargo") == CommandResult { stdout: cargo_sheet }
  })
}

// --- Damaged plans

test "a damaged plan is reported" with scenarios {
  with_voyage(() => {
    saved = saved_plan()
    (good, bad) = each(("40.000", "400.000"), (`"B"`, `"A"`), (`,"Cadiz"`, ""), ("}", ""))
    write_file("v/plan.json", saved.replace(good, bad))
    result = run_command("v status")
    expect result.exit_code == 1 and result.stderr.starts_with("margins: v: plan.json is damaged: ")
  })
}

test "a plan is damaged if its holds and outcomes don't match its drafts" with scenarios {
  with_voyage(() => {
    _ = start_holding()
    expect run_command("v draft remove-b --as bob").exit_code == 0
    expect run_command("v drop 2 --as bob").exit_code == 0
    saved = saved_plan()
    (good, bad, flaw) = each(
      (`"holds":[{"number":1`, `"holds":[{"number":2`, book.Flaw.stray_hold),
      (`"ann","session"`, `"bob","session"`, book.Flaw.stray_hold),
      (`"holds":[`, `"holds":[{"number":1,"planner":"ann","session":7},`, book.Flaw.stray_hold),
      (`"closed":[{"number":2`, `"closed":[{"number":1`, book.Flaw.miscounted),
      (`"granted":2`, `"granted":3`, book.Flaw.miscounted),
    )

    write_file("v/plan.json", saved.replace(good, bad))
    expect run_command("v status") == stopped(1, "v: plan.json is damaged: {flaw.message}")
  })
}

// --- Folders from earlier builds

test "a draft in an earlier build's folder can be amended by its planner, and shown"
    with scenarios {
  with_amended_draft(() => {
    expect run_command("v amend 1 new.csv --as bob") == stopped(1, "draft 1 belongs to ann")
    expect run_command("v show 1") == said("""
      action,container,from,to,weight,forward,starboard
      remove,STEEL1,,,,,
      add,FISH1,Oslo,Cadiz,8,-6,1.2
      add,STEEL1,Oslo,Brest,30,3.5,-1
      add,WOOL1,Oslo,Brest,4,2,0
      """)
  })
}

test "an earlier build's folder can have its limits revised, and nothing else in it changes"
    with scenarios {
  with_earlier_folder(() => {
    saved = saved_plan()
    expect revise_to(0, 96) == said(revised)
    expect saved_plan() == saved.replace(`"max":100.00000`, `"max":96.00000`)
  })
}
