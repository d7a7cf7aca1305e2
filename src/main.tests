// These tests run the real main on a simulated machine.
import server/scenarios {
  CommandResult, check_all_or_nothing, check_concurrent, read_file, run_command, write_file,
}

const limits_sheet = """
  from,to,min_weight,max_weight,min_trim,max_trim,min_list,max_list
  Oslo,Brest,0,100,-500,500,-50,50
  Brest,Cadiz,0,80,-500,500,-50,50
  """

const cargo_sheet = """
  container,from,to,weight,forward,starboard
  A,Oslo,Cadiz,40,2.5,0
  B,Oslo,Brest,30,-5,1

  """

fn with_sheets(scene: fn()) {
  scenarios.run(main, autostart: false, () => {
    write_file("limits.csv", limits_sheet)
    write_file("cargo.csv", cargo_sheet)
    scene()
  })
}

// The voyage is in the folder v, with room for 30 t on its first leg and 40 t on its second.
fn with_voyage(scene: fn()) {
  with_sheets(() => {
    expect run_command("v init limits.csv cargo.csv")
      == said("Started a voyage of 2 legs, with 2 containers.")
    scene()
  })
}

fn said(text: Str, exit_code: Int = 0) -> CommandResult {
  CommandResult { exit_code, stdout: "{text}\n" }
}

fn stopped(exit_code: Int, message: Str) -> CommandResult {
  CommandResult { exit_code, stderr: "margins: {message}\n" }
}

test "a new voyage shows its cargo and its margins" with scenarios {
  with_voyage(() => {
    expect run_command("v cargo") == CommandResult { stdout: cargo_sheet }
    expect run_command("v status") == said("""
      Leg             Total       Committed  With drafts       Limits        Margin
      Oslo to Brest   weight (t)         70           70     0 to 100    -70 to +30
      Oslo to Brest   trim (t·m)        -50          -50  -500 to 500  -450 to +550
      Oslo to Brest   list (t·m)         30           30    -50 to 50    -80 to +20
      Brest to Cadiz  weight (t)         40           40      0 to 80    -40 to +40
      Brest to Cadiz  trim (t·m)        100          100  -500 to 500  -600 to +400
      Brest to Cadiz  list (t·m)          0            0    -50 to 50    -50 to +50

      No drafts are open.
      """)
  })
}

test "a voyage can't start outside its limits, or on top of another" with scenarios {
  with_voyage(() => {
    write_file("heavy.csv", cargo_sheet + "C,Brest,Cadiz,41,0,0")
    expect run_command("w init limits.csv heavy.csv") == stopped(
      2,
      "at the start, the weight from Brest to Cadiz would be 81 t, and has to be 0 to 80 t",
    )
    expect run_command("w init cargo.csv").exit_code == 2
    expect run_command("w init none.csv") == stopped(2, "none.csv: no such file or folder")
    expect run_command("w status") == stopped(1, "w: there's no voyage here. Start one with init")
    expect run_command("v init limits.csv") == stopped(1, "v: there's already a voyage here")
    expect run_command("v cargo").stdout == cargo_sheet
  })
}

test "a damaged plan is reported" with scenarios {
  with_voyage(() => {
    saved = read_file("v/plan.json") else panic("init saves the plan")
    (good, bad) = each(("40.000", "400.000"), (`"B"`, `"A"`), (`,"Cadiz"`, ""), ("}", ""))
    write_file("v/plan.json", saved.replace(good, bad))
    result = run_command("v status")
    expect result.exit_code == 1 and result.stderr.starts_with("margins: v: plan.json is damaged: ")
  })
}

test "a voyage is started whole or not at all" with scenarios {
  with_sheets(() => check_all_or_nothing("v init limits.csv cargo.csv", reads: ["v cargo"]))
}

test "of two voyages that start at once in a folder, one wins" with scenarios {
  with_sheets(() => check_concurrent("v init limits.csv cargo.csv", "v init limits.csv", reads: [
    "v cargo",
  ]))
}
