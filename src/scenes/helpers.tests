// What the scenes in this folder share. A scene runs the real main on a simulated machine.
import io
import server/scenarios {
  CommandResult, HostProcess, becomes_true, main_host, read_file, run_command, start_command,
  write_file,
}
import /src/main

// --- Sheets

pub const limits_sheet = """
  from,to,min_weight,max_weight,min_trim,max_trim,min_list,max_list
  Oslo,Brest,0,100,-500,500,-50,50
  Brest,Cadiz,0,80,-500,500,-50,50
  """

pub const other_ports_sheet: Text = limits_sheet.replace("Oslo", "Bergen")

// The usual limits, except for the weight on the first leg.
pub fn first_leg_taking(min: Int, max: Int) -> Text {
  limits_sheet.replace(",0,100,", ",{min},{max},")
}

pub const cargo_sheet = """
  container,from,to,weight,forward,starboard
  A,Oslo,Cadiz,40,2.5,0
  B,Oslo,Brest,30,-5,1

  """

pub const example_cargo = """
  container,from,to,weight,forward,starboard
  TIMBER1,Oslo,Cadiz,30,2.5,0
  PAPER1,Oslo,Brest,28,-5,1
  STEEL1,Oslo,Brest,30,4,-1
  """

pub const change_header = "action,container,from,to,weight,forward,starboard\n"

pub fn write_change(name: Str, rows: Str) { write_file(name, "{change_header}{rows}\n") }

pub const limits_header = "from,to,min_weight,max_weight,min_trim,max_trim,min_list,max_list\n"

pub fn write_limits(name: Str, rows: Str) { write_file(name, "{limits_header}{rows}\n") }

// --- Voyages to start from

pub fn with_sheets(scene: fn()) {
  scenarios.run(main.main, autostart: false, () => {
    write_file("limits.csv", limits_sheet)
    write_file("cargo.csv", cargo_sheet)
    scene()
  })
}

// The voyage is in the folder v, with room for 30 t on its first leg and 40 t on its second.
pub fn with_voyage(scene: fn()) {
  with_sheets(() => {
    expect run_command("v init limits.csv cargo.csv")
      == said("Started a voyage of 2 legs, with 2 containers.")
    write_change("add-c", "add,C,Oslo,Cadiz,20,0,0")
    write_change("add-d", "add,D,Oslo,Brest,25,0,0")
    write_change("remove-b", "remove,B,,,,,")
    scene()
  })
}

// Ann's draft 1 would add C, which leaves 10 t on the first leg.
pub fn with_open_draft(scene: fn()) {
  with_voyage(() => {
    write_change("add-e", "add,E,Oslo,Brest,6,0,0")
    write_change("add-f", "add,F,Oslo,Brest,6,0,0")
    expect run_command("v draft add-c --as ann").exit_code == 0
    scene()
  })
}

// Ann's draft 1 would add C, and bob's draft 2 would remove B. The change in more-c has to wait for
// bob's.
pub fn with_two_drafts(scene: fn()) {
  with_open_draft(() => {
    expect run_command("v draft remove-b --as bob") == said("Granted as draft 2.")
    write_change("more-c", "add,C,Oslo,Cadiz,35,0,0")
    scene()
  })
}

// The voyage in v is the example's, with 88 t aboard of 100 on its first leg.
pub fn with_example_voyage(scene: fn()) {
  with_sheets(() => {
    write_file("cargo.csv", example_cargo)
    expect run_command("v init limits.csv cargo.csv")
      == said("Started a voyage of 2 legs, with 3 containers.")
    scene()
  })
}

// The first cargo is as a spreadsheet saves it. Ann's draft 1 would remove PAPER1, and bob's draft
// 2 would add FISH1.
pub fn with_three_legs(scene: fn()) {
  with_sheets(() => {
    write_limits(
      "limits.csv",
      """
        Oslo,Le Havre,0,100,-500,500,-50,50
        Le Havre,Cadiz,0,80,-500,500,-50,50
        Cadiz,Genoa,0,60,-500,500,-50,50
        """,
    )

    write_file(
      "cargo.csv",
      "\u{feff}Container, From,To,Weight,Forward,Starboard,Shipper\r\n"
        + "STEEL1,Le Havre,Cadiz,30.250,4,-1,\r\n"
        + ",,,,,,\r\n"
        + " PAPER1 ,Oslo,Le Havre,40,-5,1,mill\r\n"
        + "\"BOX, 7\",Oslo,Genoa,20,1.50,0,\r\n",
    )

    expect run_command("v init limits.csv cargo.csv")
      == said("Started a voyage of 3 legs, with 3 containers.")
    expect run_command("v draft - --as ann", input: "action,container\nremove,PAPER1\n")
      == said("Granted as draft 1.")
    write_change("fish.csv", "add,FISH1,Oslo,Cadiz,25,0,0")
    expect run_command("v draft fish.csv --as bob") == said("Granted as draft 2.")
    scene()
  })
}

// A build that couldn't amend drafts saved this, on one line.
const plan_before_amendments = """
  \{"voyage":4511455616301839,"ports":["Oslo","Brest","Cadiz"],
  "limits":[\{"leg":0,"measure":"weight","min":0.00000,"max":100.00000},
  \{"leg":0,"measure":"trim","min":-500.00000,"max":500.00000},
  \{"leg":0,"measure":"list","min":-50.00000,"max":50.00000},
  \{"leg":1,"measure":"weight","min":0.00000,"max":80.00000},
  \{"leg":1,"measure":"trim","min":-500.00000,"max":500.00000},
  \{"leg":1,"measure":"list","min":-50.00000,"max":50.00000}],
  "settled":[\{"id":"TIMBER1","load_port":0,"discharge_port":2,"weight":30.000,
  "forward":2.50,"starboard":0.00},
  \{"id":"STEEL1","load_port":0,"discharge_port":1,"weight":30.000,"forward":4.00,
  "starboard":-1.00}],
  "drafts":[\{"number":1,"planner":"ann","removes":[],"adds":[\{"id":"FISH1","load_port":0,
  "discharge_port":2,"weight":8.000,"forward":-8.00,"starboard":1.20}]},
  \{"number":2,"planner":"bob","removes":[\{"id":"PAPER1","load_port":0,"discharge_port":1,
  "weight":28.000,"forward":-5.00,"starboard":1.00}],"adds":[]}],"granted":2,"holds":[],
  "closed":[]}
  """

// This is the example's voyage. Ann's draft 1 would add FISH1, and bob's draft 2 would remove
// PAPER1.
pub fn with_earlier_folder(scene: fn()) {
  with_sheets(() => {
    expect run_command("v init limits.csv").exit_code == 0
    write_file("v/plan.json", plan_before_amendments.replace("\n", ""))
    scene()
  })
}

// The same, once ann has amended her draft to add WOOL1 and move STEEL1 as well.
pub fn with_amended_draft(scene: fn()) {
  with_earlier_folder(() => {
    write_change(
      "new.csv",
      """
        add,WOOL1,Oslo,Brest,4.000,2,0
        add,STEEL1,Oslo,Brest,30,3.50,-1
        remove,STEEL1,,,,,
        add,FISH1,Oslo,Cadiz,8,-6,1.2
        """,
    )
    expect run_command("v amend 1 new.csv --as ann") == said("Draft 1 is amended.")
    scene()
  })
}

// --- Acting

// Starts a session in which ann holds the draft that would add C.
pub fn start_holding() -> HostProcess {
  ann = start_command("v hold add-c --as ann")
  expect becomes_true(1s, () => ann.stdout() == "Granted as draft 1.\n")
  ann
}

// Each of these changes the plan, if it's typed at the session that `start_holding` starts.
pub const session_replies: List<Text> = ["commit", "drop", "amend add-d"]

// Starts a command, and suspends it as Ctrl-Z would while it reads the plan.
pub fn start_suspended(arguments: Str) -> HostProcess {
  scenarios.set_disk_fault(:stalled("v/plan.json"))
  command = start_command(arguments)
  expect command.wait_for_exit(1s) is none
  command.signal(:stop)
  scenarios.set_disk_fault(:ok)
  command
}

// Gives a waiting command the whole of its input.
pub fn pipe_in(command: HostProcess, text: Str) {
  command.type_text(text)
  command.close_input()
}

pub fn revise_to(min: Int, max: Int) -> CommandResult {
  run_command("v limits -", input: first_leg_taking(min, max))
}

pub fn rearrange(change: fn() fails io.Error) {
  main_host().run_function(() => change() catch e { panic("{e}") })
}

// --- Looking

pub fn text_of(file: Str) -> Text { read_file(file) else panic("the test has written {file}") }

pub fn saved_plan(folder: Str = "v") -> Text { text_of("{folder}/plan.json") }

pub fn has_c() -> Bool { run_command("v cargo").stdout.contains("\nC,") }

// --- Answers

pub fn said(text: Str, exit_code: Int = 0) -> CommandResult {
  CommandResult { exit_code, stdout: "{text}\n" }
}

pub fn stopped(exit_code: Int, message: Str) -> CommandResult {
  CommandResult { exit_code, stderr: "margins: {message}\n" }
}

// What `show` prints for a draft with these rows.
pub fn shown(rows: Str) -> CommandResult { said(change_header + rows) }

pub const wait_for_ann = """
  Wait for draft 1.
    the weight from Oslo to Brest would be 95 to 115 t, and has to be 0 to 100 t
    draft 1 (ann) would change the weight from Oslo to Brest by +20 t

  """

pub const revised = "The limits are revised."

pub const replaced = "margins: v: the voyage was replaced while this command ran\n"

pub const overtaken = "margins: draft 1 was amended by another command while this one ran\n"
