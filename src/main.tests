// These tests run the real main on a simulated machine.
import file_details
import sim
import server/scenarios {
  HostProcess, becomes_true, read_file, remove_file, run_command, start_command, write_file,
}
import ./plan { Outcome }
import ./scenes/helpers {
  cargo_sheet, change_header, first_leg_taking, has_c, limits_header, other_ports_sheet, overtaken,
  pipe_in, rearrange, replaced, revise_to, revised, said, saved_plan, session_replies, shown,
  start_holding, start_suspended, stopped, text_of, with_earlier_folder, with_example_voyage,
  with_open_draft, with_sheets, with_two_drafts, with_voyage, write_change, write_limits,
}

test "a session doesn't close the draft that has its number in a new voyage" with scenarios {
  with_voyage(() => {
    ann = start_holding()
    remove_file("v/plan.json")
    expect run_command("v init limits.csv cargo.csv").exit_code == 0
    expect run_command("v draft remove-b --as ann") == said("Granted as draft 1.")
    before = run_command("v status")

    ann.type_text(each("commit\n", "drop\n", ""))
    ann.close_input()
    expect ann.wait_for_exit(1s) == 1
    expect ann.stderr().ends_with(replaced)
    expect run_command("v status") == before
  })
}

test "a session doesn't take a new voyage's commit for its own" with scenarios {
  with_voyage(() => {
    ann = start_holding()
    remove_file("v/plan.json")
    expect run_command("v init limits.csv cargo.csv").exit_code == 0
    expect run_command("v draft remove-b --as ann") == said("Granted as draft 1.")
    expect run_command("v commit 1 --as ann") == said("Draft 1 is committed.")

    ann.type_text("commit\n")
    expect ann.wait_for_exit(1s) == 1
    expect ann.stdout() == "Granted as draft 1.\n" and not has_c()
  })
}

test "a change never reaches a voyage that was started after it was asked for" with scenarios {
  asking = each("draft add-d --wait 1h", "hold add-d --wait 1h", "draft -")
  start = each("limits.csv", "limits.csv cargo.csv", "roomy.csv cargo.csv", "other.csv")
  with_open_draft(() => {
    bob = start_command("v {asking} --as bob")
    expect bob.wait_for_exit(5s) is none

    write_file("roomy.csv", first_leg_taking(0, 200))
    write_file("other.csv", other_ports_sheet)
    expect run_command("w init {start}").exit_code == 0

    // With the same cargo and the same draft, the new voyage looks just like the old one.
    if start != "other.csv" and each(false, true) {
      expect run_command("w draft add-c --as ann").exit_code == 0
    }

    write_file("v/plan.json", saved_plan("w"))
    if asking == "draft -" { pipe_in(bob, text_of("add-d")) }
    expect bob.wait_for_exit(5s) == 1 and bob.stdout() == "" and bob.stderr().ends_with(replaced)
    expect saved_plan() == saved_plan("w") and run_command("v status") == run_command("w status")
  })
}

test "voyages that have no id are told apart by their ports" with scenarios {
  with_earlier_folder(() => {
    without_id = saved_plan().replace(`"voyage":4511455616301839,`, "")
    write_file("v/plan.json", without_id)
    (command, sheet) = each(
      ("draft - --as cy", change_header + "add,C,Oslo,Brest,1,0,0"),
      ("amend 1 - --as ann", change_header + "add,C,Oslo,Brest,1,0,0"),
      ("limits -", first_leg_taking(0, 200)),
    )

    slow = start_command("v {command}")
    expect slow.wait_for_exit(5s) is none
    other = without_id.replace("Oslo", "Bergen")
    write_file("v/plan.json", other)
    pipe_in(slow, sheet)
    expect slow.wait_for_exit(1s) == 1 and slow.stderr() == replaced and saved_plan() == other
  })
}

test "an amendment never reaches another draft that has its number" with scenarios {
  change = each("-", "more-c")
  with_two_drafts(() => {
    ann = start_command("v amend 1 {change} --as ann --wait 1h")
    expect ann.wait_for_exit(5s) is none

    // A new voyage has a draft that's just the same, and a restored one has a different draft.
    expect run_command("w init limits.csv cargo.csv").exit_code == 0
    expect run_command("w draft add-c --as ann").exit_code == 0
    saved = saved_plan()
    restarted = saved_plan("w")
    (plan, message) = each((restarted, replaced), (saved.replace(`"C"`, `"G"`), overtaken))

    write_file("v/plan.json", plan)
    pipe_in(ann, text_of("more-c"))
    expect ann.wait_for_exit(5s) == 1 and ann.stdout() == "" and ann.stderr().ends_with(message)
    expect saved_plan() == plan
  })
}

test "the limits are refused or revised, and then judge changes and show in status" with scenarios {
  with_example_voyage(() => {
    write_limits("shallow", "Oslo,Brest,0,87.999,-500,500,-1,50\nBrest,Cadiz,0,80,-500,70,-50,50")
    expect run_command("v limits shallow") == said(
      """
        Refused.
          the weight from Oslo to Brest would be 88 t, and has to be 0 to 87.999 t
          the list from Oslo to Brest would be -2 t·m, and has to be -1 to 50 t·m
          the trim from Brest to Cadiz would be 75 t·m, and has to be -500 to 70 t·m
        """,
      exit_code: 3,
    )

    write_limits("short", "Oslo,Brest,0,120,-500,500,-50,50")
    expect run_command("v limits short") == stopped(
      2,
      "short: the legs differ from those of the voyage, which runs Oslo to Brest to Cadiz",
    )

    exact = limits_header + "Oslo,Brest,0,88,55,500,-50,50\nBrest,Cadiz,0,80,-500,500,-50,50\n"
    expect run_command("v limits -", input: exact) == said(revised)
    write_change("salt", "add,SALT1,Brest,Cadiz,10,1,0")
    expect run_command("v draft salt --as ann") == said("Granted as draft 1.")

    write_limits("deep", "Oslo,Brest,0,112.5,-400,400,-50,60\nBrest,Cadiz,10,90,-500,500,-40,40")
    expect run_command("v limits deep") == said(revised)
    write_change("fish", "add,FISH1,Oslo,Cadiz,24.5,-8,1.2")
    expect run_command("v draft fish --as bob") == said("Granted as draft 2.")
    expect run_command("v status") == said("""
      Leg             Total       Committed  With drafts       Limits        Margin
      Oslo to Brest   weight (t)         88  88 to 112.5   0 to 112.5      -88 to 0
      Oslo to Brest   trim (t·m)         55   -141 to 55  -400 to 400  -259 to +345
      Oslo to Brest   list (t·m)         -2   -2 to 27.4    -50 to 60  -48 to +32.6
      Brest to Cadiz  weight (t)         30   30 to 64.5     10 to 90  -20 to +25.5
      Brest to Cadiz  trim (t·m)         75   -121 to 85  -500 to 500  -379 to +415
      Brest to Cadiz  list (t·m)          0    0 to 29.4    -40 to 40  -40 to +10.6

      Draft 1 (ann)
        add SALT1, 10 t, Brest to Cadiz

      Draft 2 (bob)
        add FISH1, 24.5 t, Oslo to Cadiz
      """)
  })
}

test "limits that an open draft could break are refused, and the draft can still commit"
    with scenarios {
  // The committed 70 t fits the first two. The last fits only if the drafts end in one way.
  (min, max) = each((0, 89), (41, 100), (0, 69))
  with_two_drafts(() => {
    before = saved_plan()
    reason = "the weight from Oslo to Brest would be 40 to 90 t, and has to be {min} to {max} t"
    expect revise_to(min, max) == said("Refused.\n  {reason}", exit_code: 3)
    expect saved_plan() == before

    expect run_command("v commit 1 --as ann") == said("Draft 1 is committed.")
    expect run_command("v commit 2 --as bob") == said("Draft 2 is committed.")
    expect revise_to(min, max) == said(revised)
  })
}

test "limits reports a bad file as init does, or a missing voyage, and changes nothing"
    with scenarios {
  file = each("missing", "cargo.csv", "crossed", "empty")
  with_open_draft(() => {
    write_file("crossed", first_leg_taking(101, 100))
    write_file("empty", "")
    before = saved_plan()
    result = run_command("v limits {file}")
    expect result.exit_code == 2 and result == run_command("w init {file}")
    expect saved_plan() == before
    expect run_command("w limits limits.csv")
      == stopped(1, "w: there's no voyage here. Start one with init")
  })
}

test "a waiting command is judged by the new limits at once" with scenarios {
  (asking, grant) = each(
    ("draft add-g", "Granted as draft 3."),
    ("hold add-g", "Granted as draft 3."),
    ("amend 1 more-c", "Draft 1 is amended."),
  )

  with_two_drafts(() => {
    write_change("add-g", "add,G,Oslo,Brest,15,0,0")
    ann = start_command("v {asking} --as ann --wait 1h")
    expect ann.wait_for_exit(5s) is none

    // Each would bring the first leg to 105 t at most.
    expect revise_to(0, 104) == said(revised)
    expect ann.wait_for_exit(100ms) is none and ann.stdout() == ""
    expect ann.stderr().contains("has to be 0 to 104 t")

    expect revise_to(0, 105) == said(revised)
    expect becomes_true(100ms, () => ann.stdout() == "{grant}\n")
  })
}

test "a waiting change is refused as soon as the new limits leave it no chance" with scenarios {
  with_open_draft(() => {
    bob = start_command("v draft add-d --as bob --wait 1h")
    expect bob.wait_for_exit(5s) is none
    expect revise_to(0, 90) == said(revised)
    expect bob.wait_for_exit(100ms) == 3
    expect bob.stdout()
      == "Refused.\n  the weight from Oslo to Brest would be 95 to 115 t, and has to be 0 to 90 t\n"
  })
}

test "a session carries on through a revision, and amends under the new limits" with scenarios {
  with_voyage(() => {
    ann = start_holding()
    expect revise_to(0, 90) == said(revised)
    expect run_command("v status").stdout.contains("Draft 1 (ann), held by a running session")
    ann.type_text("amend add-d\ncommit\n")
    expect ann.wait_for_exit(1s) == 0 and has_c()
    expect ann.stdout().contains("would be 95 t, and has to be 0 to 90 t\n")
    expect run_command("v status").stdout.contains(" 0 to 90 ")
  })
}

test "a session's draft holds up a revision only while the session runs" with scenarios {
  with_voyage(() => {
    ann = start_holding()
    expect revise_to(0, 70).exit_code == 3
    ann.signal(:kill)
    expect revise_to(0, 70) == said(revised)
    expect run_command("v commit 1 --as ann") == stopped(1, "draft 1 has already been dropped")
  })
}

test "limits that are slow to come hold up nobody, and meet the plan as it then is" with scenarios {
  (max, exit_code) = each((89, 3), (90, 0))
  with_voyage(() => {
    slow = start_command("v limits -")
    expect slow.wait_for_exit(5s) is none
    expect revise_to(0, 95) == said(revised)
    expect run_command("v draft add-c --as ann") == said("Granted as draft 1.")

    pipe_in(slow, first_leg_taking(0, max))
    expect slow.wait_for_exit(1s) == exit_code
    expect run_command("v status").stdout.contains(" 0 to {if exit_code == 0 { max } else { 95 }} ")
    expect run_command("v commit 1 --as ann") == said("Draft 1 is committed.")
  })
}

test "new limits never reach a voyage that was started while they were being read" with scenarios {
  start = each("limits.csv cargo.csv", "other.csv")
  with_voyage(() => {
    slow = start_command("v limits -")
    expect slow.wait_for_exit(5s) is none
    write_file("other.csv", other_ports_sheet)
    remove_file("v/plan.json")
    expect run_command("v init {start}").exit_code == 0
    before = saved_plan()

    pipe_in(slow, first_leg_taking(0, 200))
    expect slow.wait_for_exit(1s) == 1 and slow.stdout() == ""
    expect slow.stderr() == replaced
    expect saved_plan() == before
  })
}

// These all travel on the first leg, which at the start takes 100 t, and has none aboard.
table Crate | tonnes: Int {
  coal      | 60
  fish      | 40
  salt      | 30
  wool      | 11
}

// All of the crates together weigh 141 t.
type Capacity = Int where 0 <= it <= 150

type Step =
  | ask(Crate, is_removal: Bool, in_session: Bool)
  | amend(which: u8, Crate, is_removal: Bool, in_session: Bool)
  | decide(which: u8, Outcome)
  | revise(Capacity)
  | kill_session(which: u8)
  | delete_lock_file
  | cut_power

type Steps = List<Step> where it.size <= 16

data OpenDraft { number: Int, crate: Crate, is_removal: Bool, session: HostProcess? }

// What the planners have been told so far.
data Told {
  aboard: List<Crate> = [],
  open: List<OpenDraft> = [],
  granted: Int = 0,
  capacity: Capacity = 100,
}

fn after(aboard: [Crate], crate: Crate, is_removal: Bool) -> List<Crate> {
  Crate.all.filter(other => if other == crate { not is_removal } else { aboard.has(other) })
}

fn Told.mixes(self) -> List<List<Crate>> {
  var mixes: List<List<Crate>> = [@aboard]
  for draft in @open {
    mixes = mixes + mixes.map(aboard => after(aboard, draft.crate, draft.is_removal))
  }

  mixes
}

fn Told.exit_code_for(self, crate: Crate, is_removal: Bool) -> Int {
  mixes = @mixes()
  admitting = mixes.count(aboard => {
    aboard.has(crate) == is_removal
      and after(aboard, crate, is_removal).sum(it => it.tonnes) <= @capacity
  })

  if admitting == mixes.size { 0 } else if admitting == 0 { 3 } else { 4 }
}

fn row_for(crate: Crate, is_removal: Bool) -> Text {
  if is_removal {
    "remove,{crate.name},,,,,"
  } else {
    "add,{crate.name},Oslo,Brest,{crate.tonnes},0,0"
  }
}

fn Told.ask(edit self, crate: Crate, is_removal: Bool, in_session: Bool) {
  write_change("change", row_for(crate, is_removal))
  planner = start_command("v {if in_session { "hold" } else { "draft" }} change --as ann")
  exit_code = @exit_code_for(crate, is_removal)
  is_held = in_session and exit_code == 0
  expect planner.wait_for_exit(1s) == if is_held { none } else { exit_code }
  if exit_code != 0 { return }

  @granted += 1
  expect planner.stdout() == "Granted as draft {@granted}.\n"
  session: HostProcess? = if is_held { planner } else { none }
  @open.push(OpenDraft { number: @granted, crate, is_removal, session })
}

fn Told.amend(edit self, at: Int, crate: Crate, is_removal: Bool, in_session: Bool) {
  write_change("change", row_for(crate, is_removal))
  number = @open[at].number
  others = Told { ..self, open: @open.filter(draft => draft.number != number) }
  exit_code = others.exit_code_for(crate, is_removal)
  answer = if in_session and @open[at].session is some(session) {
    printed = session.stdout().size
    session.type_text("amend change\n")
    expect session.wait_for_exit(1s) is none
    copy session.stdout()[printed..]
  } else {
    result = run_command("v amend {number} change --as ann")
    expect result.exit_code == exit_code
    result.stdout
  }

  match exit_code {
    0 => {
      expect answer == "Draft {number} is amended.\n"
      @open[at] = OpenDraft { ..@open[at], crate, is_removal }
    }
    3 => expect answer.starts_with("Refused.\n")
    else => expect answer.starts_with("Wait for ")
  }
}

fn Told.decide(edit self, at: Int, outcome: Outcome) {
  draft = @open.remove(at)
  word = if outcome is :committed { "commit" } else { "drop" }
  planner = draft.session else start_command("v {word} {draft.number} --as ann")
  if draft.session is some(session) { session.type_text("{word}\n") }
  expect planner.wait_for_exit(1s) == 0
  expect planner.stdout().ends_with("Draft {draft.number} is {outcome.name}.\n")
  if outcome is :committed { @aboard = after(@aboard, draft.crate, draft.is_removal) }
}

fn Told.revise(edit self, capacity: Capacity) {
  fits = @mixes().all(aboard => aboard.sum(it => it.tonnes) <= capacity)
  expect revise_to(0, capacity).exit_code == if fits { 0 } else { 3 }
  if fits { @capacity = capacity }
}

fn Told.follow(edit self, step: Step) {
  match step {
    :ask(crate, is_removal, in_session) => @ask(crate, is_removal, in_session)
    :amend(which, crate, is_removal, in_session) => if not @open.is_empty() {
      @amend(Int(which) % @open.size, crate, is_removal, in_session)
    }
    :decide(which, outcome) => if not @open.is_empty() { @decide(Int(which) % @open.size, outcome) }
    :revise(capacity) => @revise(capacity)
    :kill_session(which) => {
      held = @open.filter(draft => draft.session is not none)
      if held.is_empty() { return }
      draft = held[Int(which) % held.size]
      if draft.session is some(session) { session.signal(:kill) }
      @open.retain(other => other.number != draft.number)
    }
    :delete_lock_file => if read_file("v/sessions") is not none { remove_file("v/sessions") }
    :cut_power => {
      scenarios.power_loss()
      @open.retain(draft => draft.session is none)
    }
  }
}

test "whatever happens, the folder has just what the planners were told" (steps: Steps)
    with scenarios {
  with_sheets(() => {
    expect run_command("v init limits.csv").exit_code == 0
    var told = Told {}

    // Few random steps would get as far as a removal or a session, so each run starts near both.
    opening: List<Step> = [
      :ask(:fish, false, false),
      :decide(0, :committed),
      :ask(:salt, false, true),
    ]
    for step in opening + steps {
      told.follow(step)
      expect run_command("v cargo").stdout.lines()[1..].map(line => copy line)
        == told.aboard.map(crate => "{crate.name},Oslo,Brest,{crate.tonnes},0,0")

      status = run_command("v status").stdout
      limits = if told.capacity == 0 { "0" } else { "0 to {told.capacity}" }
      expect status.lines()[1].split_text("  ").filter(cell => not cell.is_blank())[4].trim()
        == limits
      expect status.lines().filter(line => line.starts_with("Draft ")).map(line => copy line)
        == told.open.map(draft => {
          note = if draft.session is none { "" } else { ", held by a running session" }
          "Draft {draft.number} (ann){note}"
        })

      for draft in told.open {
        expect run_command("v show {draft.number}") == shown(row_for(draft.crate, draft.is_removal))
      }
    }
  })
}

type Replacement = started_again | restored_from_backup

test "a session whose plan was replaced changes nothing, and reports no outcome" (
  replacement: Replacement,
  in_session: Bool,
  steps: Steps,
  decision: Outcome?,
) with scenarios {
  with_sheets(() => {
    expect run_command("v init limits.csv").exit_code == 0
    backup = saved_plan()
    write_change("add-c", "add,C,Oslo,Cadiz,20,0,0")
    ann = start_holding()
    match replacement {
      :restored_from_backup => write_file("v/plan.json", backup)
      :started_again => {
        remove_file("v/plan.json")
        expect run_command("v init limits.csv").exit_code == 0
      }
    }

    // The session's number is given out again. A power cut would leave no session to try.
    var told = Told {}
    told.ask(:fish, false, in_session)
    for step in steps.filter(step => step is not :cut_power) { told.follow(step) }
    before = run_command("v status")

    match decision {
      some(outcome) => ann.type_text(if outcome is :committed { "commit\n" } else { "drop\n" })
      none => ann.close_input()
    }

    expect ann.wait_for_exit(1s) == 1 and ann.stdout() == "Granted as draft 1.\n"
    expect run_command("v status") == before
  })
}

test "a commit that's suspended during its turn leaves a new voyage alone" with scenarios {
  with_open_draft(() => {
    ann = start_suspended("v commit 1 --as ann")
    rearrange(() => io.rename("v", "old"))
    for command in ["init limits.csv cargo.csv", "draft remove-b --as bob", "commit 1 --as bob"] {
      expect run_command("v {command}").exit_code == 0
    }

    new_voyage = saved_plan()
    ann.signal(:cont)
    expect ann.wait_for_exit(1s) == 0
    expect saved_plan() == new_voyage
    expect run_command("old cargo").stdout == cargo_sheet + "C,Oslo,Cadiz,20,0,0\n"
  })
}

// Ways for the voyage in the folder `new` to take the name v. All but `deleted` leave v's in `old`.
type Takeover = moved | deleted | relinked

fn take_over(takeover: Takeover) {
  rearrange(() => match takeover {
    :moved => {
      io.rename("v", "old")
      io.rename("new", "v")
    }
    :deleted => {
      io.remove_tree("v")
      io.rename("new", "v")
    }
    :relinked => {
      io.remove("v")
      file_details.make_symlink("new", "v")
    }
  })
}

// Starts a voyage in `new`. Its ports and its draft 1 differ from v's, so none of ann's commands
// could change it, even one that came late enough to read it.
fn start_other_voyage() {
  write_file("other.csv", other_ports_sheet)
  write_change("bergen", "add,G,Bergen,Brest,1,0,0")
  expect run_command("new init other.csv").exit_code == 0
  expect run_command("new draft bergen --as bob").exit_code == 0
}

// Each of these makes a change that `status` shows, if ann's draft 1 would add C.
const changing_commands: List<Text> = [
  "commit 1",
  "drop 1",
  "draft add-e",
  "hold add-e",
  "amend 1 add-e",
  "limits roomy",
]

const most_file_operations = 90

test "wherever a command is held up, it changes no voyage but the one that it read" with scenarios {
  (command, takeover) = (each(changing_commands), each(Takeover.all))
  operation = each(1..=most_file_operations)
  with_open_draft(() => {
    write_file("roomy", first_leg_taking(0, 200))
    start_other_voyage()
    if takeover is :relinked {
      rearrange(() => {
        io.rename("v", "old")
        file_details.make_symlink("old", "v")
      })
    }

    // This session has no lock in the new folder, and mustn't be taken to have ended in the old.
    cy = start_command("v hold remove-b --as cy")
    expect becomes_true(1s, () => cy.stdout() == "Granted as draft 2.\n")

    // `saved_plan` follows no link.
    (old_from, new_to) = if takeover is :relinked { ("old", "new") } else { ("v", "v") }
    (before, new_voyage) = (saved_plan("{old_from}"), saved_plan("new"))
    (result, paused) = sim.pause_at_file_operation(
      operation,
      1m,
      () => run_command("v {command} --as ann", input: "commit\n"),
      _ => take_over(takeover),
    )

    if paused is none { return }
    expect operation < most_file_operations  // So no operation was left out.
    expect saved_plan("{new_to}") == new_voyage and read_file("{new_to}/sessions") is none

    // Only a command that read the new voyage can find a mistake in its file.
    expect result.exit_code == 0 or result.exit_code == 1 or result.stderr.contains("on line 2")
    if takeover is :deleted { return }
    expect (saved_plan("old") == before) == (result.stdout == "")
    expect run_command("old status").stdout.contains("Draft 2 (cy), held by a running session")
  })
}

test "a command saves nothing over a plan that was put in its folder during its turn"
    with scenarios {
  with_open_draft(() => {
    start_other_voyage()
    ann = start_suspended("v {each("commit", "drop")} 1 --as ann")
    plan = each(read_file("new/plan.json"), none)
    remove_file("v/plan.json")
    if plan is some(text) { write_file("v/plan.json", text) }

    ann.signal(:cont)
    expect ann.wait_for_exit(1s) == 1 and ann.stdout() == ""
    expect read_file("v/plan.json") == plan
  })
}

test "a session whose folder was missing ends if another voyage turns up there" with scenarios {
  reply = each(session_replies)
  with_voyage(() => {
    ann = start_holding()
    rearrange(() => io.rename("v", "old"))
    ann.type_text("{reply}\n")
    expect ann.wait_for_exit(1s) is none

    expect run_command("v init limits.csv cargo.csv").exit_code == 0
    expect run_command("v draft add-c --as ann") == said("Granted as draft 1.")
    before = saved_plan()
    ann.type_text("{reply}\n")
    expect ann.wait_for_exit(1s) == 1 and saved_plan() == before
    expect ann.stderr().ends_with(replaced)
  })
}

fn outdated(id: Str) -> Text {
  "margins: {id} has changed or come aboard since this command began, so check it and ask again\n"
}

test "a move that waited doesn't undo a correction" with scenarios {
  with_example_voyage(() => {
    write_change("weighed", "remove,STEEL1,,,,,\nadd,STEEL1,Oslo,Brest,40,4,-1")
    write_change("move", "remove,STEEL1,,,,,\nadd,STEEL1,Oslo,Brest,30,5,-1")
    expect run_command("v draft weighed --as ann") == said("Granted as draft 1.")
    bob = start_command("v draft move --as bob --wait 1h")
    expect bob.wait_for_exit(5s) is none

    expect run_command("v commit 1 --as ann") == said("Draft 1 is committed.")
    expect bob.wait_for_exit(100ms) == 1 and bob.stdout() == ""
    expect bob.stderr().ends_with(outdated("STEEL1"))
    expect run_command("v status").stdout.ends_with("No drafts are open.\n")
    expect run_command("v cargo").stdout.contains("STEEL1,Oslo,Brest,40,4,-1\n")
  })
}

// Each differs from the first in one figure.
table Stowage | cells: Str {
  usual       | "Oslo,Brest,2,0,0"
  heavier     | "Oslo,Brest,2.001,0,0"
  further     | "Oslo,Cadiz,2,0,0"
  forward     | "Oslo,Brest,2,0.01,0"
  starboard   | "Oslo,Brest,2,0,0.01"
}

// A colleague's draft, which would leave the container M like this, or else ashore.
data Restowal { stowage: Stowage?, outcome: Outcome }

type Restowals = List<Restowal> where it.size <= 4

// Returns what's then aboard.
fn restow(aboard: Stowage?, restowal: Restowal) -> Stowage? {
  // Moving B too keeps the change from being empty.
  var rows: List<Text> = ["remove,B,,,,,", "add,B,Oslo,Brest,20,0,0"]
  if aboard is not none { rows.push("remove,M,,,,,") }
  if restowal.stowage is some(stowage) { rows.push("add,M,{stowage.cells}") }
  write_change("restow", rows.join("\n"))
  typed = if restowal.outcome is :committed { "commit\n" } else { "drop\n" }
  expect run_command("v hold restow --as bob", input: typed).exit_code == 0
  if restowal.outcome is :committed { restowal.stowage } else { aboard }
}

table Asker | arguments: Str {
  draft     | "draft slow"
  hold      | "hold slow"
  amend     | "amend 1 slow"
  session   | ""
}

test "a move is granted only if no other figures were committed after its command began" (
  asker: Asker,
  at_first: Stowage?,
  meanwhile: Restowals,
  is_move: Bool,
) with scenarios {
  with_voyage(() => {
    session = start_holding()
    var aboard = restow(none, Restowal { stowage: at_first, outcome: :committed })
    write_change("slow", "remove,M,,,,," + if is_move { "\nadd,M,Oslo,Brest,2,1,1" } else { "" })

    // The command reads the plan, and is then held up at its change.
    scenarios.set_disk_fault(:stalled("slow"))
    ann = if asker is :session { session } else { start_command("v {asker.arguments} --as ann") }
    if asker is :session { ann.type_text("amend slow\n") }
    expect ann.wait_for_exit(1s) is none

    var has_changed = false
    for restowal in meanwhile {
      before = aboard
      aboard = restow(aboard, restowal)
      if aboard != before { has_changed = true }
    }

    (plan, printed) = (saved_plan(), ann.stdout().size)
    scenarios.set_disk_fault(:ok)
    exit_code = ann.wait_for_exit(1s)
    answer = copy ann.stdout()[printed..]
    if aboard is none {
      expect answer == "Refused.\n  M isn't aboard\n"
    } else if is_move and has_changed {
      expect answer == "" and ann.stderr().contains(outdated("M"))
      expect exit_code == if asker is :session { none } else { 1 }
      expect saved_plan() == plan

      // The session goes on, and the next request begins from the new figures.
      session.type_text("amend slow\n")
      expect session.wait_for_exit(1s) is none and session.stdout().ends_with("is amended.\n")
    } else {
      expect answer.starts_with("Granted as draft ") or answer == "Draft 1 is amended.\n"
    }
  })
}

test "a move fails if its container changed or left, and has come back as it was" with scenarios {
  between: Stowage? = each(some(Stowage.heavier), none)
  with_voyage(() => {
    var aboard = restow(none, Restowal { stowage: :usual, outcome: :committed })
    ann = start_command("v draft - --as ann")
    expect ann.wait_for_exit(1s) is none
    for stowage in [between, some(Stowage.usual)] {
      aboard = restow(aboard, Restowal { stowage, outcome: :committed })
    }

    pipe_in(ann, change_header + "remove,M,,,,,\nadd,M,Oslo,Brest,2,1,1\n")
    expect ann.wait_for_exit(1s) == 1 and ann.stderr() == outdated("M")
  })
}

test "a waiting move names every container to check, and waits for no other draft" with scenarios {
  asking = each("draft move", "hold move", "amend 1 move")
  with_open_draft(() => {
    both = "remove,B,,,,,\nremove,A,,,,,\nadd,B,Oslo,Brest,29,0,0\nadd,A,Oslo,Cadiz,39,0,0"
    write_change("weighed", both)
    write_change("move", "{both}\nremove,E,,,,,")
    expect run_command("v draft weighed --as bob") == said("Granted as draft 2.")
    expect run_command("v draft add-e --as cy") == said("Granted as draft 3.")
    ann = start_command("v {asking} --as ann --wait 1h")
    expect ann.wait_for_exit(5s) is none and ann.stderr().starts_with("Wait for drafts 2, 3.")

    expect run_command("v commit 2 --as bob") == said("Draft 2 is committed.")
    before = saved_plan()
    expect ann.wait_for_exit(100ms) == 1 and ann.stdout() == ""
    expect ann.stderr().ends_with(
      "margins: A, B have changed or come aboard since this command began, so check them and ask again\n"
    )

    expect saved_plan() == before
  })
}

test "a move begins with its first look at the plan" with scenarios {
  with_voyage(() => {
    // A session that has ended makes a reader look again, if the plan has changed.
    start_holding().signal(:kill)
    write_change("move", "remove,B,,,,,\nadd,B,Oslo,Brest,30,-4,1")
    ann = start_suspended("v draft move --as ann")
    _ = restow(none, Restowal { stowage: none, outcome: :committed })
    ann.signal(:cont)
    expect ann.wait_for_exit(1s) == 1 and ann.stderr() == outdated("B")
  })
}

test "a move fails if a restored plan has other figures for its container" with scenarios {
  with_voyage(() => {
    ann = start_command("v draft - --as ann")
    expect ann.wait_for_exit(1s) is none
    saved = saved_plan()
    write_file("v/plan.json", saved.replace("30.000", "31.000"))
    pipe_in(ann, change_header + "remove,B,,,,,\nadd,B,Oslo,Brest,30,-4,1\n")
    expect ann.wait_for_exit(1s) == 1 and ann.stderr() == outdated("B")
  })
}
