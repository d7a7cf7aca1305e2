// Compares generated runs of commands with a model of what the planners were told.
import server/scenarios { HostProcess, read_file, remove_file, run_command, start_command }
import /src/plan { Outcome }
import ./helpers { revise_to, shown, with_sheets, write_change }

// These all travel on the first leg, which at the start takes 100 t, and has none aboard.
pub table Crate | tonnes: Int {
  coal          | 60
  fish          | 40
  salt          | 30
  wool          | 11
}

// All of the crates together weigh 141 t.
pub type Capacity = Int where 0 <= it <= 150

pub type Step =
  | ask(Crate, is_removal: Bool, in_session: Bool)
  | amend(which: u8, Crate, is_removal: Bool, in_session: Bool)
  | decide(which: u8, Outcome)
  | revise(Capacity)
  | kill_session(which: u8)
  | delete_lock_file
  | cut_power

pub type Steps = List<Step> where it.size <= 16

pub data OpenDraft { number: Int, crate: Crate, is_removal: Bool, session: HostProcess? }

// What the planners have been told so far.
pub data Told {
  aboard: List<Crate> = [],
  open: List<OpenDraft> = [],
  granted: Int = 0,
  capacity: Capacity = 100,
}

fn after(aboard: [Crate], crate: Crate, is_removal: Bool) -> List<Crate> {
  Crate.all.filter(other => if other == crate { not is_removal } else { aboard.has(other) })
}

fn Told.mixes(self) -> List<List<Crate>> {
  var mixes: List<List<Crate>> = [@aboard]
  for draft in @open {
    mixes = mixes + mixes.map(aboard => after(aboard, draft.crate, draft.is_removal))
  }

  mixes
}

fn Told.exit_code_for(self, crate: Crate, is_removal: Bool) -> Int {
  mixes = @mixes()
  admitting = mixes.count(aboard => {
    aboard.has(crate) == is_removal
      and after(aboard, crate, is_removal).sum(it => it.tonnes) <= @capacity
  })

  if admitting == mixes.size { 0 } else if admitting == 0 { 3 } else { 4 }
}

fn row_for(crate: Crate, is_removal: Bool) -> Text {
  if is_removal {
    "remove,{crate.name},,,,,"
  } else {
    "add,{crate.name},Oslo,Brest,{crate.tonnes},0,0"
  }
}

pub fn Told.ask(edit self, crate: Crate, is_removal: Bool, in_session: Bool) {
  write_change("change", row_for(crate, is_removal))
  planner = start_command("v {if in_session { "hold" } else { "draft" }} change --as ann")
  exit_code = @exit_code_for(crate, is_removal)
  is_held = in_session and exit_code == 0
  expect planner.wait_for_exit(1s) == if is_held { none } else { exit_code }
  if exit_code != 0 { return }

  @granted += 1
  expect planner.stdout() == "Granted as draft {@granted}.\n"
  session: HostProcess? = if is_held { planner } else { none }
  @open.push(OpenDraft { number: @granted, crate, is_removal, session })
}

fn Told.amend(edit self, at: Int, crate: Crate, is_removal: Bool, in_session: Bool) {
  write_change("change", row_for(crate, is_removal))
  number = @open[at].number
  others = Told { ..self, open: @open.filter(draft => draft.number != number) }
  exit_code = others.exit_code_for(crate, is_removal)
  answer = if in_session and @open[at].session is some(session) {
    printed = session.stdout().size
    session.type_text("amend change\n")
    expect session.wait_for_exit(1s) is none
    copy session.stdout()[printed..]
  } else {
    result = run_command("v amend {number} change --as ann")
    expect result.exit_code == exit_code
    result.stdout
  }

  match exit_code {
    0 => {
      expect answer == "Draft {number} is amended.\n"
      @open[at] = OpenDraft { ..@open[at], crate, is_removal }
    }
    3 => expect answer.starts_with("Refused.\n")
    else => expect answer.starts_with("Wait for ")
  }
}

fn Told.decide(edit self, at: Int, outcome: Outcome) {
  draft = @open.remove(at)
  word = if outcome is :committed { "commit" } else { "drop" }
  planner = draft.session else start_command("v {word} {draft.number} --as ann")
  if draft.session is some(session) { session.type_text("{word}\n") }
  expect planner.wait_for_exit(1s) == 0
  expect planner.stdout().ends_with("Draft {draft.number} is {outcome.name}.\n")
  if outcome is :committed { @aboard = after(@aboard, draft.crate, draft.is_removal) }
}

fn Told.revise(edit self, capacity: Capacity) {
  fits = @mixes().all(aboard => aboard.sum(it => it.tonnes) <= capacity)
  expect revise_to(0, capacity).exit_code == if fits { 0 } else { 3 }
  if fits { @capacity = capacity }
}

pub fn Told.follow(edit self, step: Step) {
  match step {
    :ask(crate, is_removal, in_session) => @ask(crate, is_removal, in_session)
    :amend(which, crate, is_removal, in_session) => if not @open.is_empty() {
      @amend(Int(which) % @open.size, crate, is_removal, in_session)
    }
    :decide(which, outcome) => if not @open.is_empty() { @decide(Int(which) % @open.size, outcome) }
    :revise(capacity) => @revise(capacity)
    :kill_session(which) => {
      held = @open.filter(draft => draft.session is not none)
      if held.is_empty() { return }
      draft = held[Int(which) % held.size]
      if draft.session is some(session) { session.signal(:kill) }
      @open.retain(other => other.number != draft.number)
    }
    :delete_lock_file => if read_file("v/sessions") is not none { remove_file("v/sessions") }
    :cut_power => {
      scenarios.power_loss()
      @open.retain(draft => draft.session is none)
    }
  }
}

test "whatever happens, the folder has just what the planners were told" (steps: Steps)
    with scenarios {
  with_sheets(() => {
    expect run_command("v init limits.csv").exit_code == 0
    var told = Told {}

    // Few random steps would get as far as a removal or a session, so each run starts near both.
    opening: List<Step> = [
      :ask(:fish, false, false),
      :decide(0, :committed),
      :ask(:salt, false, true),
    ]
    for step in opening + steps {
      told.follow(step)
      expect run_command("v cargo").stdout.lines()[1..].map(line => copy line)
        == told.aboard.map(crate => "{crate.name},Oslo,Brest,{crate.tonnes},0,0")

      status = run_command("v status").stdout
      limits = if told.capacity == 0 { "0" } else { "0 to {told.capacity}" }
      expect status.lines()[1].split_text("  ").filter(cell => not cell.is_blank())[4].trim()
        == limits
      expect status.lines().filter(line => line.starts_with("Draft ")).map(line => copy line)
        == told.open.map(draft => {
          note = if draft.session is none { "" } else { ", held by a running session" }
          "Draft {draft.number} (ann){note}"
        })

      for draft in told.open {
        expect run_command("v show {draft.number}") == shown(row_for(draft.crate, draft.is_removal))
      }
    }
  })
}
