// A voyage's folder, which planners take turns at by locking it. Everything is in one file that's
// replaced whole, so a crash leaves, and a reader sees, either the old plan or the new one.
//
// The folder's name may pass to another voyage at any moment. So whatever writes opens the folder
// once, and works through that handle.
import file_details
import file_watch
import io
import json { Json }
import tasks
import ./book { Book, Closed, Hold, VoyageId }
import ./cargo { Container, Limit, Name }
import ./plan { Draft, Plan, times_aboard }
import ./sessions

// As a Str, this would count as data in a path, which then follows no link out of the folder.
const plan_name: Literal = "plan.json"

data Saved {
  voyage: VoyageId = 0,  // The earliest plans were saved without one.
  ports: List<Name>,
  limits: List<Limit>,
  settled: List<Container>,
  drafts: List<Draft>,
  granted: Size,
  holds: List<Hold>,
  closed: List<Closed>,

  // This is none while it's empty, because earlier builds reject a plan that has it.
  superseded_by: Map<Name, Int>? = none,
}

Saved is Json { is_saved = true }

pub type FolderError = no_voyage | has_voyage | replaced | damaged(Text)

pub fn FolderError.message(self) -> Text {
  match self {
    :no_voyage => "there's no voyage here. Start one with init"
    :has_voyage => "there's already a voyage here"
    :replaced => "the voyage was replaced while this command ran"
    :damaged(reason) => "{plan_name} is damaged: {reason}"
  }
}

fn encode(book: Book) -> Text {
  plan = book.plan
  json.encode(Saved {
    voyage: book.voyage,
    ports: book.ports,
    limits: plan.limits,
    settled: plan.settled,
    drafts: plan.drafts,
    granted: plan.granted,
    holds: book.holds,
    closed: book.closed,
    superseded_by: if book.superseded_by.is_empty() { none } else { book.superseded_by },
  })
}

fn decode(contents: [u8]) -> Book {
  saved = json.decode_saved<Saved>(contents) catch e { fail FolderError.damaged("{e}") }
  plan = Plan.new(saved.limits, saved.settled, saved.drafts, saved.granted) catch _ {
    fail FolderError.damaged("it breaks a limit, or repeats a container or a draft")
  }

  superseded_by = saved.superseded_by else Map()
  Book.new(saved.voyage, saved.ports, plan, saved.holds, saved.closed, superseded_by) catch flaw {
    fail FolderError.damaged(flaw.message)
  }
}

// A book that couldn't be read back would keep its granted drafts from committing.
pub proof fn every_book_reads_back(book: Book) { claim decode(encode(book).bytes) == book }

pub fn create(place: Path, book: Book) {
  folder = io.Folder.open_or_create(place)
  _lock = folder.lock()
  folder.save_new(plan_name, encode(book)) catch io.Error { reason: :exists, .. } {
    fail FolderError.has_voyage
  }
}

// Calls `access`, and takes a missing folder or plan to mean that there's no voyage.
fn or_no_voyage<T: Owned>(access: fn() -> T fails io.Error) -> T {
  access() catch io.Error { reason: :missing, .. } { fail FolderError.no_voyage }
}

pub fn open(place: Path) -> io.Folder { or_no_voyage(() => io.Folder.open_to_edit(place)) }

// Returns the book as it is at this moment, even with drafts whose sessions have ended.
pub fn read_once_as_saved(place: Path) -> Book {
  decode(or_no_voyage(() => io.read("{place}/{plan_name}")))
}

// A session could commit its draft and end after the book was read. So the caller has to lock the
// folder first, or see afterward that the plan hasn't changed.
fn drop_abandoned(folder: io.Folder, edit book: Book) {
  claim every container: Container {
    times_aboard(book.plan, container) == times_aboard(old book.plan, container)
  }

  // A draft is dropped only if it has a session, and that was found to have ended.
  claim every draft in old book.plan.drafts {
    book.plan.drafts.has(draft) or any hold in old book.holds {
      hold.number == draft.number and any sessions.is_running(_, id) returned is_running {
        id == hold.session and not is_running
      }
    }
  }

  for hold in copy book.holds {
    if sessions.is_running(folder, hold.session) { continue }
    book.close(hold.number, hold.planner, :dropped) catch _ { panic("a hold's draft is open") }
  }
}

// Leaves out the drafts whose sessions have ended. That may take several readings, so the book may
// have changes that were made after the call began.
pub fn read_without_abandoned(place: Path) -> Book {
  // However many planners look, and however slowly, they keep nobody from committing.
  claim io.lock never called and io.Folder.lock never called

  loop {
    saved = read_once_as_saved(place)
    var book = copy saved
    drop_abandoned(or_no_voyage(() => io.Folder.open_to_read(place)), edit book)
    if book == saved or read_once_as_saved(place) == saved { return book }
  }
}

// An open folder follows no link, and plan.json may be a link to another file in the folder.
fn plan_file_in(folder: io.Folder, place: Path) -> Text {
  is_link = folder.stat(plan_name)?.kind == :link
  if is_link { file_details.resolve_inside_text(place, plan_name, :follow) } else { plan_name }
}

// Lets `change` edit the book while other planners wait. If it fails, nothing is saved.
pub fn update<R: Owned, E>(place: Path, change: fn(edit Book) -> R fails E) -> R {
  // It opens one folder, and writes to no other, whatever becomes of the name.
  claim io.Folder.open_to_edit.calls.size <= 1 except [change]
  claim never uses files except [
    files.read,
    change,
    io.Folder.open_to_edit,
    io.Folder.lock,
    io.Folder.save_with,
    io.Folder.sync,
  ]

  // The plan is read under the lock, and never by the folder's name.
  claim io.read never called except [change]
  claim before io.Folder.read(_, _, _) {
    last io.Folder.lock(_, _, shared) returned _ and not shared
  } except [change]

  // Nothing is returned that a power cut could take back.
  claim if succeeds { io.Folder.save_with returned _ or io.Folder.sync returned _ }
  claim before io.Folder.save_with(_, _, _, durable, _) { durable } except [change]
  claim if succeeds { io.Folder.save_with never failed } except [change]

  folder = open(place)
  _lock = folder.lock()
  file = or_no_voyage(() => plan_file_in(folder, place))
  contents = or_no_voyage(() => folder.read(file))
  before = decode(contents)
  var book = copy before
  drop_abandoned(folder, edit book)
  result = change(edit book)
  if book != before {
    folder.save_with(file, fill: add => {
      add(encode(book))

      // A restore takes no turn, so look for one as late as can be.
      if folder.read(file) != contents { fail folder.error(file, :changed) }
    })
  } else {
    // The run that saved this plan may have been killed before its sync, and the answer rests on
    // it.
    folder.sync()
  }

  result
}

// The watch misses the end of a session whose lock file was deleted, and a link that's pointed at
// another folder. So waiters also poll.
const poll_interval = 2s

pub type FolderWatch { changes: file_watch.TreeWatch }

pub fn watch(place: Path) -> FolderWatch {
  FolderWatch { changes: file_watch.watch_tree(place, exclude: []) }
}

// Returns when the plan may have changed, a session has closed its lock file, or the time is up.
pub fn FolderWatch.wait_for_change(edit self, time_limit: Duration) {
  _ = tasks.limit_waits(min(time_limit, poll_interval), () => @changes.next())
}
