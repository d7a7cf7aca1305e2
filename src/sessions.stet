// Tells which sessions are still running. Each one locks its own byte, and the kernel lets go of
// that when the process ends, however it ends. So there's no process id to go stale, and nothing to
// clean up.
//
// The byte is locked in two places, and either lock shows that the session is running:
// - The folder itself, which can't be deleted while it has the plan.
// - An empty file, which could be. But its closing wakes the planners who are waiting, and on a
//   network file system only a file's lock is seen from other machines.
import io
import system

pub type SessionId = Int where 0 <= it < 1 << 53

// The session lasts until this is dropped.
pub type Session { pub readonly id: SessionId, folder: io.File, lock_file: io.File }

fn lock_path(folder: Path) -> Path { "{folder}/sessions" }

fn lock_byte(file: io.File, id: SessionId, mode: system.Lock) {
  if Disk.lock(file.handle, id, 1, mode) is :failed(reason) { fail file.error(reason) }
}

pub fn begin(folder: Path) -> Session {
  session = Session {
    id: Random.below(1 << 53),
    folder: io.open(folder),
    lock_file: io.open_to_write(lock_path(folder), durable: false),
  }

  // A folder can't be opened for writing, which an exclusive lock needs.
  lock_byte(session.folder, session.id, :shared)
  lock_byte(session.lock_file, session.id, :exclusive)
  session
}

fn is_unlocked(path: Path, id: SessionId) -> Bool {
  file = io.open(path) catch e { return e.reason is :missing }
  Disk.is_locked(file.handle, id, 1) is :unlocked
}

// A session whose locks can't be tested counts as running. Dropping its draft could lend out room
// that's in use, and failing would keep everyone else's drafts from committing.
pub fn is_running(folder: Path, id: SessionId) -> Bool {
  not (is_unlocked(folder, id) and is_unlocked(lock_path(folder), id))
}
