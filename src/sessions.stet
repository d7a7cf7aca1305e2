// Tells which sessions are still running. Each one locks its own byte, and the kernel lets go of
// that when the process ends, however it ends. So there's no process id to go stale, and nothing to
// clean up.
//
// The byte is locked in two places, and either lock shows that the session is running:
// - The folder itself, which can't be deleted while it has the plan.
// - An empty file, which could be. But its closing wakes the planners who are waiting.
import io
import system

pub type SessionId = Int where 0 <= it < 1 << 53

// The session lasts until this is dropped.
pub type Session { pub readonly id: SessionId, folder: io.Folder, lock_file: io.File }

const lock_name = "sessions"

pub fn begin(take folder: io.Folder) -> Session {
  id = Random.below(1 << 53)
  lock_file = folder.open_to_write(lock_name, durable: false)

  // A folder can't be opened for writing, which an exclusive lock needs.
  if Disk.lock(folder.handle, id, 1, :shared) is :failed(reason) { fail folder.error("", reason) }
  if Disk.lock(lock_file.handle, id, 1, :exclusive) is :failed(reason) {
    fail lock_file.error(reason)
  }

  Session { id, folder, lock_file }
}

// A session whose locks can't be tested counts as running. Dropping its draft could lend out room
// that's in use, and failing would keep everyone else's drafts from committing.
//
// A handle doesn't see its own locks, so `folder` mustn't be the one that a session has locked.
pub fn is_running(folder: io.Folder, id: SessionId) -> Bool {
  if Disk.is_locked(folder.handle, id, 1) is not :unlocked { return true }
  lock_file = folder.open(lock_name) catch e { return e.reason is not :missing }
  Disk.is_locked(lock_file.handle, id, 1) is not :unlocked
}
