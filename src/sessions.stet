// Tells which sessions are still running. Each one locks its own byte of an empty file, and the
// kernel lets go of that when the process ends, however it ends. So there's no process id to go
// stale, and nothing to clean up.
import io
import system

pub type SessionId = Int where 0 <= it < 1 << 53

// The session lasts until this is dropped.
pub type Session { pub readonly id: SessionId, lock_file: io.File }

fn lock_path(folder: Path) -> Path { "{folder}/sessions" }

pub fn begin(folder: Path) -> Session {
  lock_file = io.open_to_write(lock_path(folder), durable: false)
  id = Random.below(1 << 53)
  if Disk.lock(lock_file.handle, id, 1, :exclusive) is :failed(reason) {
    fail lock_file.error(reason)
  }

  Session { id, lock_file }
}

pub fn is_running(folder: Path, id: SessionId) -> Bool {
  lock_file = io.open(lock_path(folder)) catch io.Error { reason: :missing, .. } { return false }

  // A shared lock can't make another planner's test of the same byte look like a running session.
  match Disk.lock(lock_file.handle, id, 1, :shared) {
    :done => false
    :failed(:busy) => true
    :failed(reason) => fail lock_file.error(reason)
  }
}
