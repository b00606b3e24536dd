// Where the state folder is, and how a daemon comes to have it. lock.stet notices if it's then
// taken away, and store.stet reads and saves the chores in it.
import file_details
import io
import settings
import tasks
import unix { Process }
import ../control { Server }
import ./lock { Lock }
import ./store

const writable_by_others = 0o022
const searchable_by_others = 0o011
const usable_by_others = 0o066

// How long a new daemon waits for another to exit, and how often it tries.
const takeover_wait = 15s
const takeover_interval = 100ms

// All that a daemon has in its folder.
pub data Held { file: Path, lock: Lock, server: Server }

// The daemon can't have the folder. The reason is for its owner to read.
pub data Unavailable { reason: Text }

// Another daemon has the lock or the socket, but may be about to exit.
type Occupied { reason: Text }

pub fn locate() -> Path {
  settings.path("XDG_STATE_HOME/chores")
    else settings.path("HOME/.local/state/chores")
    else fail settings.invalid("HOME", "it isn't set")
}

pub fn socket_in(folder: Path) -> Path { "{folder}/socket" }

// Waits for any other daemon to exit. It returns none if this one is told to stop meanwhile.
pub fn take_over(folder: Path) -> Held? {
  io.make_private_folders(folder)
  deadline = Clock.monotonic() + takeover_wait

  // Each try starts from the top, since the folder may have been changed or deleted meanwhile.
  loop {
    return acquire(folder) catch Occupied(occupied) {
      if Clock.monotonic() >= deadline { fail Unavailable { reason: occupied.reason } }
      if tasks.sleep(takeover_interval) is not :woke { return none }
      if not io.exists(folder) { io.make_private_folders(folder) }
      continue
    }
  }
}

fn acquire(folder: Path) -> Held {
  file: Path = "{folder}/chores.json"
  require_private(folder, file)
  lock = Lock.acquire(folder) catch io.Error { reason: :busy, .. } {
    fail Occupied { reason: "the daemon is already running" }
  }

  Held { file, lock, server: listen(socket_in(folder)) }
}

// A daemon whose lock was deleted still has the socket, and only notices at its next turn.
fn listen(socket: Path) -> Server {
  Server.listen(socket) catch e {
    if e.source is not :system or e.code != "in_use" { fail e }
    control.nudge(socket)
    fail Occupied { reason: "{e}" }
  }
}

fn require_private(folder: Path, file: Path) {
  if not is_own_folder(folder) { fail exposed(folder, "write in") }
  is_private = is_out_of_reach(folder, file) catch e { fail store.explain_unreadable(file, e) }
  if not is_private { fail exposed(folder, "open the chores in") }
}

fn exposed(folder: Path, how: Str) -> Unavailable {
  Unavailable {
    reason: "other users can {how} {folder.display()}; check its chores.json, and then chmod the folder to 700",
  }
}

// Whoever can write in the state folder can swap the saved chores for commands of their own.
fn is_own_folder(folder: Path) -> Bool {
  claim if succeeds {
    result
      == (last file_details.metadata(folder, true) returned some(found)
        and last Process.user returned owner
        and found.user == owner
        and (found.mode & 0o022) == 0)
  }

  details = file_details.metadata(folder, follow: true) else return false
  details.user == Process.user() and (details.mode & writable_by_others) == 0
}

// The daemon saves a private file, but one that was copied in by hand may have any mode or owner.
fn is_out_of_reach(folder: Path, file: Path) -> Bool {
  claim if succeeds and result {
    last file_details.metadata(file, true) returned none
      or (last file_details.metadata(folder, true) returned some(outer)
        and (outer.mode & 0o011) == 0)
      or (last file_details.metadata(file, true) returned some(found)
        and last Process.user returned owner
        and found.user == owner
        and (found.mode & 0o066) == 0)
  }

  around = file_details.metadata(folder, follow: true) else return false
  if (around.mode & searchable_by_others) == 0 { return true }
  details = file_details.metadata(file, follow: true) else return true
  details.user == Process.user() and (details.mode & usable_by_others) == 0
}
