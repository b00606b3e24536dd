// The file that keeps the chores and their ages while the daemon isn't running.
import error
import io
import json { Json }
import tasks
import ./lock { Lock }
import ../schedule { Chores }

data Saved { chores: Chores }

Saved is Json { is_saved = true }

// A damaged file is a failure, and so is a link to nowhere. Starting with no chores would hide
// that, and erase them at the next save.
pub fn read(file: Path) -> Chores {
  claim if succeeds {
    (last io.stat_no_follow(file) returned none and result.is_empty())
      or (last io.read(file) returned found
        and last json.decode_saved<Saved>(found) returned decoded
        and identical(result, decoded.chores))
  }

  if io.stat_no_follow(file) is none { return Map() }
  contents = io.read(file) catch e { fail explain_unreadable(file, e) }
  saved = json.decode_saved<Saved>(contents) catch e {
    fail error.other("{file.display()} is damaged: {e}")
  }

  saved.chores
}

// "No such file" would be a puzzle, of a name that's plainly there.
pub fn explain_unreadable(file: Path, failure: io.Error) -> error.Error {
  if io.stat_no_follow(file)?.kind != :link { return error.other("{failure}") }
  error.other("the saved file is a link that leads nowhere that the daemon can read: {failure}")
}

// Replaces the file durably and all at once, even if the daemon has just been told to stop. It
// fails if the lock has been lost.
pub fn save(file: Path, chores: Chores, edit lock: Lock) {
  claim if succeeds { io.update_private returned _ and not lock.is_lost }
  claim if old lock.is_lost { io.update_private never called }
  claim before io.update_private(path, _, _, _) { path == file and last Lock.confirm returned _ }
  claim if succeeds {
    after io.update_private returned _ { last Lock.confirm returned _ }
  }

  lock.confirm()

  // Updates take turns, and this one's new file is in the folder before its closure runs. So if the
  // lock is confirmed there, no later daemon's save can come before it, however long it's held up.
  tasks.uncanceled(forever, () => io.update_private(file, wait: 0s, _ => {
    claim if succeeds {
      Lock.confirm returned _ and result == json.pretty(json.encode(Saved { chores })).bytes
    }

    lock.confirm()
    json.pretty(json.encode(Saved { chores })).into_bytes()
  }))

  // A daemon that has started meanwhile won't have read this save, so it can't count.
  lock.confirm()
}
