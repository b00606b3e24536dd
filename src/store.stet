// The file that keeps the chores and their ages while the daemon isn't running.
import error
import io
import json { Json }
import tasks
import ./schedule { Chores }

data Saved { chores: Chores }

Saved is Json { is_saved = true }

// A damaged file is a failure. Starting with no chores would erase it at the next save.
pub fn read(file: Path) -> Chores {
  claim if succeeds {
    (io.read(file) failed io.Error { reason: :missing, .. } and result.is_empty())
      or (last io.read(file) returned found
        and last json.decode_saved<Saved>(found) returned decoded
        and identical(result, decoded.chores))
  }

  contents = io.read(file) catch io.Error { reason: :missing, .. } { return Map() }
  saved = json.decode_saved<Saved>(contents) catch e {
    fail error.other("{file.display()} is damaged: {e}")
  }

  saved.chores
}

// Replaces the file durably and all at once, even if the daemon has just been told to stop.
pub fn save(file: Path, chores: Chores) {
  claim if succeeds { io.save_private returned _ }
  claim before io.save_private(path, written) {
    path == file and written == json.pretty(json.encode(Saved { chores })).bytes
  }

  contents = json.pretty(json.encode(Saved { chores }))
  tasks.uncanceled(forever, () => io.save_private(file, contents))
}
