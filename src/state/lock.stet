// The lock that keeps a second daemon out of the state folder. It only does that while it's still
// there under its name, so holding it isn't enough.
import error
import file_details
import io
import unix { Metadata }

pub type Lock {
  folder: Path,
  // The folder that had that name when the lock was taken.
  original_folder: Metadata,
  held: io.Lock,
  pub readonly is_lost: Bool = false,
}
  // Putting it back doesn't help, since another daemon may have saved in the meantime.
  claim every method { @is_lost or not old @is_lost }

// Fails with :busy if another daemon has it. The system releases the lock however this process
// ends, so it's never left stale.
pub fn Lock.acquire(folder: Path) -> Lock {
  original_folder = file_details.metadata(folder, follow: true) else fail io.error(folder, :missing)
  Lock { folder, original_folder, held: io.lock("{folder}/lock", 0s) }
}

// Fails unless this is still the folder's lock. If the disk just can't say, the lock isn't lost.
pub fn Lock.confirm(edit self) {
  claim succeeds == (not old @is_lost and last Lock.is_in_place returned true)
  claim @is_lost == (old @is_lost or Lock.is_in_place returned false)

  if not @is_lost and not @is_in_place() {
    @is_lost = true
    Log.line(
      "the state folder or its lock was deleted, moved or replaced, so the daemon is stopping"
    )
  }

  if @is_lost {
    fail error.other("the state folder is no longer this daemon's")
  }
}

fn Lock.is_in_place(self) -> Bool {
  leads_to(@folder, @original_folder)
    and leads_to("{@folder}/lock", file_details.metadata_of(@held.file))
}

fn leads_to(path: Path, file: Metadata) -> Bool {
  found = file_details.metadata(path, follow: true) catch e {
    // A link that can't be followed has taken its place.
    if io.stat_no_follow(path)?.kind == :link and e.reason is :denied | :invalid { return false }
    fail e
  }

  found is some(named) and named.device == file.device and named.inode == file.inode
}
