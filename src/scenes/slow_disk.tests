// Saving a run's start can take so long that the run has to be called off.
import exec
import server/scenarios { HostProcess, power_loss, set_disk_fault, wait }
import ../main { on_laptop }
import ./laptop {
  SyncSeconds, add, ann_folder, quiet, script, set_load, sleep_for, start_daemon, started,
}
import ./saved_chores { save_chores, saved_chore }

with scenarios

// Returns while the daemon is saving the start of `backup`, whose check has just passed.
fn stall_start() -> HostProcess {
  for line in ["power", "backup", "tidy"] { script(line, takes: 2s) }
  save_chores([saved_chore("backup", 2h, checks: `"power"`), saved_chore("tidy", 1h)])
  daemon = start_daemon("--poll 100ms")
  set_disk_fault(:stalled(ann_folder.display()))
  wait(2s)
  expect started() == "power"
  daemon
}

test "a pass doesn't outlast a sleep or a long wait while the start is being saved" {
  on_laptop(() => {
    _ = stall_start()
    if each(true, false) { sleep_for(8h) } else { wait(61s) }
    set_disk_fault(:ok)
    wait(10s)
    expect started() == "power power backup tidy"
  })
}

test "the start that follows a long wait for the disk still counts" {
  on_laptop(() => {
    daemon = stall_start()
    script("backup", takes: 1h)
    wait(61s)
    set_disk_fault(:ok)
    wait(10s)
    daemon.signal(:kill)
    _ = start_daemon()
    expect started() == "power power backup tidy"
  })
}

test "a chore keeps its place if the daemon is told to stop while its start is being saved" {
  on_laptop(() => {
    daemon = stall_start()
    daemon.signal(:term)
    wait(1s)
    set_disk_fault(:ok)
    expect daemon.wait_for_exit(1s) == 0 and started() == "power"
    _ = start_daemon()
    wait(10s)
    expect started() == "power power backup tidy"
  })
}

test "a slow disk doesn't keep a chore from running, if it has no checks to go stale" {
  on_laptop(() => {
    script("backup")
    _ = start_daemon()
    add("backup")
    set_disk_fault(:slow(2m))
    set_load(quiet)
    wait(10m)
    expect started() == "backup"
  })
}

test "a slow disk doesn't keep a chore with checks from running, or those behind it" {
  on_laptop(() => {
    for line in ["power", "backup", "tidy"] { script(line, takes: 2s) }
    save_chores([saved_chore("backup", 2h, checks: `"power"`), saved_chore("tidy", 1h)])
    _ = start_daemon("--poll 100ms")
    set_disk_fault(:slow(2m))
    wait(1h)
    expect started() == "power power backup tidy"
  })
}

test "however slow the disk is, each chore runs once, on a fresh pass, and that's saved" (
  sync_seconds: SyncSeconds,
  has_check: [Bool; 3],
) {
  names: List<Text> = ["a", "b", "c"]
  on_laptop(() => {
    for name in names {
      for line in [name, "check-{name}"] { script(line, takes: 2s) }
    }

    save_chores(List.filled_by(3, i => {
      saved_chore(names[i], 1h, checks: if has_check[i] { "\"check-{names[i]}\"" } else { "" })
    }))

    _ = start_daemon()
    set_disk_fault(:slow(1s * sync_seconds), optional: true)

    // When each command was last started, to within 10 seconds.
    var times = Map<Text, MonotonicTime>(), seen = 0
    for _ in 0..720 {
      for words in Exec.calls[seen..] { times[words[3]] = Clock.monotonic() }
      seen = Exec.calls.size
      wait(10s)
    }

    power_loss()
    set_disk_fault(:ok)
    _ = start_daemon()
    expect started().words().filter(line => names.has(line)).join(" ") == "a b c"
    for i, name in names {
      if has_check[i] { expect 0s <= times[name] - times["check-{name}"] <= 80s }
    }
  })
}
